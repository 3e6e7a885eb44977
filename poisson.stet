// How fresh a copy stays if its source changes at random, and it's checked at even intervals.
//
// Throughout, `changes` is the number of changes that are expected in one round. It's above zero.

// The share of time that the copy is current, in the long run.
pub fn freshness(changes: F64, checks: Int) -> F64 {
  require checks >= 0

  if checks == 0 { 0.0 } else { fresh_share(changes / F64(checks)) }
}

// What the nth check of a round adds to the freshness. Each adds less than the one before.
//
// Subtracting two freshnesses would leave mostly rounding error when they're close, so both forms
// below have the subtraction worked out.
pub fn gain(changes: F64, nth: Int) -> F64 {
  require nth >= 1

  if nth == 1 { return fresh_share(changes) }

  // The changes that are expected in one gap, with this check and without it.
  after = changes / F64(nth)
  before = changes / F64(nth - 1)
  saved = after / F64(nth - 1)

  if before < 1e-3 {
    sum = after + before
    squares = after * after + before * before
    return saved * (0.5 - sum / 6.0 + (squares + after * before) / 24.0 - sum * squares / 120.0)
  }

  chance_of_change = -(-after).expm1()
  (chance_of_change - after * (1.0 - chance_of_change) * fresh_share(saved)) / changes
}

// The share of a gap that passes before its first change, if x changes are expected in it.
fn fresh_share(x: F64) -> F64 { -(-x).expm1() / x }
