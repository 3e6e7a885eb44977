// Each source's offsets, once it has been given its turns.
fn offsets(counts: [Count], period: Span, round: Round) -> List<List<Int>> {
  round_length = period * round
  wanted = counts.map(checks => Rhythm { round_length, checks, phase: 0 })
  arrange(wanted, period, round).map(rhythm => List.filled_by(rhythm.checks, i => rhythm.offset(i)))
}

test "sources that share a lane never have the same period" {
  expect offsets([1, 2, 1], 10, 4) == [[15], [5, 25], [35]]
}

test "a lane that isn't full is spread through the round" {
  expect offsets([1, 1, 1], 10, 8) == [[5], [45], [25]]
}

test "lanes are spread through the period" {
  expect offsets([1, 1, 1], 100, 2) == [[75], [175], [25]]
}

test "whole checks keep their own phase" {
  expect offsets([0, 4, 1, 2], 10, 2) == [[], [0, 5, 10, 15], [5], [0, 10]]
}

type Doublings = Int where 0 <= it <= 5
type Short = Int where 2 <= it <= 9

test "no stretch of a period holds more than the paces cost, rounded up" (
  drawn: List<Doublings>,
  doublings: Doublings,
  period: Short,
) {
  round = Round(1 << doublings)
  counts = drawn.map(n => Count(min(1 << n, 2 * round)))
  all = offsets(counts, period, round)
  expect all.map(own => own.size) == counts

  round_length = period * round
  for start in 0..round_length {
    held = all.sum(own => own.count(offset => (offset - start).floor_mod(round_length) < period))
    expect held <= counts.sum().ceil_div(round)
  }
}
