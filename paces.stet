// The paces that a source can have, as numbers of checks in a round of periods.
//
// They are 0, then the powers of two that are below the round, and then the round's multiples. With
// a round of 8, that's 0, 1, 2, 4, 8, 16, 24 and so on. With a round of 1, it's every number.

// The length of a period, a round or a gap.
pub type Span = Int where 1 <= it <= 1 << 60

// A number of checks in one round, which can't be more than the round has microseconds.
pub type Count = Int where 0 <= it <= 1 << 60

// How many periods a plan spans before it repeats.
pub type Round = Int where 1 <= it <= 65_536 and it.is_power_of_two()

// The distance between the fastest pace that's within this many checks, and the next.
pub fn step_at(checks: Count, round: Round) -> Round {
  if checks >= round { round } else { 1 << (max(checks, 1).bit_width() - 1) }
}

// The fastest pace that takes at most this many checks.
pub fn fastest_within(checks: Count, round: Round) -> Count {
  claim result <= checks and is_pace(result, round)
  claim every pace: Count {
    if is_pace(pace, round) and pace <= checks { pace <= result }
  }

  checks - checks % step_at(checks, round)
}

// The fewest checks in a span that leave no gap longer than `max_gap`.
pub fn checks_needed(span: Span, max_gap: Span) -> Count {
  claim (result - 1) * max_gap < span <= result * max_gap

  span.ceil_div(max_gap)
}

// The slowest pace that keeps a promise. The next plan may move a source's turn from the start of
// its gap to the end, so turns can be at most half the promised gap apart.
pub fn slowest_keeping(max_gap: Span, period: Span, round: Round) -> Count {
  require period * round <= 1 << 60

  claim is_pace(result, round) and keeps(result, max_gap, period, round)
  claim every pace: Count {
    if is_pace(pace, round) and keeps(pace, max_gap, period, round) { result <= pace }
  }

  periods = max_gap / 2 / period
  if periods < 2 { return checks_needed(period, max_gap) * round }

  // This is the largest power of two that's within both `periods` and the round.
  apart = step_at(periods, round)

  prove round / apart * apart == round and 2 * apart * period <= max_gap
  prove 2 * apart * period * (round / apart) <= max_gap * (round / apart)
  prove apart == round or max_gap < 4 * apart * period
  prove every pace: Count {
    if is_pace(pace, round) and pace < round / apart { 2 * pace * apart <= round }
  } by {
    cases apart.bit_width()
  }

  prove every pace: Count {
    if max_gap < 4 * apart * period and 2 * pace * apart <= round {
      pace * max_gap < 2 * period * round
    }
  }

  round / apart
}

// The fastest pace whose checks are at least `min_gap` apart. It's 0 if even one is too often.
pub fn fastest_leaving(min_gap: Span, period: Span, round: Round) -> Count {
  require period * round <= 1 << 60

  claim is_pace(result, round) and result * min_gap <= period * round
  claim every pace: Count {
    if is_pace(pace, round) and pace * min_gap <= period * round { pace <= result }
  }

  fastest_within(period * round / min_gap, round)
}

// The claims above are written in terms of these definitions.

// No checks, a whole number in every period, or a turn every 2, 4, 8... periods.
pub spec fn is_pace(checks: Count, round: Round) -> Bool {
  checks % round == 0 or (checks < round and checks.is_power_of_two())
}

// The second pace is the same as the first, or the next one up.
pub spec fn are_close(slower: Count, faster: Count, round: Round) -> Bool {
  slower <= faster and every pace: Count { not (is_pace(pace, round) and slower < pace < faster) }
}

// A promise allows this many checks in a round. Fewer than one a period have to be twice as close.
pub spec fn keeps(checks: Count, max_gap: Span, period: Span, round: Round) -> Bool {
  period * round * (if checks < round { 2 } else { 1 }) <= checks * max_gap
}

pub proof fn step_leads_to_next(pace: Count, round: Round) {
  require is_pace(pace, round)

  spec next = pace + step_at(pace, round)
  claim if next <= 1 << 60 { is_pace(next, round) }
  claim every other: Count {
    if is_pace(other, round) and pace < other { next <= other }
  }
}
