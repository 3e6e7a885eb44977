// The paces that a source can have, as numbers of checks in a round of periods.
//
// They are 0, then the powers of two that are below the round, and then the round's multiples. With
// a round of 8, that's 0, 1, 2, 4, 8, 16, 24 and so on. With a round of 1, it's every number.

// A number of checks in one round, which can't be more than the round has microseconds.
pub type Count = Int where 0 <= it <= 1 << 60

// How many periods a plan spans before it repeats.
pub type Round = Int where 1 <= it <= 65_536 and it.is_power_of_two()

// The distance between the fastest pace that's within this many checks, and the next.
pub fn step_at(checks: Count, round: Round) -> Round {
  if checks >= round { round } else { 1 << (max(checks, 1).bit_width() - 1) }
}

// The fastest pace that takes at most this many checks.
pub fn fastest_within(checks: Count, round: Round) -> Count {
  claim result <= checks and is_pace(result, round)
  claim every pace: Count {
    if is_pace(pace, round) and pace <= checks { pace <= result }
  }

  checks - checks % step_at(checks, round)
}

// The claims above are written in terms of these definitions.

// No checks, a whole number in every period, or a turn every 2, 4, 8... periods.
pub spec fn is_pace(checks: Count, round: Round) -> Bool {
  checks % round == 0 or (checks < round and checks.is_power_of_two())
}
