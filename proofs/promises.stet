// Shows that a promise costs what the rules say, and that any faster pace keeps it too.

part of plans

proof fn turns_are_far_apart(max_gap: Span, period: Span, round: Round) {
  decreases round

  claim periods_apart(max_gap, period, round) == paces.step_at(max_gap / 2 / period, round)

  if round > 1 { turns_are_far_apart(max_gap, period, round / 2) }
}

proof fn faster_is_safe(rhythm: Rhythm, least: Count, max_gap: Span, period: Span, round: Round) {
  require paces.keeps(least, max_gap, period, round)
  require rhythm.round_length == period * round and rhythm.checks >= least

  claim rhythm.is_safe_for(max_gap, period)
}
