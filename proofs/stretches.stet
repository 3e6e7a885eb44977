// Shows why sharing lanes keeps every stretch of one period within the budget.
//
// Whole checks and lanes put the same number of checks in every such stretch. Splitting a part of a
// lane, or handing one to a source, moves no check.

part of turns

proof fn whole_checks_are_level(rhythms: [Rhythm], start: Int, period: Span, round: Round) {
  require every rhythm in rhythms {
    rhythm.round_length == period * round and rhythm.checks % round == 0
  }

  decreases rhythms.size

  claim load(rhythms, start, period) * round == checks_in(rhythms)

  if rhythms.last() is some(last) {
    whole_checks_are_level(rhythms[..rhythms.size - 1], start, period, round)
    spacing.checks_come_round(last, start, period, last.checks / round)
  }
}

proof fn halves_add_up(whole: Rhythm, even: Rhythm, odd: Rhythm, time: Int) {
  require even.round_length == whole.round_length and odd.round_length == whole.round_length
  require even.checks * 2 == whole.checks and odd.checks == even.checks
  require even.phase * 2 == whole.phase and odd.phase == even.phase + whole_gap / 2

  claim whole.due_before(time) == even.due_before(time) + odd.due_before(time)
}

proof fn load_is_a_count(rhythms: [Rhythm], start: Int, span: Span) {
  claim load(rhythms, start, span) >= 0
}

proof fn totals_differ(few: [Rhythm], many: [Rhythm], most: Int) {
  require few.size == many.size
    and every i in 0..few.size { many[i].checks - most <= few[i].checks <= many[i].checks }
  decreases few.size

  claim 0 <= checks_in(many) - checks_in(few) <= most * few.size

  if few.size > 0 {
    totals_differ(few[..few.size - 1], many[..few.size - 1], most)
  }
}

proof fn falls_short(few: [Rhythm], many: [Rhythm], at: Int) {
  require few.size == many.size and every i in 0..few.size { few[i].checks <= many[i].checks }
  require 0 <= at < few.size and few[at].checks < many[at].checks

  claim checks_in(few) < checks_in(many)
}
