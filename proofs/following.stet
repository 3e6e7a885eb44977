// Shows that a plan's listed checks keep to the budget, the promises and the minimum gaps.
//
// Each theorem starts from something that `Planner.plan` claims of its result.

part of plans

// A stretch of one period holds at most the budget of the listed checks, wherever in the round it
// starts. It may run on into the next round of the same plan.
pub proof fn no_stretch_is_crowded(plan: Plan, budget: Int, start: Int) {
  require plan.keeps_to(budget) and 0 <= start < plan.round_length.micros()

  spec checks = plan.checks()
  spec length = plan.round_length.micros()
  spec end = start + plan.period.micros()

  claim checks.count(check => start <= check.offset.micros() < end)
      + checks.count(check => length + check.offset.micros() < end)
    <= budget

  spec shares = plan.shares.values()
  prove every check in checks { 0 <= check.offset.micros() < length }
  prove shares.sum(share => share.rhythm.due_in(start, plan.period.micros()))
    == plan.due_before(end) - plan.due_before(start)
  if end > length {
    prove every share in shares {
      share.rhythm.due_before(end) == share.rhythm.due_before(end - length) + share.checks()
    }

    prove plan.due_before(end) == plan.due_before(end - length) + plan.spending()
  }
}

// A promised source is first checked within its gap, and each of its checks is followed by another
// within its gap. The next round may repeat the same plan, or start on any other with that
// promise. If either has the source taking turns, they need the same period.
pub proof fn no_source_waits_too_long(plan: Plan, next: Plan, id: Str, max_gap: Interval) {
  require plan.provides_for(id, max_gap) and next.provides_for(id, max_gap)
  require plan.period == next.period or not (plan.gives_turns_to(id) or next.gives_turns_to(id))

  spec checks = plan.checks()
  spec next_checks = next.checks()
  spec gap = max_gap.micros()

  claim is_checked_between(checks, id, -1, gap)
  claim every check in checks {
    if check.id == id {
      is_checked_between(checks, id, check.offset.micros(), check.offset.micros() + gap)
        or is_checked_between(
          next_checks,
          id,
          -1,
          check.offset.micros() + gap - plan.round_length.micros(),
        )
    }
  }

  spec rhythm = plan.shares[id].rhythm
  spec next_rhythm = next.shares[id].rhythm
  prove is_listed(checks, id, rhythm.offset(0))
    and is_listed(next_checks, id, next_rhythm.offset(0))
  prove every index in 0..rhythm.checks {
    is_checked_between(checks, id, rhythm.offset(index), rhythm.offset(index) + gap)
      or is_checked_between(
        next_checks,
        id,
        -1,
        rhythm.offset(index) + gap - plan.round_length.micros(),
      )
  } by {
    if plan.gives_turns_to(id) or next.gives_turns_to(id) {
      spacing.turns_can_move(rhythm, next_rhythm, gap, plan.period.micros(), index)
    } else {
      spacing.gaps_are_kept(rhythm, next_rhythm, gap, index)
    }
  }
}

// Any two of a source's listed checks are at least its minimum gap apart, whether they're in the
// same round or the second is in the next round of the same plan.
pub proof fn no_source_is_checked_too_soon(plan: Plan, id: Str, min_gap: Interval) {
  require plan.spares(id, min_gap)

  spec checks = plan.checks()
  spec gap = min_gap.micros()

  claim every i, first in checks {
    every j, second in checks {
      if first.id == id and second.id == id {
        (j <= i or second.offset.micros() - first.offset.micros() >= gap)
          and plan.round_length.micros() + second.offset.micros() - first.offset.micros() >= gap
      }
    }
  }

  spec rhythm = plan.shares[id].rhythm
  prove every a in 0..rhythm.checks {
    every b in 0..rhythm.checks {
      (b <= a or rhythm.offset(b) - rhythm.offset(a) >= gap)
        and rhythm.round_length + rhythm.offset(b) - rhythm.offset(a) >= gap
    }
  } by {
    spacing.checks_stay_apart(rhythm, gap, a, b)
  }
}

// A source that isn't spared really is checked too soon while the plan repeats.
pub proof fn an_override_is_real(plan: Plan, id: Str, min_gap: Interval) {
  require plan.shares.has(id) and not plan.spares(id, min_gap)

  spec rhythm = plan.shares[id].rhythm
  claim any index in 0..rhythm.checks { rhythm.gap_after(index, rhythm) < min_gap.micros() }

  spacing.some_gap_is_short(rhythm, min_gap.micros(), 0)
}

spec fn is_checked_between(checks: [Check], id: Str, after: Int, latest: Int) -> Bool {
  any check in checks { check.id == id and after < check.offset.micros() <= latest }
}
