// A repeating plan of checks. plans/making.stet makes one, plans/rules.stet defines what it has to
// achieve, and proofs/following.stet shows what a caller gets by following it.

part plans/making, plans/rules, proofs/following, proofs/steps

import ./alike { Grouping, Likeness }
import ./allocation { Demand }
import ./paces { Count, Round, Span, fastest_leaving, slowest_keeping }
import ./pacing { choose_paces, weighted_freshness }
import ./poisson
import ./spacing { Rhythm, phase_of }
import ./turns

pub type Weight = F64 where it.is_finite() and it >= 0.0
pub type Interval = Duration where it > 0s

// The promises need more checks in each period than the budget has. Enough tiny gaps would
// overflow an Int, so these are wider.
pub data Shortfall { needed: i128, missing: i128 }

pub Shortfall is Shown {
  fn text(self) -> Text {
    "the budget is {@missing} short of the {@needed} checks per period that the promises need"
  }
}

// One source's part of a plan.
pub type Share {
  rhythm: Rhythm,
  // The share of time that this source's copy is expected to be current, from 0 to 1.
  pub readonly freshness: F64,
}

// How many times the source is checked in the whole round. It's 0 if the source was abandoned.
pub fn Share.checks(self) -> Int { @rhythm.checks }

pub type Plan {
  // The span of time that the budget is for.
  pub readonly period: Duration,
  // How long the plan lasts before it repeats, which is a whole number of periods.
  pub readonly round_length: Duration,
  // Every source has a share, under its id.
  pub readonly shares: Map<Text, Share>,
  // The weighted mean of the sources' freshness, or none if no source has any weight.
  pub readonly freshness: F64?,
  // The sources whose checks come closer than their minimum gaps while this plan repeats, because
  // their promises need that. They're in the order of `shares`. A longer round may cure it.
  pub readonly overridden_min_gaps: List<Text>,
}
  claim 0s < @period <= @round_length
  claim every id, share in @shares {
    share.rhythm.round_length == @round_length.micros()
      and (share.rhythm.takes_turns(@period.micros()) or share.rhythm.phase == phase_of(id))
  }

// A check that's due `offset` after the start of each round. The id is borrowed from the plan.
pub data Check { id: Str, offset: Duration }

// Lists one round's checks, earliest first. When a round ends, repeat them, or start on a newer
// plan's. A promise that both plans make is kept across the change, unless the period changes and
// either plan has that source taking turns.
pub fn Plan.checks(self) -> List<Check> {
  claim result.size == @spending()
  claim every i in 1..result.size { result[i - 1].offset <= result[i].offset }
  claim every id, share in @shares {
    every index in 0..share.checks() { is_listed(result, id, share.rhythm.offset(index)) }
  }

  claim every check in result {
    @shares.get(check.id) is some(share)
      and any index in 0..share.checks() { check.offset.micros() == share.rhythm.offset(index) }
  }

  // No source is listed twice for one moment, which would break any minimum gap.
  claim result.all_distinct(check => check)
  claim every time in 0..=@round_length.micros() {
    listed_before(result, time) == @due_before(time)
  }

  var checks = List<Check>()
  for id, share in @shares {
    invariant checks.all_distinct(check => check)
    invariant every check in checks { not _rest.has(check.id) }
    invariant every time in 0..=@round_length.micros() {
      listed_before(checks, time)
          + _rest.entry_list().sum(later => later.value.rhythm.due_before(time))
        == @due_before(time)
    }

    // A source's checks are listed in order, so those that are due before a time come first.
    prove every time in 0..=@round_length.micros() {
      0 <= share.rhythm.due_before(time) <= share.checks() and every index in 0..share.checks() {
        (share.rhythm.offset(index) < time) == (index < share.rhythm.due_before(time))
      }
    } by {
      spacing.due_checks_are_earlier(share.rhythm, time)
    }

    spec earlier = checks
    for index in 0..share.rhythm.checks {
      invariant checks.all_distinct(check => check)
      invariant every check in checks {
        check.id != id or (index > 0 and check.offset.micros() <= share.rhythm.offset(index - 1))
      }

      invariant every time in 0..=@round_length.micros() {
        listed_before(checks, time)
          == listed_before(earlier, time) + min(index, share.rhythm.due_before(time))
      }

      prove index == 0 or share.rhythm.offset(index - 1) < share.rhythm.offset(index)
      checks.push(Check { id, offset: share.rhythm.offset(index) * 1us })
    }
  }

  spec unsorted = checks
  checks.sort_by_int(check => check.offset.micros())
  proof permutation_distinct(unsorted, checks, check => check)
  checks
}

// The claims above are written in terms of these definitions.

pub spec fn Plan.spending(self) -> Int { @shares.values().sum(share => share.checks()) }

// While the plan repeats, no stretch of one period has more checks due than the budget.
pub spec fn Plan.keeps_to(self, budget: Int) -> Bool {
  every start: Int {
    @shares.values().sum(share => share.rhythm.due_in(start, @period.micros())) <= budget
  }
}

pub spec fn Plan.due_before(self, time: Int) -> Int {
  @shares.values().sum(share => share.rhythm.due_before(time))
}

pub spec fn listed_before(checks: [Check], time: Int) -> Int {
  checks.count(check => check.offset.micros() < time)
}

pub spec fn Plan.gives_turns_to(self, id: Str) -> Bool {
  @shares.get(id) is some(share) and share.rhythm.takes_turns(@period.micros())
}

// The source is in the plan, and has enough checks for its promise if it has one.
pub spec fn Plan.provides_for(self, id: Str, max_gap: Interval?) -> Bool {
  share = @shares.get(id) else return false
  gap = max_gap else return true
  share.rhythm.is_safe_for(gap.micros(), @period.micros())
}

// The source is in the plan, and has few enough checks for its minimum gap if it has one.
pub spec fn Plan.spares(self, id: Str, min_gap: Interval?) -> Bool {
  share = @shares.get(id) else return false
  gap = min_gap else return true
  share.checks() * gap.micros() <= @round_length.micros()
}

pub spec fn is_listed(checks: [Check], id: Str, micros: Int) -> Bool {
  any check in checks { check.id == id and check.offset.micros() == micros }
}
