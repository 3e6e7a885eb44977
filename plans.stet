// A repeating plan of checks, and how one is made from what's known of the sources.

import ./alike { Grouping, Likeness }
import ./allocation { Demand }
import ./paces { Count, Round, Span, fastest_leaving, slowest_keeping }
import ./pacing { choose_paces, weighted_freshness }
import ./poisson
import ./spacing { Rhythm, phase_of }
import ./turns

pub type Weight = F64 where it.is_finite() and it >= 0.0
pub type Interval = Duration where it > 0s

// A source as the plan sees it. The rate is in changes per second.
pub data Request { id: Str, weight: Weight, max_gap: Interval?, min_gap: Interval?, rate: F64 }

// The promises need more checks in each period than the budget has. Enough tiny gaps would
// overflow an Int, so these are wider.
pub data Shortfall { needed: i128, missing: i128 }

pub Shortfall is Shown {
  fn text(self) -> Text {
    "the budget is {@missing} short of the {@needed} checks per period that the promises need"
  }
}

// One source's part of a plan.
pub type Share {
  rhythm: Rhythm,
  // The share of time that this source's copy is expected to be current, from 0 to 1.
  pub readonly freshness: F64,
}

// How many times the source is checked in the whole round. It's 0 if the source was abandoned.
pub fn Share.checks(self) -> Int { @rhythm.checks }

pub type Plan {
  // The span of time that the budget is for.
  pub readonly period: Duration,
  // How long the plan lasts before it repeats, which is a whole number of periods.
  pub readonly round_length: Duration,
  // Every source has a share, under its id.
  pub readonly shares: Map<Text, Share>,
  // The weighted mean of the sources' freshness, or none if no source has any weight.
  pub readonly freshness: F64?,
  // The sources whose checks come closer than their minimum gaps while this plan repeats, because
  // their promises need that. They're in the order of `shares`. A longer round may cure it.
  pub readonly overridden_min_gaps: List<Text>,
}
  claim 0s < @period <= @round_length
  claim every id, share in @shares {
    share.rhythm.round_length == @round_length.micros()
      and (share.rhythm.takes_turns(@period.micros()) or share.rhythm.phase == phase_of(id))
  }

// A check that's due `offset` after the start of each round. The id is borrowed from the plan.
pub data Check { id: Str, offset: Duration }

// Lists one round's checks, earliest first. When a round ends, repeat them, or start on a newer
// plan's. A promise that both plans make is kept across the change, unless the period changes and
// either plan has that source taking turns.
pub fn Plan.checks(self) -> List<Check> {
  claim result.size == @spending()
  claim every i in 1..result.size { result[i - 1].offset <= result[i].offset }
  claim every id, share in @shares {
    every index in 0..share.checks() { is_listed(result, id, share.rhythm.offset(index)) }
  }

  claim every check in result {
    @shares.get(check.id) is some(share)
      and any index in 0..share.checks() { check.offset.micros() == share.rhythm.offset(index) }
  }

  // No source is listed twice for one moment, which would break any minimum gap.
  claim result.all_distinct(check => check)
  claim every time in 0..=@round_length.micros() {
    listed_before(result, time) == @due_before(time)
  }

  var checks = List<Check>()
  for id, share in @shares {
    invariant checks.all_distinct(check => check)
    invariant every check in checks { not _rest.has(check.id) }
    invariant every time in 0..=@round_length.micros() {
      listed_before(checks, time)
          + _rest.entry_list().sum(later => later.value.rhythm.due_before(time))
        == @due_before(time)
    }

    // A source's checks are listed in order, so those that are due before a time come first.
    prove every time in 0..=@round_length.micros() {
      0 <= share.rhythm.due_before(time) <= share.checks() and every index in 0..share.checks() {
        (share.rhythm.offset(index) < time) == (index < share.rhythm.due_before(time))
      }
    } by {
      spacing.due_checks_are_earlier(share.rhythm, time)
    }

    spec earlier = checks
    for index in 0..share.rhythm.checks {
      invariant checks.all_distinct(check => check)
      invariant every check in checks {
        check.id != id or (index > 0 and check.offset.micros() <= share.rhythm.offset(index - 1))
      }

      invariant every time in 0..=@round_length.micros() {
        listed_before(checks, time)
          == listed_before(earlier, time) + min(index, share.rhythm.due_before(time))
      }

      prove index == 0 or share.rhythm.offset(index - 1) < share.rhythm.offset(index)
      checks.push(Check { id, offset: share.rhythm.offset(index) * 1us })
    }
  }

  spec unsorted = checks
  checks.sort_by_int(check => check.offset.micros())
  proof permutation_distinct(unsorted, checks, check => check)
  checks
}

pub fn make(requests: [Request], budget: Int, period: Interval, round: Round) -> Plan
    fails Shortfall {
  require budget >= 0 and period.micros() * round <= 1 << 60
  proved require every j in 0..requests.size {
    every i in 0..j { requests[i].id != requests[j].id }
  }

  spec cost = requests.sum(request => checks_promised(request.max_gap, period, round))
  spec promised = (cost + round - 1) / round
  claim if promised > budget {
    fails Shortfall { needed: promised, missing: promised - budget }
  } else {
    succeeds
  }

  claim if succeeds {
    result.period == period and result.round_length == period * round
  }

  claim if succeeds {
    result.spending() <= budget * round and result.keeps_to(budget)
  }

  claim if succeeds {
    every request in requests { result.provides_for(request.id, request.max_gap) }
  }

  claim if succeeds {
    every request in requests {
      result.spares(request.id, request.min_gap)
        or result.shares[request.id].checks() == checks_promised(request.max_gap, period, round)
    }
  }

  claim if succeeds { names_overrides(result, requests) }
  claim if succeeds and round == 1 { is_shared_by_gain(result, requests, budget) }
  claim if succeeds { has_full_paces(result, requests, budget, round) }
  claim if succeeds { is_even_handed(result, requests, round) }
  claim if succeeds { reports_on(result, requests) }

  // Only the weights' ratios matter, and scaling them keeps sums and products in a float's range.
  heaviest = requests.map(request => request.weight).max() else 0.0
  demands = requests.map(request => demand_of(request, period, round, heaviest))

  prove every i, request in requests {
    demands[i].least == checks_promised(request.max_gap, period, round)
  }

  prove every i, request in requests { demands[i].most == checks_allowed(request, period, round) }

  needed = (demands.sum(demand => i128(demand.least)) + round - 1) / round
  if needed > budget { fail Shortfall { needed, missing: needed - budget } }

  prove identical(demands, demands_for(requests, period, round))
  grouping = group_alike(requests, demands)
  counts = choose_paces(demands, grouping, budget, round)
  prove are_even(requests, counts, round)

  round_length = period * round
  prove round_length.micros() == period.micros() * round
  wanted = List.filled_by(requests.size, i => Rhythm {
    round_length: round_length.micros(),
    checks: counts[i],
    phase: phase_of(requests[i].id),
  })

  rhythms = turns.arrange(wanted, period.micros(), round)
  prove every i, request in requests {
    rhythms[i].round_length == round_length.micros()
      and rhythms[i].checks == counts[i]
      and (rhythms[i].takes_turns(period.micros()) or rhythms[i].phase == phase_of(request.id))
  }

  prove every i, request in requests {
    if request.max_gap is some(gap) { rhythms[i].is_safe_for(gap.micros(), period.micros()) }
  } by {
    if request.max_gap is some(gap) {
      faster_is_safe(rhythms[i], demands[i].least, gap.micros(), period.micros(), round)
    }
  }

  prove every i, request in requests {
    identical(demands[i].changes, request.rate * round_length.float_seconds())
  }

  prove turns.checks_in(wanted) == counts.sum()
  prove every start: Int { turns.load(rhythms, start, period.micros()) <= budget }

  var shares = Map<Text, Share>()
  shares.reserve(requests.size)
  for i, request in requests {
    invariant shares.values().sum(share => share.checks()) <= counts[..i].sum()
    invariant every j in 0..i {
      shares.get(requests[j].id) is some(share) and share.rhythm == rhythms[j]
    }

    invariant every start: Int {
      shares.values().sum(share => share.rhythm.due_in(start, period.micros()))
        == turns.load(rhythms[..i], start, period.micros())
    }

    invariant shares.size == i and every j in i..requests.size { not shares.has(requests[j].id) }
    invariant every j in 0..i {
      shares.get(requests[j].id) is some(share)
        and identical(share.freshness, poisson.freshness(demands[j].changes, counts[j]))
    }

    // This is what a Plan claims of its shares.
    invariant every id, share in shares {
      share.rhythm.round_length == round_length.micros()
        and (share.rhythm.takes_turns(period.micros()) or share.rhythm.phase == phase_of(id))
    }

    shares[request.id] = Share {
      rhythm: rhythms[i],
      freshness: poisson.freshness(demands[i].changes, counts[i]),
    }
  }

  plan = Plan {
    period,
    round_length,
    shares,
    freshness: mean_freshness(demands, counts),
    overridden_min_gaps: checked_too_often(requests, counts, round_length),
  }

  prove counts_for(requests, plan) == counts
  prove has_counts(plan, requests, counts, round_length)
  plan
}

fn demand_of(request: Request, period: Interval, round: Round, heaviest: F64) -> Demand {
  require period.micros() * round <= 1 << 60

  claim result.least == checks_promised(request.max_gap, period, round)
  claim result.round == round and result.most == checks_allowed(request, period, round)
  claim paces.is_pace(result.least, round) and paces.is_pace(result.most, round)
  claim if request.max_gap is some(gap) {
    paces.keeps(result.least, gap.micros(), period.micros(), round)
  }

  claim result.most <= period.micros() * round
  claim if request.min_gap is some(gap) {
    result.most * gap.micros() <= period.micros() * round or result.most == result.least
  }

  if request.max_gap is some(gap) {
    proof turns_are_far_apart(gap.micros(), period.micros(), round)
  }

  least = if request.max_gap is some(gap) {
    slowest_keeping(gap.micros(), period.micros(), round)
  } else {
    0
  }

  most = if request.min_gap is some(gap) {
    // If no pace keeps both gaps, the promise wins, and gets only what it costs.
    max(fastest_leaving(gap.micros(), period.micros(), round), least)
  } else {
    // Two checks in the same microsecond would be no better than one.
    period.micros() * round
  }

  Demand {
    weight: if heaviest > 0.0 { request.weight / heaviest } else { 0.0 },
    changes: request.rate * (period * round).float_seconds(),
    least,
    most,
    round,
  }
}

fn group_alike(requests: [Request], demands: [Demand]) -> Grouping {
  proved require ask_the_same(requests, demands)

  claim result.divides(demands)
  claim every j in 0..requests.size {
    every i in 0..j {
      if are_alike(requests[i], requests[j]) { result.places[i].is_before(result.places[j]) }
    }
  }

  likenesses = List.filled_by(requests.size, i => likeness_of(requests[i]))

  // Comparing the keys is the same as comparing the sources.
  prove every j in 0..requests.size {
    every i in 0..j {
      (likenesses[i] == likenesses[j]) == are_alike(requests[i], requests[j])
    }
  }

  Grouping.of(demands, likenesses)
}

fn likeness_of(request: Request) -> Likeness {
  Likeness {
    weight: request.weight.bits(),
    rate: request.rate.bits(),
    max_gap: request.max_gap,
    min_gap: request.min_gap,
  }
}

fn checked_too_often(requests: [Request], counts: [Count], round_length: Duration) -> List<Text> {
  proved require counts.size == requests.size

  claim every plan: Plan {
    if has_counts(plan, requests, counts, round_length) { are_overridden(result, requests, plan) }
  }

  var ids = List<Text>()
  for i, request in requests {
    invariant every plan: Plan {
      if has_counts(plan, requests, counts, round_length) {
        are_overridden(ids, requests[..i], plan)
      }
    }

    if request.min_gap is some(gap) and i128(counts[i]) * gap.micros() > round_length.micros() {
      ids.push(request.id)
    }
  }

  ids
}

fn mean_freshness(demands: [Demand], counts: [Count]) -> F64? {
  proved require counts.size == demands.size

  var weights = 0.0
  for demand in demands { weights += demand.weight }
  if weights > 0.0 { weighted_freshness(demands, counts) / weights } else { none }
}

// The claims above are written in terms of these definitions.

// What a promise costs in a whole round. Turns are as many periods apart as they can be, within
// half the promised gap. Otherwise a period's gaps add up to the period, so it can't have fewer
// checks.
pub spec fn checks_promised(max_gap: Interval?, period: Duration, round: Int) -> Int {
  require period > 0s and round > 0

  gap = max_gap else return 0
  apart = periods_apart(gap.micros(), period.micros(), round)
  if apart > 1 {
    round / apart
  } else {
    (period.micros() + gap.micros() - 1) / gap.micros() * round
  }
}

// Starts from a turn in each round, and halves the wait until it's at most half the promised gap.
spec fn periods_apart(max_gap: Int, period: Int, apart: Int) -> Int {
  decreases apart

  if apart <= 1 or 2 * apart * period <= max_gap {
    apart
  } else {
    periods_apart(max_gap, period, apart / 2)
  }
}

proof fn turns_are_far_apart(max_gap: Span, period: Span, round: Round) {
  decreases round

  claim periods_apart(max_gap, period, round) == paces.step_at(max_gap / 2 / period, round)

  if round > 1 { turns_are_far_apart(max_gap, period, round / 2) }
}

// The most checks that a source may have in a round: the fastest pace that its minimum gap allows,
// or what its promise costs if that's more.
spec fn checks_allowed(request: Request, period: Interval, round: Round) -> Int {
  opaque

  require period.micros() * round <= 1 << 60

  length = period.micros() * round
  gap = request.min_gap else return length
  fastest = paces.fastest_within(length / gap.micros(), round)
  max(fastest, checks_promised(request.max_gap, period, round))
}

pub spec fn Plan.spending(self) -> Int { @shares.values().sum(share => share.checks()) }

// While the plan repeats, no stretch of one period has more checks due than the budget.
pub spec fn Plan.keeps_to(self, budget: Int) -> Bool {
  every start: Int {
    @shares.values().sum(share => share.rhythm.due_in(start, @period.micros())) <= budget
  }
}

pub spec fn Plan.due_before(self, time: Int) -> Int {
  @shares.values().sum(share => share.rhythm.due_before(time))
}

pub spec fn listed_before(checks: [Check], time: Int) -> Int {
  checks.count(check => check.offset.micros() < time)
}

pub spec fn Plan.gives_turns_to(self, id: Str) -> Bool {
  @shares.get(id) is some(share) and share.rhythm.takes_turns(@period.micros())
}

// The source is in the plan, and has enough checks for its promise if it has one.
pub spec fn Plan.provides_for(self, id: Str, max_gap: Interval?) -> Bool {
  share = @shares.get(id) else return false
  gap = max_gap else return true
  share.rhythm.is_safe_for(gap.micros(), @period.micros())
}

// The source is in the plan, and has few enough checks for its minimum gap if it has one.
pub spec fn Plan.spares(self, id: Str, min_gap: Interval?) -> Bool {
  share = @shares.get(id) else return false
  gap = min_gap else return true
  share.checks() * gap.micros() <= @round_length.micros()
}

// The plan names just the sources that it doesn't spare, in order.
pub spec fn names_overrides(plan: Plan, requests: [Request]) -> Bool {
  are_overridden(plan.overridden_min_gaps, requests, plan)
}

spec fn are_overridden(ids: [Text], requests: [Request], plan: Plan) -> Bool {
  overridden = requests.filter(request => not plan.spares(request.id, request.min_gap))
  ids.size == overridden.size and every i, request in overridden { ids[i] == request.id }
}

spec fn has_counts(
  plan: Plan,
  requests: [Request],
  counts: [Count],
  round_length: Duration,
) -> Bool {
  plan.round_length == round_length
    and counts.size == requests.size
    and every i, request in requests {
      plan.shares.get(request.id) is some(share) and share.checks() == counts[i]
    }
}

// What the search should be asked for. A source's weight is relative to the
// heaviest, and its changes and its limits are those of this round.
spec fn demands_for(requests: [Request], period: Interval, round: Round) -> [Demand] {
  require period.micros() * round <= 1 << 60

  // `max` is ordinary code, which can't take a list as long as a proof's may be.
  require requests.size <= Size.max_items()

  heaviest = requests.map(request => request.weight).max() else 0.0
  requests.map(request => Demand {
    weight: if heaviest > 0.0 { request.weight / heaviest } else { 0.0 },
    changes: request.rate * (period * round).float_seconds(),
    least: checks_promised(request.max_gap, period, round),
    most: checks_allowed(request, period, round),
    round,
  })
}

spec fn counts_for(requests: [Request], plan: Plan) -> [Count] {
  requests.map(request => plan.shares.get(request.id)?.rhythm.checks else 0)
}

// The plan's checks go where they gain the most weighted freshness.
pub spec fn is_shared_by_gain(plan: Plan, requests: [Request], budget: Int) -> Bool {
  period = Interval.of(plan.period) else return false
  if requests.size > Size.max_items() { return false }

  allocation.stops_at_one_price(
    demands_for(requests, period, 1),
    counts_for(requests, plan),
    budget,
  )
}

// Each source has a pace that pays for its promise. In a round above 1, none with weight has room
// to move up.
pub spec fn has_full_paces(plan: Plan, requests: [Request], budget: Int, periods: Int) -> Bool {
  period = Interval.of(plan.period) else return false
  round = Round.of(periods) else return false
  if period.micros() * round > 1 << 60 or requests.size > Size.max_items() { return false }

  demands = demands_for(requests, period, round)
  counts = counts_for(requests, plan)
  pacing.are_allowed(demands, counts, budget * round)
    and (round == 1 or pacing.leave_no_room(demands, counts, budget * round))
}

// Of two sources that are alike, the earlier is no slower, and no pace lies between theirs.
pub spec fn is_even_handed(plan: Plan, requests: [Request], periods: Int) -> Bool {
  round = Round.of(periods) else return false
  are_even(requests, counts_for(requests, plan), round)
}

spec fn are_even(requests: [Request], counts: [Count], round: Round) -> Bool {
  counts.size == requests.size and every j in 0..requests.size {
    every i in 0..j {
      if are_alike(requests[i], requests[j]) { paces.are_close(counts[j], counts[i], round) }
    }
  }
}

spec fn are_alike(a: Request, b: Request) -> Bool {
  identical(a.weight, b.weight)
    and identical(a.rate, b.rate)
    and a.max_gap == b.max_gap
    and a.min_gap == b.min_gap
}

spec fn ask_the_same(requests: [Request], demands: [Demand]) -> Bool {
  demands.size == requests.size and every j in 0..requests.size {
    every i in 0..j {
      if are_alike(requests[i], requests[j]) { identical(demands[i], demands[j]) }
    }
  }
}

// The plan has just these sources, each with the freshness that its own rate and checks give it.
pub spec fn reports_on(plan: Plan, requests: [Request]) -> Bool {
  plan.shares.size == requests.size and every request in requests {
    plan.shares.get(request.id) is some(share)
      and identical(
        share.freshness,
        poisson.freshness(request.rate * plan.round_length.float_seconds(), share.checks()),
      )
  }
}

pub spec fn is_listed(checks: [Check], id: Str, micros: Int) -> Bool {
  any check in checks { check.id == id and check.offset.micros() == micros }
}

// A stretch of one period holds at most the budget of the listed checks, wherever in the round it
// starts. It may run on into the next round of the same plan.
pub proof fn no_stretch_is_crowded(plan: Plan, budget: Int, start: Int) {
  require plan.keeps_to(budget) and 0 <= start < plan.round_length.micros()

  spec checks = plan.checks()
  spec length = plan.round_length.micros()
  spec end = start + plan.period.micros()

  claim checks.count(check => start <= check.offset.micros() < end)
      + checks.count(check => length + check.offset.micros() < end)
    <= budget

  spec shares = plan.shares.values()
  prove every check in checks { 0 <= check.offset.micros() < length }
  prove shares.sum(share => share.rhythm.due_in(start, plan.period.micros()))
    == plan.due_before(end) - plan.due_before(start)
  if end > length {
    prove every share in shares {
      share.rhythm.due_before(end) == share.rhythm.due_before(end - length) + share.checks()
    }

    prove plan.due_before(end) == plan.due_before(end - length) + plan.spending()
  }
}

// A promised source is first checked within its gap, and each of its checks is followed by another
// within its gap. The next round may repeat the same plan, or start on any other with that
// promise. If either has the source taking turns, they need the same period.
pub proof fn no_source_waits_too_long(plan: Plan, next: Plan, id: Str, max_gap: Interval) {
  require plan.provides_for(id, max_gap) and next.provides_for(id, max_gap)
  require plan.period == next.period or not (plan.gives_turns_to(id) or next.gives_turns_to(id))

  spec checks = plan.checks()
  spec next_checks = next.checks()
  spec gap = max_gap.micros()

  claim is_checked_between(checks, id, -1, gap)
  claim every check in checks {
    if check.id == id {
      is_checked_between(checks, id, check.offset.micros(), check.offset.micros() + gap)
        or is_checked_between(
          next_checks,
          id,
          -1,
          check.offset.micros() + gap - plan.round_length.micros(),
        )
    }
  }

  spec rhythm = plan.shares[id].rhythm
  spec next_rhythm = next.shares[id].rhythm
  prove is_listed(checks, id, rhythm.offset(0))
    and is_listed(next_checks, id, next_rhythm.offset(0))
  prove every index in 0..rhythm.checks {
    is_checked_between(checks, id, rhythm.offset(index), rhythm.offset(index) + gap)
      or is_checked_between(
        next_checks,
        id,
        -1,
        rhythm.offset(index) + gap - plan.round_length.micros(),
      )
  } by {
    if plan.gives_turns_to(id) or next.gives_turns_to(id) {
      spacing.turns_can_move(rhythm, next_rhythm, gap, plan.period.micros(), index)
    } else {
      spacing.gaps_are_kept(rhythm, next_rhythm, gap, index)
    }
  }
}

// Any two of a source's listed checks are at least its minimum gap apart, whether they're in the
// same round or the second is in the next round of the same plan.
pub proof fn no_source_is_checked_too_soon(plan: Plan, id: Str, min_gap: Interval) {
  require plan.spares(id, min_gap)

  spec checks = plan.checks()
  spec gap = min_gap.micros()

  claim every i, first in checks {
    every j, second in checks {
      if first.id == id and second.id == id {
        (j <= i or second.offset.micros() - first.offset.micros() >= gap)
          and plan.round_length.micros() + second.offset.micros() - first.offset.micros() >= gap
      }
    }
  }

  spec rhythm = plan.shares[id].rhythm
  prove every a in 0..rhythm.checks {
    every b in 0..rhythm.checks {
      (b <= a or rhythm.offset(b) - rhythm.offset(a) >= gap)
        and rhythm.round_length + rhythm.offset(b) - rhythm.offset(a) >= gap
    }
  } by {
    spacing.checks_stay_apart(rhythm, gap, a, b)
  }
}

// A source that isn't spared really is checked too soon while the plan repeats.
pub proof fn an_override_is_real(plan: Plan, id: Str, min_gap: Interval) {
  require plan.shares.has(id) and not plan.spares(id, min_gap)

  spec rhythm = plan.shares[id].rhythm
  claim any index in 0..rhythm.checks { rhythm.gap_after(index, rhythm) < min_gap.micros() }

  spacing.some_gap_is_short(rhythm, min_gap.micros(), 0)
}

proof fn faster_is_safe(rhythm: Rhythm, least: Count, max_gap: Span, period: Span, round: Round) {
  require paces.keeps(least, max_gap, period, round)
  require rhythm.round_length == period * round and rhythm.checks >= least

  claim rhythm.is_safe_for(max_gap, period)
}

spec fn is_checked_between(checks: [Check], id: Str, after: Int, latest: Int) -> Bool {
  any check in checks { check.id == id and after < check.offset.micros() <= latest }
}
