// Defines the terms in which `make` and `Planner.plan` claim that a plan suits its sources.
//
// Some of these look like the code in making.stet. Keep them apart, or one slip would change both.

part of plans

// What a promise costs in a whole round. Turns are as many periods apart as they can be, within
// half the promised gap. Otherwise a period's gaps add up to the period, so it can't have fewer
// checks.
pub spec fn checks_promised(max_gap: Interval?, period: Duration, round: Int) -> Int {
  require period > 0s and round > 0

  gap = max_gap else return 0
  apart = periods_apart(gap.micros(), period.micros(), round)
  if apart > 1 {
    round / apart
  } else {
    (period.micros() + gap.micros() - 1) / gap.micros() * round
  }
}

// Starts from a turn in each round, and halves the wait until it's at most half the promised gap.
spec fn periods_apart(max_gap: Int, period: Int, apart: Int) -> Int {
  decreases apart

  if apart <= 1 or 2 * apart * period <= max_gap {
    apart
  } else {
    periods_apart(max_gap, period, apart / 2)
  }
}

// The most checks that a source may have in a round: the fastest pace that its minimum gap allows,
// or what its promise costs if that's more.
spec fn checks_allowed(request: Request, period: Interval, round: Round) -> Int {
  opaque

  require period.micros() * round <= 1 << 60

  length = period.micros() * round
  gap = request.min_gap else return length
  fastest = paces.fastest_within(length / gap.micros(), round)
  max(fastest, checks_promised(request.max_gap, period, round))
}

// The plan names just the sources that it doesn't spare, in order.
pub spec fn names_overrides(plan: Plan, requests: [Request]) -> Bool {
  are_overridden(plan.overridden_min_gaps, requests, plan)
}

spec fn are_overridden(ids: [Text], requests: [Request], plan: Plan) -> Bool {
  overridden = requests.filter(request => not plan.spares(request.id, request.min_gap))
  ids.size == overridden.size and every i, request in overridden { ids[i] == request.id }
}

// What the search should be asked for. A source's weight is relative to the heaviest, and its
// changes and its limits are those of this round.
spec fn demands_for(requests: [Request], period: Interval, round: Round) -> [Demand] {
  require period.micros() * round <= 1 << 60

  // `max` is ordinary code, which can't take a list as long as a proof's may be. Our own proofs
  // pass without this, but a caller's release then needs a long search, which has failed before.
  require requests.size <= Size.max_items()

  heaviest = requests.map(request => request.weight).max() else 0.0
  requests.map(request => Demand {
    weight: if heaviest > 0.0 { request.weight / heaviest } else { 0.0 },
    changes: request.rate * (period * round).float_seconds(),
    least: checks_promised(request.max_gap, period, round),
    most: checks_allowed(request, period, round),
    round,
  })
}

spec fn counts_for(requests: [Request], plan: Plan) -> [Count] {
  requests.map(request => plan.shares.get(request.id)?.rhythm.checks else 0)
}

// The plan's checks go where they gain the most weighted freshness.
pub spec fn is_shared_by_gain(plan: Plan, requests: [Request], budget: Int) -> Bool {
  period = Interval.of(plan.period) else return false

  // No real list is this long, but `demands_for` has to know that.
  if requests.size > Size.max_items() { return false }

  allocation.stops_at_one_price(
    demands_for(requests, period, 1),
    counts_for(requests, plan),
    budget,
  )
}

// Each source has a pace that pays for its promise. In a round above 1, none with weight has room
// to move up.
pub spec fn has_full_paces(plan: Plan, requests: [Request], budget: Int, periods: Int) -> Bool {
  period = Interval.of(plan.period) else return false
  round = Round.of(periods) else return false
  if period.micros() * round > 1 << 60 { return false }

  // No real list is this long, but `demands_for` has to know that.
  if requests.size > Size.max_items() { return false }

  demands = demands_for(requests, period, round)
  counts = counts_for(requests, plan)
  pacing.are_allowed(demands, counts, budget * round)
    and (round == 1 or pacing.leave_no_room(demands, counts, budget * round))
}

// Of two sources that are alike, the earlier is no slower, and no pace lies between theirs.
pub spec fn is_even_handed(plan: Plan, requests: [Request], periods: Int) -> Bool {
  round = Round.of(periods) else return false
  are_even(requests, counts_for(requests, plan), round)
}

spec fn are_even(requests: [Request], counts: [Count], round: Round) -> Bool {
  counts.size == requests.size and every j in 0..requests.size {
    every i in 0..j {
      if are_alike(requests[i], requests[j]) { paces.are_close(counts[j], counts[i], round) }
    }
  }
}

spec fn are_alike(a: Request, b: Request) -> Bool {
  identical(a.weight, b.weight)
    and identical(a.rate, b.rate)
    and a.max_gap == b.max_gap
    and a.min_gap == b.min_gap
}

// The plan has just these sources, each with the freshness that its own rate and checks give it.
pub spec fn reports_on(plan: Plan, requests: [Request]) -> Bool {
  plan.shares.size == requests.size and every request in requests {
    plan.shares.get(request.id) is some(share)
      and identical(
        share.freshness,
        poisson.freshness(request.rate * plan.round_length.float_seconds(), share.checks()),
      )
  }
}
