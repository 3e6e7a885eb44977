// Makes a plan from what's known of the sources.
//
// Each step of `make` claims all that the next ones need. That keeps every proof short, which
// matters because a caller's release has to find many of them again.

part of plans

// A source as the plan sees it. The rate is in changes per second.
pub data Request { id: Str, weight: Weight, max_gap: Interval?, min_gap: Interval?, rate: F64 }

// Divides `budget` checks in each period among the sources, in a plan that spans `round` periods.
pub fn make(requests: [Request], budget: Int, period: Interval, round: Round) -> Plan
    fails Shortfall {
  require budget >= 0 and period.micros() * round <= 1 << 60
  proved require have_distinct_ids(requests)

  spec cost = requests.sum(request => checks_promised(request.max_gap, period, round))
  spec promised = (cost + round - 1) / round
  claim if promised > budget {
    fails Shortfall { needed: promised, missing: promised - budget }
  } else {
    succeeds
  }

  claim if succeeds {
    result.period == period and result.round_length == period * round
  }

  claim if succeeds {
    result.spending() <= budget * round and result.keeps_to(budget)
  }

  claim if succeeds {
    every request in requests { result.provides_for(request.id, request.max_gap) }
  }

  claim if succeeds {
    every request in requests {
      result.spares(request.id, request.min_gap)
        or result.shares[request.id].checks() == checks_promised(request.max_gap, period, round)
    }
  }

  claim if succeeds { names_overrides(result, requests) }
  claim if succeeds and round == 1 { is_shared_by_gain(result, requests, budget) }
  claim if succeeds { has_full_paces(result, requests, budget, round) }
  claim if succeeds { is_even_handed(result, requests, round) }
  claim if succeeds { reports_on(result, requests) }

  // Work out what each source asks for, and refuse if the promises cost more than the budget.
  demands = demands_of(requests, period, round)
  needed = (demands.sum(demand => i128(demand.least)) + round - 1) / round
  if needed > budget { fail Shortfall { needed, missing: needed - budget } }

  // Choose how many checks each source gets.
  counts = choose_paces(demands, group_alike(requests, demands), budget, round)
  prove are_even(requests, counts, round)

  // Choose when they fall.
  rhythms = rhythms_of(requests, counts, period, round)
  proof promises_are_kept(requests, demands, rhythms, period, round)
  prove every start: Int { turns.load(rhythms, start, period.micros()) <= budget }

  round_length = period * round
  plan = Plan {
    period,
    round_length,
    shares: shares_of(requests, demands, rhythms),
    freshness: mean_freshness(demands, counts),
    overridden_min_gaps: checked_too_often(requests, counts, round_length),
  }

  prove counts_for(requests, plan) == counts
  prove has_counts(plan, requests, counts, round_length)
  plan
}

// What each source asks of the round's checks.
fn demands_of(requests: [Request], period: Interval, round: Round) -> List<Demand> {
  proved require period.micros() * round <= 1 << 60

  claim result.size == requests.size
  claim identical(result, demands_for(requests, period, round))
  claim pacing.are_for(round, result)
  claim ask_the_same(requests, result)
  claim every i, request in requests { is_demand_of(request, result[i], period, round) }

  // Only the weights' ratios matter, and scaling them keeps sums and products in a float's range.
  heaviest = requests.map(request => request.weight).max() else 0.0
  demands = requests.map(request => demand_of(request, period, round, heaviest))

  prove every i, request in requests {
    demands[i].least == checks_promised(request.max_gap, period, round)
  }

  prove every i, request in requests { demands[i].most == checks_allowed(request, period, round) }
  demands
}

fn demand_of(request: Request, period: Interval, round: Round, heaviest: F64) -> Demand {
  require period.micros() * round <= 1 << 60

  claim result.least == checks_promised(request.max_gap, period, round)
  claim result.round == round and result.most == checks_allowed(request, period, round)
  claim paces.is_pace(result.least, round) and paces.is_pace(result.most, round)
  claim if request.max_gap is some(gap) {
    paces.keeps(result.least, gap.micros(), period.micros(), round)
  }

  claim result.most <= period.micros() * round
  claim if request.min_gap is some(gap) {
    result.most * gap.micros() <= period.micros() * round or result.most == result.least
  }

  if request.max_gap is some(gap) {
    proof turns_are_far_apart(gap.micros(), period.micros(), round)
  }

  least = if request.max_gap is some(gap) {
    slowest_keeping(gap.micros(), period.micros(), round)
  } else {
    0
  }

  most = if request.min_gap is some(gap) {
    // If no pace keeps both gaps, the promise wins, and gets only what it costs.
    max(fastest_leaving(gap.micros(), period.micros(), round), least)
  } else {
    // Two checks in the same microsecond would be no better than one.
    period.micros() * round
  }

  Demand {
    weight: if heaviest > 0.0 { request.weight / heaviest } else { 0.0 },
    changes: request.rate * (period * round).float_seconds(),
    least,
    most,
    round,
  }
}

fn group_alike(requests: [Request], demands: [Demand]) -> Grouping {
  proved require ask_the_same(requests, demands)

  claim result.divides(demands)
  claim every j in 0..requests.size {
    every i in 0..j {
      if are_alike(requests[i], requests[j]) { result.places[i].is_before(result.places[j]) }
    }
  }

  likenesses = List.filled_by(requests.size, i => likeness_of(requests[i]))

  // Comparing the keys is the same as comparing the sources.
  prove every j in 0..requests.size {
    every i in 0..j {
      (likenesses[i] == likenesses[j]) == are_alike(requests[i], requests[j])
    }
  }

  Grouping.of(demands, likenesses)
}

fn likeness_of(request: Request) -> Likeness {
  Likeness {
    weight: request.weight.bits(),
    rate: request.rate.bits(),
    max_gap: request.max_gap,
    min_gap: request.min_gap,
  }
}

// Spaces each source's checks evenly, and times the turns so that no period is crowded.
fn rhythms_of(
  requests: [Request],
  counts: [Count],
  period: Interval,
  round: Round,
) -> List<Rhythm> {
  proved require period.micros() * round <= 1 << 60 and counts.size == requests.size
  proved require every count in counts {
    count <= period.micros() * round and paces.is_pace(count, round)
  }

  claim result.size == requests.size
  claim every i, request in requests {
    result[i].round_length == period.micros() * round
      and result[i].checks == counts[i]
      and (result[i].takes_turns(period.micros()) or result[i].phase == phase_of(request.id))
  }

  claim turns.checks_in(result) == counts.sum()
  claim every start: Int {
    turns.load(result, start, period.micros()) * round < counts.sum() + round
  }

  wanted = List.filled_by(requests.size, i => Rhythm {
    round_length: period.micros() * round,
    checks: counts[i],
    phase: phase_of(requests[i].id),
  })

  turns.arrange(wanted, period.micros(), round)
}

// Files each source's rhythm under its id, with the freshness that it gives.
fn shares_of(requests: [Request], demands: [Demand], rhythms: [Rhythm]) -> Map<Text, Share> {
  proved require demands.size == requests.size and rhythms.size == requests.size
  proved require have_distinct_ids(requests)

  claim are_shares(result, requests, demands, rhythms)

  var shares = Map<Text, Share>()
  shares.reserve(requests.size)
  for i, request in requests {
    invariant are_shares(shares, requests[..i], demands[..i], rhythms[..i])
    invariant every j in i..requests.size { not shares.has(requests[j].id) }

    freshness = poisson.freshness(demands[i].changes, rhythms[i].checks)
    shares[request.id] = Share { rhythm: rhythms[i], freshness }
  }

  shares
}

// The sources whose checks come closer than their minimum gaps, in order.
fn checked_too_often(requests: [Request], counts: [Count], round_length: Duration) -> List<Text> {
  proved require counts.size == requests.size

  claim every plan: Plan {
    if has_counts(plan, requests, counts, round_length) { are_overridden(result, requests, plan) }
  }

  var ids = List<Text>()
  for i, request in requests {
    invariant every plan: Plan {
      if has_counts(plan, requests, counts, round_length) {
        are_overridden(ids, requests[..i], plan)
      }
    }

    if request.min_gap is some(gap) and i128(counts[i]) * gap.micros() > round_length.micros() {
      ids.push(request.id)
    }
  }

  ids
}

fn mean_freshness(demands: [Demand], counts: [Count]) -> F64? {
  proved require counts.size == demands.size

  var weights = 0.0
  for demand in demands { weights += demand.weight }
  if weights > 0.0 { weighted_freshness(demands, counts) / weights } else { none }
}
