// Makes a plan from what's known of the sources.

part of plans

// A source as the plan sees it. The rate is in changes per second.
pub data Request { id: Str, weight: Weight, max_gap: Interval?, min_gap: Interval?, rate: F64 }

pub fn make(requests: [Request], budget: Int, period: Interval, round: Round) -> Plan
    fails Shortfall {
  require budget >= 0 and period.micros() * round <= 1 << 60
  proved require every j in 0..requests.size {
    every i in 0..j { requests[i].id != requests[j].id }
  }

  spec cost = requests.sum(request => checks_promised(request.max_gap, period, round))
  spec promised = (cost + round - 1) / round
  claim if promised > budget {
    fails Shortfall { needed: promised, missing: promised - budget }
  } else {
    succeeds
  }

  claim if succeeds {
    result.period == period and result.round_length == period * round
  }

  claim if succeeds {
    result.spending() <= budget * round and result.keeps_to(budget)
  }

  claim if succeeds {
    every request in requests { result.provides_for(request.id, request.max_gap) }
  }

  claim if succeeds {
    every request in requests {
      result.spares(request.id, request.min_gap)
        or result.shares[request.id].checks() == checks_promised(request.max_gap, period, round)
    }
  }

  claim if succeeds { names_overrides(result, requests) }
  claim if succeeds and round == 1 { is_shared_by_gain(result, requests, budget) }
  claim if succeeds { has_full_paces(result, requests, budget, round) }
  claim if succeeds { is_even_handed(result, requests, round) }
  claim if succeeds { reports_on(result, requests) }

  // Only the weights' ratios matter, and scaling them keeps sums and products in a float's range.
  heaviest = requests.map(request => request.weight).max() else 0.0
  demands = requests.map(request => demand_of(request, period, round, heaviest))

  prove every i, request in requests {
    demands[i].least == checks_promised(request.max_gap, period, round)
  }

  prove every i, request in requests { demands[i].most == checks_allowed(request, period, round) }

  needed = (demands.sum(demand => i128(demand.least)) + round - 1) / round
  if needed > budget { fail Shortfall { needed, missing: needed - budget } }

  prove identical(demands, demands_for(requests, period, round))
  grouping = group_alike(requests, demands)
  counts = choose_paces(demands, grouping, budget, round)
  prove are_even(requests, counts, round)

  round_length = period * round
  prove round_length.micros() == period.micros() * round
  wanted = List.filled_by(requests.size, i => Rhythm {
    round_length: round_length.micros(),
    checks: counts[i],
    phase: phase_of(requests[i].id),
  })

  rhythms = turns.arrange(wanted, period.micros(), round)
  prove every i, request in requests {
    rhythms[i].round_length == round_length.micros()
      and rhythms[i].checks == counts[i]
      and (rhythms[i].takes_turns(period.micros()) or rhythms[i].phase == phase_of(request.id))
  }

  prove every i, request in requests {
    if request.max_gap is some(gap) { rhythms[i].is_safe_for(gap.micros(), period.micros()) }
  } by {
    if request.max_gap is some(gap) {
      faster_is_safe(rhythms[i], demands[i].least, gap.micros(), period.micros(), round)
    }
  }

  prove every i, request in requests {
    identical(demands[i].changes, request.rate * round_length.float_seconds())
  }

  prove turns.checks_in(wanted) == counts.sum()
  prove every start: Int { turns.load(rhythms, start, period.micros()) <= budget }

  var shares = Map<Text, Share>()
  shares.reserve(requests.size)
  for i, request in requests {
    invariant shares.values().sum(share => share.checks()) <= counts[..i].sum()
    invariant every j in 0..i {
      shares.get(requests[j].id) is some(share) and share.rhythm == rhythms[j]
    }

    invariant every start: Int {
      shares.values().sum(share => share.rhythm.due_in(start, period.micros()))
        == turns.load(rhythms[..i], start, period.micros())
    }

    invariant shares.size == i and every j in i..requests.size { not shares.has(requests[j].id) }
    invariant every j in 0..i {
      shares.get(requests[j].id) is some(share)
        and identical(share.freshness, poisson.freshness(demands[j].changes, counts[j]))
    }

    // This is what a Plan claims of its shares.
    invariant every id, share in shares {
      share.rhythm.round_length == round_length.micros()
        and (share.rhythm.takes_turns(period.micros()) or share.rhythm.phase == phase_of(id))
    }

    shares[request.id] = Share {
      rhythm: rhythms[i],
      freshness: poisson.freshness(demands[i].changes, counts[i]),
    }
  }

  plan = Plan {
    period,
    round_length,
    shares,
    freshness: mean_freshness(demands, counts),
    overridden_min_gaps: checked_too_often(requests, counts, round_length),
  }

  prove counts_for(requests, plan) == counts
  prove has_counts(plan, requests, counts, round_length)
  plan
}

fn demand_of(request: Request, period: Interval, round: Round, heaviest: F64) -> Demand {
  require period.micros() * round <= 1 << 60

  claim result.least == checks_promised(request.max_gap, period, round)
  claim result.round == round and result.most == checks_allowed(request, period, round)
  claim paces.is_pace(result.least, round) and paces.is_pace(result.most, round)
  claim if request.max_gap is some(gap) {
    paces.keeps(result.least, gap.micros(), period.micros(), round)
  }

  claim result.most <= period.micros() * round
  claim if request.min_gap is some(gap) {
    result.most * gap.micros() <= period.micros() * round or result.most == result.least
  }

  if request.max_gap is some(gap) {
    proof turns_are_far_apart(gap.micros(), period.micros(), round)
  }

  least = if request.max_gap is some(gap) {
    slowest_keeping(gap.micros(), period.micros(), round)
  } else {
    0
  }

  most = if request.min_gap is some(gap) {
    // If no pace keeps both gaps, the promise wins, and gets only what it costs.
    max(fastest_leaving(gap.micros(), period.micros(), round), least)
  } else {
    // Two checks in the same microsecond would be no better than one.
    period.micros() * round
  }

  Demand {
    weight: if heaviest > 0.0 { request.weight / heaviest } else { 0.0 },
    changes: request.rate * (period * round).float_seconds(),
    least,
    most,
    round,
  }
}

fn group_alike(requests: [Request], demands: [Demand]) -> Grouping {
  proved require ask_the_same(requests, demands)

  claim result.divides(demands)
  claim every j in 0..requests.size {
    every i in 0..j {
      if are_alike(requests[i], requests[j]) { result.places[i].is_before(result.places[j]) }
    }
  }

  likenesses = List.filled_by(requests.size, i => likeness_of(requests[i]))

  // Comparing the keys is the same as comparing the sources.
  prove every j in 0..requests.size {
    every i in 0..j {
      (likenesses[i] == likenesses[j]) == are_alike(requests[i], requests[j])
    }
  }

  Grouping.of(demands, likenesses)
}

fn likeness_of(request: Request) -> Likeness {
  Likeness {
    weight: request.weight.bits(),
    rate: request.rate.bits(),
    max_gap: request.max_gap,
    min_gap: request.min_gap,
  }
}

fn checked_too_often(requests: [Request], counts: [Count], round_length: Duration) -> List<Text> {
  proved require counts.size == requests.size

  claim every plan: Plan {
    if has_counts(plan, requests, counts, round_length) { are_overridden(result, requests, plan) }
  }

  var ids = List<Text>()
  for i, request in requests {
    invariant every plan: Plan {
      if has_counts(plan, requests, counts, round_length) {
        are_overridden(ids, requests[..i], plan)
      }
    }

    if request.min_gap is some(gap) and i128(counts[i]) * gap.micros() > round_length.micros() {
      ids.push(request.id)
    }
  }

  ids
}

fn mean_freshness(demands: [Demand], counts: [Count]) -> F64? {
  proved require counts.size == demands.size

  var weights = 0.0
  for demand in demands { weights += demand.weight }
  if weights > 0.0 { weighted_freshness(demands, counts) / weights } else { none }
}
