// Defines what each step of `make` hands to the next, and shows that a promise is paid for and kept
// along the way.

part of plans

spec fn have_distinct_ids(requests: [Request]) -> Bool {
  every j in 0..requests.size {
    every i in 0..j { requests[i].id != requests[j].id }
  }
}

// The demand pays for the source's promise, and exceeds its minimum gap only to do that.
spec fn is_demand_of(request: Request, demand: Demand, period: Interval, round: Round) -> Bool {
  require period.micros() * round <= 1 << 60

  demand.least == checks_promised(request.max_gap, period, round)
    and identical(demand.changes, request.rate * (period * round).float_seconds())
    and demand.most <= period.micros() * round
    and (if request.max_gap is some(gap) {
      paces.keeps(demand.least, gap.micros(), period.micros(), round)
    })
    and (if request.min_gap is some(gap) {
      demand.most * gap.micros() <= period.micros() * round or demand.most == demand.least
    })
}

spec fn ask_the_same(requests: [Request], demands: [Demand]) -> Bool {
  demands.size == requests.size and every j in 0..requests.size {
    every i in 0..j {
      if are_alike(requests[i], requests[j]) { identical(demands[i], demands[j]) }
    }
  }
}

// There's one share for each source, with its rhythm and its freshness, and no other checks.
spec fn are_shares(
  shares: Map<Text, Share>,
  requests: [Request],
  demands: [Demand],
  rhythms: [Rhythm],
) -> Bool {
  require demands.size == requests.size and rhythms.size == requests.size

  shares.size == requests.size
    and (every i, request in requests {
      shares.get(request.id) is some(share)
        and share.rhythm == rhythms[i]
        and identical(share.freshness, poisson.freshness(demands[i].changes, rhythms[i].checks))
    })
    and (every id, share in shares {
      any i, request in requests { request.id == id and share.rhythm == rhythms[i] }
    })
    and shares.values().sum(share => share.checks()) == turns.checks_in(rhythms)
    and every start: Int {
      every span: Span {
        shares.values().sum(share => share.rhythm.due_in(start, span))
          == turns.load(rhythms, start, span)
      }
    }
}

spec fn has_counts(
  plan: Plan,
  requests: [Request],
  counts: [Count],
  round_length: Duration,
) -> Bool {
  plan.round_length == round_length
    and counts.size == requests.size
    and every i, request in requests {
      plan.shares.get(request.id) is some(share) and share.checks() == counts[i]
    }
}

proof fn turns_are_far_apart(max_gap: Span, period: Span, round: Round) {
  decreases round

  claim periods_apart(max_gap, period, round) == paces.step_at(max_gap / 2 / period, round)

  if round > 1 { turns_are_far_apart(max_gap, period, round / 2) }
}

proof fn promises_are_kept(
  requests: [Request],
  demands: [Demand],
  rhythms: [Rhythm],
  period: Interval,
  round: Round,
) {
  require period.micros() * round <= 1 << 60
  require demands.size == requests.size and rhythms.size == requests.size
  require every i, request in requests {
    is_demand_of(request, demands[i], period, round)
      and rhythms[i].round_length == period.micros() * round
      and rhythms[i].checks >= demands[i].least
  }

  claim every i, request in requests {
    if request.max_gap is some(gap) { rhythms[i].is_safe_for(gap.micros(), period.micros()) }
  }
}
