fn demand(weight: F64, changes: F64, least: Count = 0) -> Demand {
  Demand { weight, changes, least, most: 1 << 60, round: 1 }
}

test "of two sources that change alike, the more important is checked more" {
  expect allocate([demand(1.0, 1.0), demand(4.0, 1.0)], 30) == [10, 20]
}

test "a source that changes too fast is abandoned, unless it has a promise" {
  expect allocate([demand(1.0, 1000.0), demand(1.0, 1.0)], 5) == [0, 5]
  expect allocate([demand(1.0, 1000.0, least: 2), demand(1.0, 1.0)], 5) == [2, 3]
}

test "ties go to the earlier source" {
  expect allocate(List.filled(3, demand(1.0, 2.0)), 7) == [3, 2, 2]
}

test "a budget is spent even if all its checks gain the same" {
  expect allocate(List.filled(2, demand(1.0, 1e9)), 1000).sum() == 1000
}

test "checks that gain nothing are left unspent" {
  expect allocate([demand(0.0, 1.0), demand(0.0, 1.0, least: 2)], 10) == [0, 2]
  expect allocate([], 10) == []
}

test "a huge budget is divided quickly and accurately" {
  counts = allocate([demand(1.0, 1.0), demand(1.0, 9.0)], 4_000_000_000_000)
  expect counts.sum() == 4_000_000_000_000
  expect (counts[0] - 1_000_000_000_000).abs() <= 2
  expect allocate(List.filled(9, demand(1.0, 1.0)), Int.max_value()).sum() == Int.max_value()
}

type Small = Int where 0 <= it <= 40
type Promised = Int where 0 <= it <= 3
data Drawn { weight: Small, pace: Small, least: Promised, room: Small }

// Straight from the definition, with none of the package's care over rounding.
fn plain_value(demand: Demand, checks: Int) -> F64 {
  if checks == 0 { return 0.0 }
  x = demand.changes / F64(checks)
  demand.weight * (1.0 - (-x).exp()) / x
}

// Tries every count for every source, so it doesn't rely on gains that diminish.
fn best_value(demands: [Demand], budget: Int) -> F64 {
  var best = List.filled(budget + 1, 0.0)
  for demand in demands {
    var next = List.filled(budget + 1, -F64.infinity())
    for spent in 0..=budget {
      for checks in demand.least..=min(demand.most, spent) {
        next[spent] = max(next[spent], best[spent - checks] + plain_value(demand, checks))
      }
    }

    best = next
  }

  best[budget]
}

test "no other allocation is fresher" (drawn: List<Drawn>, spare: Small) {
  demands = drawn.first_items(12).map(one => Demand {
    weight: F64(one.weight),
    changes: 1.4.powi(one.pace - 15),
    least: one.least,
    most: one.least + one.room,
    round: 1,
  })

  budget = demands.sum(demand => demand.least) + spare
  counts = allocate(demands, budget)
  expect counts.size == demands.size and counts.sum() <= budget

  var value = 0.0
  for i, demand in demands {
    expect demand.least <= counts[i] <= demand.most
    value += plain_value(demand, counts[i])
  }

  expect value.is_near(best_value(demands, budget), 1e-9)
}

test "the checks up to a pace are worth that pace's freshness together" {
  round = Round(each(1, 2, 16))
  source = Demand { ..demand(0.5, each(1e-4, 1.0, 30.0)), round }
  var gained = 0.0
  for checks in 1..=100 {
    gained += F64.from_ordered_bits(source.worth(checks))
    if paces.fastest_within(checks, round) == checks {
      expect gained.is_near(0.5 * poisson.freshness(source.changes, checks), 1e-13)
    }
  }
}

test "in a round, only the last source to be served stops between two paces" {
  expect allocate(List.filled(4, Demand { ..demand(1.0, 1.0), round: 8 }), 23) == [8, 7, 4, 4]
}

test "a round's budget may be too large for an Int" {
  budget = i128(Int.max_value()) * 2
  expect total(allocate(List.filled(20, Demand { ..demand(1.0, 1.0), round: 2 }), budget)) == budget
}
