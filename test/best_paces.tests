// Judges the freshness of plans with rounds, through the package's public names alone.
import freshness { Planner, Shortfall }
import random
import ./helpers/models { Feed, Known, next_pace }
import ./helpers/planning { start }

// The slowest pace that an hourly plan may give a source with this promise.
fn slowest_pace(max_gap: Duration?, round: Int) -> Int {
  gap = max_gap else return 0
  var checks = 1
  while (if checks < round { gap / 2 } else { gap }) * checks < 1h * round {
    checks = next_pace(checks, round)
  }

  checks
}

// Moves up from the promise's pace, for as long as the checks would be far enough apart.
fn fastest_pace(min_gap: Duration, least: Int, round: Int) -> Int {
  var checks = least
  while 1h * round / next_pace(checks, round) >= min_gap { checks = next_pace(checks, round) }
  checks
}

// Tries every pace for every source. It's minus infinity if the promises don't fit.
fn best_value(sources: [Known], budget: Int, round: Int) -> F64 {
  if budget < 0 { return -F64.infinity() }
  var best = List.filled(budget * round + 1, 0.0)
  for source in sources {
    var next = List.filled(best.size, -F64.infinity()), checks = source.least
    while checks < best.size and source.may_have(checks) {
      value = source.value(checks)
      for spent in checks..best.size {
        next[spent] = max(next[spent], best[spent - checks] + value)
      }

      checks = next_pace(checks, round)
    }

    best = next
  }

  best[budget * round]
}

type Small = Int where 0 <= it <= 6
type Doublings = Int where 0 <= it <= 5
type Hours = Int where 1 <= it <= 70

// A source that was checked 24 times, `3.pow(spacing)` minutes apart. Its minimum gap is squared,
// and so runs from 30 seconds to beyond the longest round.
data Drawn { weight: Small, max_gap: Hours?, min_gap: Hours?, spacing: Small, changes: u8 }

fn expect_good_paces(drawn: [Drawn], spare: Int, round: Int, starting_interval: Duration = 24h) {
  var planner = Planner.new(starting_interval), sources = List<Known>()
  for n, one in drawn {
    weight = F64(one.weight.pow(3))
    max_gap = one.max_gap.map(hours => hours * 45m)
    min_gap = one.min_gap.map(root => root * root * 30s)
    planner.add("{n}", weight, max_gap, min_gap)
    for i in 0..24 {
      at = start - 1m * 3.pow(one.spacing) * (24 - i)
      planner.observe("{n}", at, i < one.changes % 32)
    }

    changes = planner.changes_per("{n}", 1h * round, start)
    least = slowest_pace(max_gap, round)
    most = min_gap.map(gap => fastest_pace(gap, least, round))
    sources.push(Known { weight, changes, least, most })
  }

  budget = sources.sum(source => source.least).ceil_div(round) + spare
  plan = planner.plan(budget, 1h, start, round)
  left = budget * round - plan.checks().size
  expect left >= 0

  var value = 0.0, weights = 0.0
  for n, source in sources {
    share = plan.shares["{n}"]
    checks = share.checks()
    expect (share.freshness * source.weight).is_near(source.value(checks), 1e-9)
    if source.weight == 0.0 {
      expect checks == source.least
    } else {
      faster = next_pace(checks, round)
      expect source.may_have(checks) and (faster - checks > left or not source.may_have(faster))
    }

    value += source.value(checks)
    weights += source.weight
  }

  expect best_value(sources, budget - 1, round) - 1e-9 <= value
  expect value <= best_value(sources, budget, round) + 1e-9

  mean = plan.freshness else {
    expect weights == 0.0
    return
  }

  expect (mean * weights).is_near(value, 1e-9)
  hourly = planner.plan(budget, 1h, start) catch Shortfall(_) { return }

  // A promise can make the hourly plan check a source more often than this round may.
  var forbidden = 0.0
  for n, source in sources {
    checks = hourly.shares["{n}"].checks() * round
    if source.most is some(most) and checks > most {
      expect source.least > 0 and checks == round
      forbidden += (source.value(checks) - source.value(most)) / weights
    }
  }

  expect hourly.freshness is some(without_turns) and mean >= without_turns - forbidden - 1e-12
}

test "paces beat a smaller budget's best and a round of 1, and leave no room" (
  drawn: List<Drawn>,
  spare: Small,
  doublings: Doublings,
) {
  few = drawn.first_items(10)
  expect_good_paces(few, spare, 1 << doublings)
  expect_good_paces(few.map(one => Drawn { ..one, min_gap: none }), spare, 1 << doublings)
}

// A round of 1 is seldom the better plan, so this tries many more cases than are generated.
test "on a tight budget, paces beat a smaller budget's best and a round of 1, and leave no room" {
  has_min_gaps = each(false, true)
  var rng = random.new(7)
  for _ in 0..1500 {
    drawn = List.filled_by(2 + rng.below(4), _ => Drawn {
      weight: rng.below(7),
      max_gap: if rng.chance(0.2) { Hours(1 + rng.below(70)) } else { none },
      min_gap: if has_min_gaps and rng.chance(0.5) { Hours(1 + rng.below(40)) } else { none },
      spacing: rng.below(7),
      changes: u8(rng.below(32)),
    })

    expect_good_paces(drawn, rng.below(4), 2 << rng.below(4))
  }
}

// Even paces can cost a little freshness in a round above 1, but they have to stay within these
// bounds. Half of these sources change at every check, which is often so fast that their gains tie.
test "alike sources' paces beat a smaller budget's best and a round of 1, and leave no room" {
  var rng = random.new(11)
  for _ in 0..1500 {
    kinds = List.filled_by(1 + rng.below(4), _ => {
      is_fast = rng.chance(0.5)
      Drawn {
        weight: rng.below(7),
        max_gap: if rng.chance(0.2) { Hours(1 + rng.below(70)) } else { none },
        min_gap: if rng.chance(0.4) { Hours(1 + rng.below(20)) } else { none },
        spacing: if is_fast { 0 } else { rng.below(7) },
        changes: if is_fast { 31 } else { u8(rng.below(32)) },
      }
    })

    // These tie with the first kind, without being like it.
    all_kinds = kinds + kinds.first_items(1).map(one => Drawn { ..one, min_gap: 1 })
    drawn = List.filled_by(2 + rng.below(9), _ => all_kinds[rng.below(all_kinds.size)])
    expect_good_paces(drawn, rng.below(7), 1 << rng.below(5), 1m * (1 << rng.below(10)))
  }
}

// Follows a new plan in each round for 64 days, and returns how fresh 300 feeds really were.
fn real_freshness(budget: Int, period: Duration, round: Int) -> F64 {
  var planner = Planner.new(), rng = random.new(3), feeds = Map<Text, Feed>(), now = start
  for n in 0..300 {
    planner.add("{n}")
    feeds["{n}"] = Feed { per_hour: rng.normal().exp() / 36.0 }
  }

  while now < start + 64 * 24h {
    plan = planner.plan(budget, period, now, round)
    for check in plan.checks() {
      at = now + check.offset
      planner.observe(check.id, at, feeds[check.id].check(at, edit rng))
    }

    now += plan.round_length
  }

  var fresh_hours = 0.0
  for _, feed in feeds { fresh_hours += feed.fresh_hours }
  fresh_hours / F64(300 * 64 * 24)
}

test "hourly plans with a round are nearly as fresh as daily ones" {
  daily = real_freshness(50 * 24, 24h, 1)
  expect daily > 0.89 and real_freshness(50, 1h, each(16, 32)) > daily - 0.01
}
