// Judges whole plans by the spec's own measure, through the package's public names alone.
import freshness { Planner }
import random
import ./helpers/models { Feed, Known, fewest_checks }
import ./helpers/planning { day, start }

type Small = Int where 0 <= it <= 12
type Hours = Int where 6 <= it <= 30
data Drawn { weight: Small, max_gap: Hours?, minutes_apart: u8, changes: List<Bool> }

// All of a test's times are scaled alike, so a period lasts from under a second to several years.
table Scale | hour: Duration {
  real      | 1h
  fast      | 6ms
  slow      | 1000h
}

type PeriodHours = Int where 1 <= it <= 48
data Timing { scale: Scale, period: PeriodHours }

// Tries every way of giving out up to `budget` checks a period that keeps the promises.
fn best_value(sources: [Known], budget: Int) -> F64 {
  first = sources.first() else return 0.0
  var best = -F64.infinity()
  for checks in first.least..=budget {
    best = max(best, first.value(checks) + best_value(sources[1..], budget - checks))
  }

  best
}

test "no plan that keeps the promises is fresher" (
  drawn: [Drawn; 3],
  spare: Small,
  timing: Timing,
) {
  hour = timing.scale.hour
  period = hour * timing.period
  var planner = Planner.new(starting_interval: hour * 24, half_life: hour * 14 * 24)
  for n, one in drawn {
    planner.add("{n}", F64(one.weight), one.max_gap.map(hours => hour * hours))
    gap = hour / 60 * 7 * (Int(one.minutes_apart) + 1)
    for i, has_changed in one.changes {
      planner.observe("{n}", start - gap * (one.changes.size - i), has_changed)
    }
  }

  budget = drawn.sum(one => one.max_gap.map(hours => timing.period.ceil_div(hours)) else 0) + spare
  plan = planner.plan(budget, period, start)

  var sources = List<Known>(), value = 0.0
  for n, one in drawn {
    source = Known {
      weight: F64(one.weight),
      changes: planner.changes_per("{n}", period, start),
      least: one.max_gap.map(hours => fewest_checks(hour * hours, period)) else 0,
    }

    own_value = source.value(plan.checks().count(check => check.id == "{n}"))
    expect (plan.shares["{n}"].freshness * source.weight).is_near(own_value, 1e-9)
    value += own_value
    sources.push(source)
  }

  expect value.is_near(best_value(sources, budget), 1e-9)
  expect (plan.freshness is none) == drawn.all(one => one.weight == 0)
  if plan.freshness is some(mean) {
    expect (mean * F64(drawn.sum(one => one.weight))).is_near(value, 1e-9)
  }
}

// Plans of this size are out of an exhaustive search's reach.
test "moving checks between two sources of a large plan makes it no fresher" {
  period = each(90s, day, 30 * day)
  budget = each(300, 20_000, 5_000_000)
  var planner = Planner.new(), rng = random.new(5), sources = List<Known>()
  for n in 0..60 {
    weight = 10.0.pow(-8.0 * rng.float())
    max_gap = if n % 6 == 0 { period / (1 + rng.below(20)) } else { none }
    planner.add("{n}", weight, max_gap)
    gap = period / 100 * (1 << rng.below(12))
    for i in 0..20 {
      planner.observe("{n}", start - gap * (20 - i), rng.chance(0.5))
    }

    changes = planner.changes_per("{n}", period, start)
    least = max_gap.map(promised => fewest_checks(promised, period)) else 0
    sources.push(Known { weight, changes, least })
  }

  plan = planner.plan(budget, period, start)
  counts = List.filled_by(sources.size, n => plan.shares["{n}"].checks())
  expect counts.sum() == budget

  var value = 0.0, weights = 0.0
  for n, source in sources {
    value += source.value(counts[n])
    weights += source.weight
  }

  expect plan.freshness is some(mean) and mean.is_near(value / weights, 1e-12)

  for from, giver in sources {
    moved = 1 + counts[from] / 100
    left = counts[from] - moved
    if not giver.may_have(left) { continue }
    lost = giver.value(counts[from]) - giver.value(left)
    for to, taker in sources {
      gained = taker.value(counts[to] + moved) - taker.value(counts[to])
      expect gained <= lost + 1e-15 * (giver.weight + taker.weight)
    }
  }
}

test "a plan's freshness is a share of time at the ends of every range" {
  longest = (1 << 60) * 1us
  earliest = Moment.epoch() - longest
  var planner = Planner.new(each(1us, longest), each(1us, longest))
  planner.add("far", each(5e-324, F64.max_value()))
  planner.add("near", max_gap: longest)
  planner.observe("far", earliest, false)
  planner.observe("far", earliest + each(1us, longest), each(false, true))

  plan = planner.plan(each(1, Int.max_value()), each(1us, longest), each(earliest, start))
  expect plan.freshness is some(mean) and 0.0 <= mean <= 1.0
  expect plan.shares.all((_, share) => 0.0 <= share.freshness <= 1.0)
}

test "after learning, the expected freshness is what a user really gets" {
  var planner = Planner.new(), rng = random.new(3), world = Map<Text, Feed>()
  for n in 0..20 {
    planner.add("{n}")
    world["{n}"] = Feed { per_hour: 0.01 * 1.25.powi(n), last_check: start }
  }

  days = 200
  for n in 0..days {
    today = start + day * n
    for check in planner.plan(150, day, today).checks() {
      at = today + check.offset
      planner.observe(check.id, at, world[check.id].check(at, edit rng))
    }
  }

  var fresh_hours = 0.0
  for _, source in world { fresh_hours += source.fresh_hours }
  expected = planner.plan(150, day, start + day * days).freshness else panic("there are weights")
  expect (fresh_hours / F64(20 * 24 * days)).is_near(expected, 0.02)
}

test "a period that's too short for the budget to go around leaves most sources stale" {
  var planner = Planner.new()
  for n in 0..100 { planner.add("{n}") }
  expect planner.plan(10, 1h, start).freshness is some(hourly) and hourly.is_near(0.1, 0.01)
  expect planner.plan(240, day, start).freshness is some(daily) and daily.is_near(0.81, 0.01)
}
