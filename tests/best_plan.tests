// Judges whole plans by the spec's own measure, through the package's public names alone.
import freshness { Planner }
import random

const day = 24h
const start = Moment.from_seconds(1_800_000_000)

type Small = Int where 0 <= it <= 12
type Hours = Int where 6 <= it <= 30
data Drawn { weight: Small, max_gap: Hours?, minutes_apart: u8, changes: List<Bool> }

// A source as the exhaustive search sees it.
data Known { weight: F64, max_gap: Duration?, changes_per_day: F64 }

fn Known.value(self, checks: Int) -> F64 {
  if checks == 0 { return 0.0 }
  x = @changes_per_day / F64(checks)
  @weight * (1.0 - (-x).exp()) / x
}

// Tries every way of giving out up to `budget` checks a day that keeps the promises.
fn best_value(sources: [Known], budget: Int) -> F64 {
  first = sources.first() else return 0.0
  var best = -F64.infinity()
  for checks in 0..=budget {
    if first.max_gap is some(gap) and gap * checks < day { continue }
    best = max(best, first.value(checks) + best_value(sources[1..], budget - checks))
  }

  best
}

test "no plan that keeps the promises is fresher" (drawn: [Drawn; 3], spare: Small) {
  var planner = Planner.new()
  for n, one in drawn {
    planner.add("{n}", F64(one.weight), one.max_gap.map(hours => hours * 1h))
    gap = (Int(one.minutes_apart) + 1) * 7m
    for i, has_changed in one.changes {
      planner.observe("{n}", start - gap * (one.changes.size - i), has_changed)
    }
  }

  budget = drawn.sum(one => one.max_gap.map(hours => 24.ceil_div(hours)) else 0) + spare
  plan = planner.plan(budget, day, start)

  var sources = List<Known>(), value = 0.0
  for n, one in drawn {
    source = Known {
      weight: F64(one.weight),
      max_gap: one.max_gap.map(hours => hours * 1h),
      changes_per_day: planner.changes_per("{n}", day, start),
    }

    value += source.value(plan.checks().count(check => check.id == "{n}"))
    sources.push(source)
  }

  expect value.is_near(best_value(sources, budget), 1e-9)
  if plan.freshness is some(mean) {
    expect (mean * F64(drawn.sum(one => one.weight))).is_near(value, 1e-9)
  }
}

test "a plan's freshness is a share of time at the ends of every range" {
  longest = (1 << 60) * 1us
  earliest = Moment.epoch() - longest
  var planner = Planner.new(each(1us, longest), each(1us, longest))
  planner.add("far", each(5e-324, F64.max_value()))
  planner.add("near", max_gap: longest)
  planner.observe("far", earliest, false)
  planner.observe("far", earliest + each(1us, longest), each(false, true))

  plan = planner.plan(each(1, Int.max_value()), each(1us, longest), each(earliest, start))
  expect plan.freshness is some(mean) and 0.0 <= mean <= 1.0
  expect plan.shares.all((_, share) => 0.0 <= share.freshness <= 1.0)
}

// A source that changes at random moments. It counts the hours for which its copy was current.
type Simulated { per_hour: F64, last_check: Moment, fresh_hours: F64 }

fn Simulated.check(edit self, at: Moment, edit rng: random.Rng) -> Bool {
  hours = (at - @last_check).float_seconds() / 3600.0
  first_change = -(1.0 - rng.float()).ln() / @per_hour
  @fresh_hours += min(first_change, hours)
  @last_check = at
  first_change < hours
}

test "after learning, the expected freshness is what a user really gets" {
  var planner = Planner.new(), rng = random.new(3), world = Map<Text, Simulated>()
  for n in 0..20 {
    planner.add("{n}")
    world["{n}"] = Simulated { per_hour: 0.01 * 1.25.powi(n), last_check: start, fresh_hours: 0.0 }
  }

  days = 200
  for n in 0..days {
    today = start + day * n
    for check in planner.plan(150, day, today).checks() {
      at = today + check.offset
      planner.observe(check.id, at, world[check.id].check(at, edit rng))
    }
  }

  var fresh_hours = 0.0
  for _, source in world { fresh_hours += source.fresh_hours }
  expected = planner.plan(150, day, start + day * days).freshness else panic("there are weights")
  expect (fresh_hours / F64(20 * 24 * days)).is_near(expected, 0.02)
}
