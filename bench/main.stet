// Times three days of planning and observing, for a million sources and ten million checks a day.
import freshness { Planner }
import random

const source_count = 1_000_000
const budget = 10_000_000

fn main() {
  var planner = Planner.new(), rng = random.new(1), start = Moment.epoch()
  for n in 0..source_count {
    planner.add("feed-{n}", rng.normal().exp(), if n % 10 == 0 { 6h } else { none })
  }

  for day in 1..=3 {
    began = Clock.monotonic()
    plan = planner.plan(budget, 24h, start)
    planned = Clock.monotonic()
    checks = plan.checks()
    listed = Clock.monotonic()
    for check in checks {
      planner.observe(check.id, start + check.offset, rng.chance(0.3))
    }

    observed = Clock.monotonic()

    times = "plan {planned - began}, list {listed - planned}, observe {observed - listed}"
    Console.print("Day {day}, {checks.size} checks: {times}")
    start += plan.period
  }
}
