// Times a round of 128 hours, for a million sources and 100,000 checks an hour.
import freshness { Planner }
import random

fn main() {
  for spread in [0.0, 1.0] {
    var planner = Planner.new(), rng = random.new(1)
    for n in 0..1_000_000 { planner.add("feed-{n}", (spread * rng.normal()).exp()) }

    began = Clock.monotonic()
    plan = planner.plan(100_000, 1h, Moment.epoch(), round: 128)
    planned = Clock.monotonic()
    checks = plan.checks()
    listed = Clock.monotonic()

    var hours = [0; 128]
    for check in checks { hours[check.offset / 1h] += 1 }

    weights = if spread == 0.0 { "Equal" } else { "Varied" }
    per_hour = "{hours.min() else 0} to {hours.max() else 0} an hour"
    times = "plan {planned - began}, list {listed - planned}"
    Console.print("{weights} weights, {checks.size} checks, {per_hour}: {times}")
  }
}
