// Times a round of 128 hours, for a million sources with minimum gaps of up to 150 hours.
import freshness { Planner }
import random

fn main() {
  var planner = Planner.new(), rng = random.new(1)
  min_gaps = List.filled_by(1_000_000, _ => 10m * (1 + rng.below(30)).pow(2))
  for n, min_gap in min_gaps { planner.add("{n}", rng.normal().exp(), min_gap: min_gap) }

  began = Clock.monotonic()
  plan = planner.plan(50_000, 1h, Moment.epoch(), round: 128)
  planned = Clock.monotonic()
  checks = plan.checks()

  // The second time through the list is the plan repeating.
  var latest = List<Duration?>.filled(min_gaps.size, none), too_soon = 0
  for start in [0s, plan.round_length] {
    for check in checks {
      n = check.id.to_int() else panic("the ids are numbers")
      at = start + check.offset
      if latest[n] is some(last) and at - last < min_gaps[n] { too_soon += 1 }
      latest[n] = at
    }
  }

  Console.print("{checks.size} checks, {too_soon} too soon: plan {planned - began}")
}
