// This is README.md's first example, which a test keeps the same from `main` on.
import freshness { Planner }

fn main() {
  var planner = Planner.new()
  planner.add("news", weight: 5.0)  // Its freshness matters five times as much as the others'.
  planner.add("blog")
  planner.add("alerts", max_gap: 8h)  // It's promised a check at least every 8 hours.

  plan = planner.plan(budget: 8, period: 24h, now: Clock.now())
  for id, share in plan.shares {
    percent = (share.freshness * 100.0).to_fixed(0)
    Console.print("{id}: {share.checks()} a day, and current {percent}% of the time")
  }

  for check in plan.checks() {
    Console.print("after {check.offset / 1m} minutes, check {check.id}")
  }
}
