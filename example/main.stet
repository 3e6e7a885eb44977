// This is README.md's loop that follows plans, which a test keeps the same from `refresh` on.
import clock
import freshness { Plan, Planner }

// Fetch the source here, and say whether it differs from your last copy.
fn refresh(id: Str) -> Bool {
  Console.print("checking {id}")
  false
}

// Makes one round's checks. Returns when the next round starts, or none if it's time to stop.
fn follow(plan: Plan, start: Moment, edit planner: Planner) -> Moment? {
  // A plan may have no checks to wait for, and the loop mustn't run ahead of the clock.
  if clock.sleep_until(start) is not :woke { return none }

  for check in plan.checks() {
    if clock.sleep_until(start + check.offset) is not :woke { return none }

    // If the clock was set back, or hasn't ticked since the last check, this one isn't recorded.
    planner.observe(check.id, Clock.now(), refresh(check.id)) catch :not_after_last_check(_, _) {}
  }

  // The next plan starts where this round ends, unless we've fallen behind.
  max(start + plan.round_length, Clock.now())
}

fn main() {
  var planner = Planner.new()
  planner.add("news", weight: 5.0)
  planner.add("blog")
  planner.add("alerts", max_gap: 10s)
  planner.add("archive", weight: 0.0, max_gap: 24h)

  var start = Clock.now()
  loop {
    // At most 20 checks a minute, in a plan that lasts 16 minutes.
    plan = planner.plan(budget: 20, period: 1m, now: start, round: 16)
    start = follow(plan, start, edit planner) else return
  }
}
