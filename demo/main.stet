// A farm gateway can make 24 radio calls a day. It learns how often each sensor's reading changes,
// and makes a new plan every day. The sensors and the clock are simulated.
import freshness { Plan, Planner, Shortfall }
import random

const day = 24h
const calls_per_day = 24

// The planner is never told `changes_per_day`.
data Sensor { weight: F64, max_gap: Duration? = none, changes_per_day: F64 }

const sensors = Map<Text, Sensor>.of_pairs([
  ("frost", Sensor { weight: 5.0, changes_per_day: 6.0 }),
  ("soil", Sensor { weight: 2.0, changes_per_day: 2.0 }),
  ("tank", Sensor { weight: 1.0, changes_per_day: 4.0 }),
  ("gate", Sensor { weight: 1.0, changes_per_day: 0.2 }),
  ("wind", Sensor { weight: 0.2, changes_per_day: 500.0 }),
  ("pump", Sensor { weight: 0.2, max_gap: 6h, changes_per_day: 500.0 }),
])

fn main() {
  var planner = Planner.new()
  for id, sensor in sensors { planner.add(id, sensor.weight, sensor.max_gap) }

  var farm = Farm { rng: random.new(1), last_calls: Map() }
  var start = Moment.epoch()
  for day_number in 1..=21 {
    plan = planner.plan(calls_per_day, day, start)
    if day_number is 1 | 21 { print_plan("Day {day_number}", plan, planner, start) }

    for check in plan.checks() {
      at = start + check.offset
      planner.observe(check.id, at, farm.call(check.id, at))
    }

    // The next plan takes over where this round ends, which keeps the pump's promise.
    start += plan.round_length
  }

  planner.set_max_gap("frost", 20m)
  _ = planner.plan(calls_per_day, day, start) catch Shortfall(shortfall) {
    Console.print("Frost can't be promised every 20 minutes: {shortfall}.")
  }
}

fn print_plan(title: Str, plan: Plan, planner: Planner, now: Moment) {
  Console.print("{title.pad_end(8)}changes a day   estimate   calls   expected freshness")
  for id, share in plan.shares {
    actual = sensors[id].changes_per_day.to_fixed(1).pad_start(13)
    estimate = planner.changes_per(id, day, now).to_fixed(1).pad_start(11)
    calls = "{share.checks()}".pad_start(8)
    fresh = (share.freshness * 100.0).to_fixed(0).pad_start(20)
    Console.print("{id.pad_end(8)}{actual}{estimate}{calls}{fresh}%")
  }

  Console.print("")
}

type Farm { rng: random.Rng, last_calls: Map<Text, Moment> }

// Stands in for a radio call, and says whether the reading has changed since the last one.
fn Farm.call(edit self, id: Str, at: Moment) -> Bool {
  days = (at - (@last_calls.get(id) else at)).float_seconds() / day.float_seconds()
  @last_calls[id] = at
  @rng.chance(1.0 - (-sensors[id].changes_per_day * days).exp())
}
