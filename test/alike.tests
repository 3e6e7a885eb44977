// How sources that are alike are treated, through the package's public names alone.
import freshness { Planner, Shortfall }
import random
import ./helpers/models { next_pace }
import ./helpers/planning { alike, counts, day, has_freshness, start }

test "fast sources all get checks if there are enough to go around" {
  plan = alike(100, starting_interval: 10m).plan(200, day, start)
  expect counts(plan) == List.filled(100, 2)
  expect has_freshness(plan, 0.0139)
}

test "a check that's left over goes to the earliest source" {
  expect counts(alike(4, starting_interval: 1m).plan(9, day, start)) == [3, 2, 2, 2]
}

test "fast sources all take turns, though whole checks for a few would be as fresh" {
  plan = alike(100, starting_interval: 1m).plan(10, 1h, start, round: 32)
  expect counts(plan) == List.filled(60, 4) + List.filled(40, 2)
}

test "daily sources all take turns in a very long round" {
  plan = alike(2000).plan(1, 1h, start, round: 4096)
  expect counts(plan) == List.filled(48, 4) + List.filled(1952, 2)
}

test "alike sources share their checks, whatever others come between them" {
  var planner = alike(6, starting_interval: 1m)
  for id in ["1", "4"] { planner.set_weight(id, 0.5) }
  expect counts(planner.plan(9, day, start)) == [3, 0, 2, 2, 0, 2]
}

test "a first observation leaves a source like the others" {
  var planner = Planner.new(starting_interval: 1m)
  for id in ["a", "b", "c"] { planner.add(id) }
  planner.observe("b", start, true)
  expect counts(planner.plan(7, day, start)) == [3, 2, 2]
}

test "a tie between sources that aren't alike goes wholly to the earlier" {
  var planner = alike(2, starting_interval: 1m)
  planner.set_min_gap(each("0", "1"), 1s)
  expect counts(planner.plan(9, day, start)) == [9, 0]
}

test "alike sources stay even, though uneven paces could use a check that's left" {
  var planner = alike(2, starting_interval: 1m)
  for gap in [16h, 8h] { planner.add("every {gap}", 0.0, max_gap: gap) }
  expect counts(planner.plan(1, 1h, start, round: 8)) == [2, 2, 1, 2]
}

// What the sources of one kind are all given. Each is seen to change this many times in a row.
data Kind { weight: F64, max_gap: Duration?, min_gap: Duration?, changes: Int }

// The lightest weights leave a gain only a few bits, or none.
const weights = [1.0, 1.0, 1.0, 0.3, 40.0, 0.0, 1e-315, 1e-322]

fn draw_kind(edit rng: random.Rng) -> Kind {
  Kind {
    weight: weights[rng.below(weights.size)],
    max_gap: if rng.chance(0.3) { 20m * (1 << rng.below(10)) } else { none },
    min_gap: if rng.chance(0.3) { 1m * (1 << rng.below(10)) } else { none },
    changes: if rng.chance(0.3) { rng.below(5) } else { 0 },
  }
}

// Gains tie, or come out of order by rounding, if a source changes 30 times or more between checks,
// or if it has billions of checks.
test "alike sources get the same pace or neighboring ones, with the earlier ones faster" {
  var rng = random.new(each(0..4))
  for _ in 0..1000 {
    kinds = List.filled_by(1 + rng.below(4), _ => draw_kind(edit rng))
    chosen = List.filled_by(2 + rng.below(20), _ => rng.below(kinds.size))
    var planner = Planner.new(10ms * (16 + rng.below(16)) * (1 << rng.below(20)))
    for n, which in chosen {
      kind = kinds[which]
      planner.add("{n}", kind.weight, kind.max_gap, kind.min_gap)
      for ago in reverse 0..=kind.changes { planner.observe("{n}", start - 1m * ago, true) }
    }

    round = 1 << rng.below(if rng.chance(0.8) { 6 } else { 17 })
    spare = rng.below(1 << rng.below(if rng.chance(0.8) { 8 } else { 36 }))
    checks = counts(planner.plan(checks_needed(planner, round) + spare, 1h, start, round))
    for j in 0..chosen.size {
      for i in 0..j {
        if chosen[i] == chosen[j] {
          expect checks[i] == checks[j] or checks[i] == next_pace(checks[j], round)
        }
      }
    }
  }
}

fn checks_needed(planner: Planner, round: Int) -> Int {
  _ = planner.plan(0, 1h, start, round) catch Shortfall(shortfall) { return Int(shortfall.needed) }
  0
}
