// How sources that are alike are treated, through the package's public names alone.
import freshness { Plan, Planner }

const day = 24h
const start = Moment.from_seconds(1_800_000_000)

fn alike(size: Int, starting_interval: Duration) -> Planner {
  var planner = Planner.new(starting_interval)
  for n in 0..size { planner.add("{n}") }
  planner
}

fn counts(plan: Plan) -> List<Int> { plan.shares.map((_, share) => share.checks()) }

test "fast sources all get checks if there are enough to go around" {
  plan = alike(100, 10m).plan(200, day, start)
  expect counts(plan) == List.filled(100, 2)
  expect plan.freshness is some(mean) and mean.is_near(0.0139, 5e-5)
}

test "a check that's left over goes to the earliest source" {
  expect counts(alike(4, 1m).plan(9, day, start)) == [3, 2, 2, 2]
}

test "fast sources all take turns, though whole checks for a few would be as fresh" {
  plan = alike(100, 1m).plan(10, 1h, start, round: 32)
  expect counts(plan) == List.filled(60, 4) + List.filled(40, 2)
}

test "so do daily sources in a very long round" {
  plan = alike(2000, day).plan(1, 1h, start, round: 4096)
  expect counts(plan) == List.filled(48, 4) + List.filled(1952, 2)
}
