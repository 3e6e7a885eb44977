// Worked cases of minimum gaps, through the package's public names alone.
import freshness { Planner, Problem, Shortfall }
import ./helpers/planning { alike, counts, has_freshness, start }

fn only(min_gap: Duration?, max_gap: Duration? = none) -> Planner {
  var planner = Planner.new()
  planner.add("a", max_gap: max_gap, min_gap: min_gap)
  planner
}

test "the checks that a minimum gap saves go to the other sources" {
  var planner = Planner.new()
  planner.add("a", 100.0)
  planner.add("b")
  expect counts(planner.plan(12, 1h, start)) == [11, 1]

  planner.set_min_gap("a", 15m)
  plan = planner.plan(12, 1h, start)
  expect counts(plan) == [4, 8] and has_freshness(plan, 0.9948)

  planner.set_min_gap("a", 1m)
  expect counts(planner.plan(12, 1h, start)) == [11, 1]
}

test "checks that no source can use are left unspent" {
  var planner = Planner.new()
  planner.add("a", 100.0, min_gap: 15m)
  planner.add("b", min_gap: 30m)
  plan = planner.plan(12, 1h, start)
  expect counts(plan) == [4, 2] and plan.checks().size == 6
}

test "checks may be exactly the minimum gap apart, and no closer" {
  (min_gap, checks) = each((20m, 3), (20m + 1us, 2), (1h, 1), (1h + 1us, 0))
  expect counts(only(min_gap).plan(10, 1h, start)) == [checks]
}

test "in a round, a minimum gap allows whole checks or turns" {
  (min_gap, checks) = each((25m, 16), (90m, 4), (2h, 4), (3h, 2), (8h, 1))
  plan = only(min_gap).plan(10, 1h, start, round: 8)
  listed = plan.checks()
  expect counts(plan) == [checks] and listed.size == checks
  for i in 1..checks {
    expect listed[i].offset - listed[i - 1].offset == 8h / checks
  }
}

test "alike sources take turns up to their minimum gaps, and the rest is unspent" {
  planner = alike(3, min_gap: 2h)
  tight = planner.plan(1, 1h, start, round: 8)
  expect counts(tight) == [4, 2, 2] and tight.overridden_min_gaps.is_empty()

  roomy = planner.plan(5, 1h, start, round: 8)
  expect counts(roomy) == [4, 4, 4] and roomy.overridden_min_gaps.is_empty()
  expect roomy.checks().size == 12
}

test "a minimum gap that's longer than the round leaves a source unchecked" {
  round = each(1, 8)
  plan = only(1h * round + 1us).plan(10, 1h, start, round)
  expect counts(plan) == [0] and plan.checks().is_empty()
  expect plan.shares["a"].freshness == 0.0 and plan.freshness == 0.0
}

test "saved checks speed up other sources' turns, until the minimum gap is withdrawn" {
  var planner = Planner.new()
  planner.add("a", 100.0, min_gap: 1h)
  for n, weight in [10.0, 1.0, 1.0] { planner.add("{n}", weight) }
  plan = planner.plan(3, 1h, start, round: 4)
  expect counts(plan) == [4, 4, 2, 2] and has_freshness(plan, 0.9791)

  planner.set_min_gap("a", none)
  expect counts(planner.plan(3, 1h, start, round: 4)) == [8, 2, 1, 1]
}

test "a minimum gap keeps what was observed, and outlasts other calls" {
  var planner = only(none)
  for hour in 0..=24 { planner.observe("a", start + hour * 1h, hour % 2 == 0) }
  now = start + 24h
  estimate = planner.changes_per("a", 24h, now)
  planner.set_min_gap("a", 20m)
  expect planner.changes_per("a", 24h, now) == estimate
  expect counts(planner.plan(10, 1h, now)) == [3]

  var withdrawn = copy planner
  withdrawn.set_min_gap("a", none)
  expect withdrawn.changes_per("a", 24h, now) == estimate

  planner.observe("a", now + 1h, false)
  expect counts(planner.plan(10, 1h, now + 1h)) == [3]
  planner.set_weight("a", 50.0)
  expect counts(planner.plan(10, 1h, now + 1h)) == [3]
  planner.set_max_gap("a", 1h)
  expect counts(planner.plan(10, 1h, now + 1h)) == [3]
}

test "a bad minimum gap is refused, and changes nothing" {
  var planner = only(20m)
  expect planner.add("b", min_gap: 0s) fails Problem.bad_min_gap("b")
  expect not planner.has("b")
  expect planner.set_min_gap("a", -1s) fails Problem.bad_min_gap("a")
  expect counts(planner.plan(10, 1h, start)) == [3]
  expect planner.set_min_gap("c", 20m) fails Problem.unknown_source("c")
}

test "no weight, estimate or budget brings checks closer than the minimum gap" {
  var planner = Planner.new(starting_interval: each(1us, 24h))
  planner.add("a", each(1.0, F64.max_value()), min_gap: 7m)
  planner.add("b")
  round = each(1, 65_536)
  expect planner.plan(Int.max_value(), 1h, start, round).shares["a"].checks() == 8 * round
}

test "a minimum gap may be as short as a microsecond, or as long as the longest round" {
  longest = (1 << 60) * 1us
  round = each(1, 65_536)
  expect counts(only(1us).plan(Int.max_value(), longest / round, start, round)) == [1 << 60]
  expect counts(only(longest).plan(Int.max_value(), longest / round, start, round)) == [1]
}

test "a source with both gaps gets a pace between them" {
  planner = only(15m, max_gap: 30m)
  expect counts(planner.plan(2, 1h, start)) == [2]
  expect counts(planner.plan(10, 1h, start)) == [4]
}

test "if no pace keeps both gaps, the promise gets just what it costs" {
  // The minimum is the longer, no pace falls between the two, the round is too short for the
  // minimum, and turns have to be within half the promise.
  (min_gap, max_gap, round, checks) =
    each((1h, 20m, 1, 3), (25m, 28m, 8, 24), (2h, 24h, 1, 1), (3h, 5h, 8, 4))

  planner = only(min_gap, max_gap)
  needed = checks.ceil_div(round)
  expect counts(planner.plan(each(needed, 1000), 1h, start, round)) == [checks]
  expect planner.plan(needed - 1, 1h, start, round) fails Shortfall { needed, missing: 1 }
}

test "a longer round keeps both gaps where a round of 1 can't" {
  planner = only(2h, max_gap: 24h)
  expect counts(planner.plan(10, 1h, start)) == [1]
  expect counts(planner.plan(10, 1h, start, round: 8)) == [4]
}

test "a plan names a source whose minimum gap it overrides, until the round is long enough" {
  planner = only(24h, max_gap: 168h)
  short = planner.plan(20, 1m, start, each(1, 16, 1024))
  expect counts(short) == [1] and short.overridden_min_gaps == ["a"]

  long = planner.plan(20, 1m, start, round: 2048)
  expect counts(long) == [1] and long.overridden_min_gaps.is_empty()
}

test "a plan names each overridden source in order, and no other" {
  var planner = only(2h, max_gap: 3h)
  planner.add("b", max_gap: 28m, min_gap: 25m)
  planner.add("c", max_gap: 4h, min_gap: 2h)
  planner.add("d", min_gap: 9h)
  planner.add("e", 0.0, max_gap: 1h)
  plan = planner.plan(10, 1h, start, round: 8)
  expect counts(plan) == [8, 24, 4, 0, 8] and plan.overridden_min_gaps == ["a", "b"]

  planner.set_max_gap("a", none)
  expect planner.plan(10, 1h, start, round: 8).overridden_min_gaps == ["b"]
}

test "after a removal, overridden sources are still in the order of the shares" {
  var planner = Planner.new()
  for id in ["a", "b", "c", "d"] { planner.add(id, max_gap: 20m, min_gap: 1h) }
  planner.remove("b")
  plan = planner.plan(9, 1h, start)
  expect counts(plan) == [3, 3, 3]
  expect plan.shares.keys() == ["a", "d", "c"] and plan.overridden_min_gaps == ["a", "d", "c"]
}

test "a promise overrides the minimum gap of a source with no weight" {
  var planner = Planner.new()
  planner.add("a", 0.0, max_gap: 20m, min_gap: 1h)
  planner.add("b", 0.0, min_gap: 1h)
  plan = planner.plan(10, 1h, start)
  expect counts(plan) == [3, 0] and plan.overridden_min_gaps == ["a"] and plan.freshness is none
}

test "a minimum gap is overridden if even one gap is a microsecond short" {
  // Seven checks in an hour are this far apart, or a microsecond more.
  gap = 1h / 7
  expect only(gap, max_gap: gap + 1us).plan(10, 1h, start).overridden_min_gaps.is_empty()
  expect only(gap + 1us, max_gap: gap + 1us).plan(10, 1h, start).overridden_min_gaps == ["a"]
}

test "the longest minimum gap can be overridden in the longest round" {
  longest = (1 << 60) * 1us
  plan = only(longest, max_gap: each(1us, longest / 2)).plan(Int.max_value(), longest, start)
  expect plan.overridden_min_gaps == ["a"]
}
