import ./test/helpers/planning { counts, day, start }

// Checks a source every hour, starting at `start`, and returns the time of the last check.
fn Planner.watch(edit self, id: Str, hours: Int, changes_every: Int) -> Moment {
  for hour in 0..=hours { @observe(id, start + hour * 1h, hour % changes_every == 0) }
  start + hours * 1h
}

test "a source's first check leaves the starting estimate as it is" {
  var planner = Planner.new(starting_interval: 6h)
  planner.add("news")
  expect planner.changes_per("news", day, start).is_near(4.0, 1e-9)
  planner.observe("news", start, each(false, true))
  expect planner.changes_per("news", day, start).is_near(4.0, 1e-9)
}

test "each source's rate is learned from its own checks" {
  var planner = Planner.new()
  planner.add("news")
  planner.add("blog")
  _ = planner.watch("news", 1000, changes_every: 2)
  now = planner.watch("blog", 1000, changes_every: 24)
  expect planner.changes_per("news", 1h, now).is_near(2.0.ln(), 0.01)
  expect planner.changes_per("blog", day, now).is_near(1.0, 0.05)
}

test "without checks, an estimate drifts back to the starting one" {
  var planner = Planner.new()
  planner.add("news")
  now = planner.watch("news", 1000, changes_every: 2)
  expect planner.changes_per("news", day, now + 14 * day) > 15.0
  expect planner.changes_per("news", day, now + 365 * day).is_near(1.0, 0.001)
}

test "a clock that's behind the last check doesn't make the evidence count for more" {
  var planner = Planner.new()
  planner.add("news")
  now = planner.watch("news", 3, changes_every: 1)
  earlier = now - 9000 * day
  expect planner.changes_per("news", day, earlier) == planner.changes_per("news", day, now)
}

test "a new weight or promise keeps what was observed, and removing the source doesn't" {
  var planner = Planner.new()
  planner.add("news")
  now = planner.watch("news", 100, changes_every: 2)
  estimate = planner.changes_per("news", day, now)
  planner.set_weight("news", 5.0)
  planner.set_max_gap("news", 1h)
  expect planner.changes_per("news", day, now) == estimate

  planner.remove("news")
  expect not planner.has("news")
  planner.add("news")
  expect planner.changes_per("news", day, now).is_near(1.0, 1e-9)
}

test "the first check after a new weight or promise still counts" {
  var edited = Planner.new(), untouched = Planner.new()
  edited.add("news")
  untouched.add("news")
  last = edited.watch("news", 3, changes_every: 2)
  _ = untouched.watch("news", 3, changes_every: 2)
  edited.set_weight("news", each(0.0, 5.0))
  edited.set_max_gap("news", if each(false, true) { 1h } else { none })
  expect edited.observe("news", last, true) fails :not_after_last_check("news", last)

  now = last + 1h
  edited.observe("news", now, true)
  untouched.observe("news", now, true)
  expect edited.changes_per("news", day, now) == untouched.changes_per("news", day, now)
}

test "removing a source leaves the others as if it had never been added" {
  ids = ["news", "pump", "blog"]
  gone = ids[each(0..3)]
  var planner = Planner.new(6h, 2 * day), without = Planner.new(6h, 2 * day)
  for n, id in ids {
    max_gap = if id == "pump" { 1h } else { none }
    planner.add(id, F64(n), max_gap)
    _ = planner.watch(id, 10, changes_every: n + 1)
    if id == gone { continue }
    without.add(id, F64(n), max_gap)
    _ = without.watch(id, 10, changes_every: n + 1)
  }

  planner.remove(gone)
  expect planner == without
}

test "bad settings are rejected" {
  bad = each(0s, -1s)
  expect Planner.new(starting_interval: bad) fails :bad_starting_interval
  expect Planner.new(half_life: bad) fails :bad_half_life
}

test "a bad call is rejected, and changes nothing" {
  var planner = Planner.new()
  planner.add("news", weight: 2.0, max_gap: 1h, min_gap: 1m)
  now = planner.watch("news", 3, changes_every: 2)
  before = copy planner

  weight = each(-1.0, F64.nan(), F64.infinity())
  gap = each(0s, -1s)
  expect planner.add("news") fails :duplicate_source("news")
  expect planner.add("blog", weight) fails :bad_weight("blog")
  expect planner.add("blog", max_gap: gap) fails :bad_max_gap("blog")
  expect planner.add("blog", min_gap: gap) fails :bad_min_gap("blog")
  expect planner.set_weight("news", weight) fails :bad_weight("news")
  expect planner.set_max_gap("news", gap) fails :bad_max_gap("news")
  expect planner.set_min_gap("news", gap) fails :bad_min_gap("news")
  expect planner.observe("news", now + gap, true) fails :not_after_last_check("news", now)

  expect planner.remove("blog") fails :unknown_source("blog")
  expect planner.set_weight("blog", 1.0) fails :unknown_source("blog")
  expect planner.set_max_gap("blog", none) fails :unknown_source("blog")
  expect planner.set_min_gap("blog", none) fails :unknown_source("blog")
  expect planner.observe("blog", now, true) fails :unknown_source("blog")
  expect planner.changes_per("blog", day, now) fails :unknown_source("blog")
  expect planner == before
}

test "a call with several things wrong is refused for one of them" {
  var planner = Planner.new()
  planner.add("a")
  expect planner.add("a", -1.0, 0s, 0s) fails :duplicate_source("a")
  expect planner.add("b", -1.0, 0s, 0s) fails :bad_weight("b")
  expect planner.add("b", 1.0, 0s, 0s) fails :bad_max_gap("b")
  expect planner.set_weight("b", -1.0) fails :unknown_source("b")
  expect planner.plan(-1, 0s, start, round: 3) fails Problem.bad_budget
  expect planner.plan(1, 0s, start, round: 3) fails Problem.bad_period
  expect Planner.new(0s, 0s) fails :bad_starting_interval
}

test "a refusal says what was wrong, and with which source" {
  expect "{Problem.unknown_source("a")}" == "there's no source called a"
  expect "{Problem.duplicate_source("a")}" == "there's already a source called a"
  expect "{Problem.bad_weight("a")}" == "the weight of a must be a finite number, and 0 or more"
  expect "{Problem.bad_max_gap("a")}" == "the maximum gap of a must be longer than 0s"
  expect "{Problem.bad_min_gap("a")}" == "the minimum gap of a must be longer than 0s"
  expect "{Problem.not_after_last_check("a", start)}" == "a check of a must be later than {start}"
  expect "{Problem.bad_starting_interval}" == "the starting interval must be longer than 0s"
  expect "{Problem.bad_half_life}" == "the half-life must be longer than 0s"
  expect "{Problem.bad_budget}" == "the budget must be 0 checks or more"
  expect "{Problem.bad_period}" == "the period must be longer than 0s"
  expect "{Problem.bad_round}"
    == "the round must be a power of two from 1 to 65,536, and must fit in a Duration"
}

test "an estimate is in proportion to its span, even one that's zero or negative" {
  var planner = Planner.new(starting_interval: 1s)
  planner.add("news")
  millis = each(-1500, 0, 1, 1500)
  expect planner.changes_per("news", millis * 1ms, start).is_near(F64(millis) / 1000.0, 1e-9)
}

test "a plan reports each source's checks and freshness, and their weighted mean" {
  var planner = Planner.new()
  planner.add("blog")
  planner.add("news", weight: 4.0)
  plan = planner.plan(3, day, start)
  expect counts(plan) == [1, 2]
  expect plan.shares["blog"].freshness.is_near(0.6321, 1e-4)
  expect plan.shares["news"].freshness.is_near(0.7869, 1e-4)
  expect plan.freshness is some(mean) and mean.is_near(0.7560, 1e-4)
}

test "only the ratios of weights matter" {
  unit = each(5e-324, 1.0, 4e307)
  var planner = Planner.new()
  planner.add("blog", unit)
  planner.add("news", unit * 4.0)
  plan = planner.plan(30, day, start)
  expect counts(plan) == [10, 20]
  expect plan.freshness is some(mean) and mean.is_near(0.9707, 1e-4)
}

fn tied_sources() -> Planner {
  var planner = Planner.new()
  for n in 0..30 { planner.add("{n}") }
  planner.remove("7")
  planner
}

test "the same calls give the same plan, even where sources are tied" {
  first = tied_sources().plan(40, day, start)
  second = tied_sources().plan(40, day, start)
  expect first.checks().size == 40 and first.checks() == second.checks()
}

test "the last source takes a removed one's place, and ties go by that order" {
  var planner = Planner.new()
  for id in ["a", "b", "c", "d"] { planner.add(id) }
  planner.remove("a")
  plan = planner.plan(4, day, start)
  expect plan.shares.keys() == ["d", "b", "c"] and counts(plan) == [2, 1, 1]
}

test "however light a source is, it gets the checks that no other can use" {
  var planner = Planner.new()
  planner.add("news")
  planner.add("blog", weight: each(1e-5, 1e-200))
  expect counts(planner.plan(15, 10us, start)).sum() == 15
}

test "with no weight, only promised checks are made" {
  var planner = Planner.new()
  expect planner.plan(10, day, start).freshness is none
  planner.add("blog", weight: 0.0)
  planner.add("pump", weight: 0.0, max_gap: 12h)
  plan = planner.plan(10, day, start)
  expect counts(plan) == [0, 2] and plan.freshness is none
}

test "a source that's too fast is abandoned until its evidence fades, or a promise protects it" {
  var planner = Planner.new()
  planner.add("ticker")
  planner.add("blog")
  now = planner.watch("ticker", 200, changes_every: 1)
  expect counts(planner.plan(4, day, now)) == [0, 4]
  expect counts(planner.plan(4, day, now + 365 * day)) == [2, 2]

  planner.set_max_gap("ticker", 12h)
  expect counts(planner.plan(4, day, now)) == [2, 2]
  planner.set_max_gap("ticker", none)
  expect counts(planner.plan(4, day, now)) == [0, 4]
}

test "promises that need too many checks are refused, with the shortfall" {
  var planner = Planner.new()
  planner.add("pump", max_gap: 1h)
  planner.add("tank", max_gap: 7h)
  planner.add("silo", max_gap: 7 * day)
  expect planner.plan(20, day, start) fails Shortfall { needed: 29, missing: 9 }
  expect planner.plan(28, day, start) fails Shortfall { needed: 29, missing: 1 }
  expect counts(planner.plan(29, day, start)) == [24, 4, 1]
}

test "a shortfall too large for an Int is still exact" {
  var planner = Planner.new()
  for n in 0..16 { planner.add("{n}", max_gap: 1us) }
  needed = i128(1) << 64
  expect planner.plan(1, (1 << 60) * 1us, start) fails Shortfall { needed, missing: needed - 1 }
}

test "a source is checked at most once a microsecond" {
  var planner = Planner.new()
  planner.add("news")
  expect counts(planner.plan(Int.max_value(), 1ms, start)) == [1000]
}

test "a budget may be zero, but not negative, and a period must be positive" {
  var planner = Planner.new()
  planner.add("news")
  expect counts(planner.plan(0, day, start)) == [0]
  expect planner.plan(-1, day, start) fails Problem.bad_budget
  expect planner.plan(1, each(0s, -1s), start) fails Problem.bad_period
}
