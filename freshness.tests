const day = 24h
const start = Moment.from_seconds(1_800_000_000)

// Checks a source every hour, starting at `start`, and returns the time of the last check.
fn Planner.watch(edit self, id: Str, hours: Int, changes_every: Int) -> Moment {
  for hour in 0..=hours { @observe(id, start + hour * 1h, hour % changes_every == 0) }
  start + hours * 1h
}

test "a source's first check leaves the starting estimate as it is" {
  var planner = Planner.new(starting_interval: 6h)
  planner.add("news")
  expect planner.changes_per("news", day, start).is_near(4.0, 1e-9)
  planner.observe("news", start, each(false, true))
  expect planner.changes_per("news", day, start).is_near(4.0, 1e-9)
}

test "each source's rate is learned from its own checks" {
  var planner = Planner.new()
  planner.add("news")
  planner.add("blog")
  _ = planner.watch("news", 1000, changes_every: 2)
  now = planner.watch("blog", 1000, changes_every: 24)
  expect planner.changes_per("news", 1h, now).is_near(2.0.ln(), 0.01)
  expect planner.changes_per("blog", day, now).is_near(1.0, 0.05)
}

test "without checks, an estimate drifts back to the starting one" {
  var planner = Planner.new()
  planner.add("news")
  now = planner.watch("news", 1000, changes_every: 2)
  expect planner.changes_per("news", day, now + 14 * day) > 15.0
  expect planner.changes_per("news", day, now + 365 * day).is_near(1.0, 0.001)
}

test "a clock that's behind the last check doesn't make the evidence count for more" {
  var planner = Planner.new()
  planner.add("news")
  now = planner.watch("news", 3, changes_every: 1)
  earlier = now - 9000 * day
  expect planner.changes_per("news", day, earlier) == planner.changes_per("news", day, now)
}

test "a new weight or promise keeps what was observed, and removing the source doesn't" {
  var planner = Planner.new()
  planner.add("news")
  now = planner.watch("news", 100, changes_every: 2)
  estimate = planner.changes_per("news", day, now)
  planner.set_weight("news", 5.0)
  planner.set_max_gap("news", 1h)
  expect planner.changes_per("news", day, now) == estimate

  planner.remove("news")
  expect not planner.has("news")
  planner.add("news")
  expect planner.changes_per("news", day, now).is_near(1.0, 1e-9)
}

test "bad settings are rejected" {
  bad = each(0s, -1s)
  expect Planner.new(starting_interval: bad) fails :bad_starting_interval
  expect Planner.new(half_life: bad) fails :bad_half_life
}

test "a bad call is rejected, and changes nothing" {
  var planner = Planner.new()
  planner.add("news", weight: 2.0, max_gap: 1h)
  now = planner.watch("news", 3, changes_every: 2)
  before = copy planner

  weight = each(-1.0, F64.nan(), F64.infinity())
  gap = each(0s, -1s)
  expect planner.add("news") fails :duplicate_source("news")
  expect planner.add("blog", weight) fails :bad_weight("blog")
  expect planner.add("blog", max_gap: gap) fails :bad_max_gap("blog")
  expect planner.set_weight("news", weight) fails :bad_weight("news")
  expect planner.set_max_gap("news", gap) fails :bad_max_gap("news")
  expect planner.observe("news", now + gap, true) fails :not_after_last_check("news", now)

  expect planner.remove("blog") fails :unknown_source("blog")
  expect planner.set_weight("blog", 1.0) fails :unknown_source("blog")
  expect planner.set_max_gap("blog", none) fails :unknown_source("blog")
  expect planner.observe("blog", now, true) fails :unknown_source("blog")
  expect planner.changes_per("blog", day, now) fails :unknown_source("blog")
  expect planner == before
}
