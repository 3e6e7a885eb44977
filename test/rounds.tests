// Worked cases of plans that span several periods, through the package's public names alone.
import freshness { Planner, Problem, Shortfall }
import ./helpers/planning { alike, counts, gaps_of, has_freshness, start }

const week = 7 * 24h

test "four sources share one check an hour" {
  plan = alike(4).plan(1, 1h, start, round: 4)
  expect plan.period == 1h and plan.round_length == 4h
  checks = plan.checks()
  expect checks.size == 4 and counts(plan) == [1, 1, 1, 1]
  for i in 1..4 { expect checks[i].offset - checks[i - 1].offset == 1h }
  expect has_freshness(plan, 0.9211)
  expect has_freshness(alike(4).plan(1, 1h, start, round: 1), 0.2449)
}

test "a hundred sources share ten checks in every stretch of an hour" {
  plan = alike(100).plan(10, 1h, start, round: 16)
  expect counts(plan) == List.filled(60, 2) + List.filled(40, 1)
  for id, share in plan.shares {
    expect gaps_of(plan, id) == List.filled(share.checks(), 16h / share.checks())
    expect share.freshness.is_near(if share.checks() == 2 { 0.8504 } else { 0.7299 }, 5e-5)
  }

  expect has_freshness(plan, 0.8022)
  expect has_freshness(alike(100).plan(10, 1h, start), 0.0979)

  // Any ten checks in a row take exactly an hour, even across the end of the round.
  once = plan.checks().map(check => check.offset)
  twice = once + once.map(offset => offset + 16h)
  for i in 0..160 { expect twice[i + 10] - twice[i] == 1h }
}

test "heavier sources get faster paces" {
  var planner = Planner.new()
  for n, weight in [100.0, 10.0, 1.0, 1.0] { planner.add("{n}", weight) }
  plan = planner.plan(3, 1h, start, round: 4)
  expect counts(plan) == [8, 2, 1, 1]
  for n, gap in [30m, 2h, 4h, 4h] { expect gaps_of(plan, "{n}") == List.filled(4h / gap, gap) }
  expect has_freshness(plan, 0.9857)
}

test "weekly promises cost less in a longer round" {
  planner = alike(100, weight: 0.0, max_gap: week)
  expect planner.plan(1, 1h, start, round: 128) fails Shortfall { needed: 2, missing: 1 }
  plan = planner.plan(2, 1h, start, round: 128)
  expect plan.checks().size == 200
  for id, _ in plan.shares { expect gaps_of(plan, id) == [64h, 64h] }
  expect planner.plan(2, 1h, start, round: 16) fails Shortfall { needed: 7, missing: 5 }
  expect planner.plan(2, 1h, start, round: 1) fails Shortfall { needed: 100, missing: 98 }
}

test "a promise costs its slowest allowed pace, and the total is rounded up once" {
  var planner = Planner.new()
  for n, gap in [25m, 4h - 1us, 4h, 16h - 1us, 16h, week] { planner.add("{n}", 0.0, gap) }
  expect counts(planner.plan(5, 1h, start, round: 8)) == [24, 8, 4, 2, 1, 1]
  expect planner.plan(4, 1h, start, round: 8) fails Shortfall { needed: 5, missing: 1 }
  planner.add("seventh", 0.0, week)
  expect planner.plan(5, 1h, start, round: 8) fails Shortfall { needed: 6, missing: 1 }
}

test "promises hold as the sources, the budget and the round change" {
  var planner = Planner.new(), now = start, latest = Map<Text, Moment>()
  for id in "a b c d e f g h".words() {
    planner.add(id, 0.0, 8h)
    if id != "a" { latest[id] = start }
  }

  for n, (budget, round) in [(2, 4), (3, 16), (8, 1), (2, 4)] {
    if n == 1 {
      planner.remove("a")
      planner.add("z", 5.0)
    }

    plan = planner.plan(budget, 1h, now, round)
    for check in plan.checks() {
      if latest.get(check.id) is some(last) {
        expect now + check.offset - last <= 8h
        latest[check.id] = now + check.offset
      }
    }

    now += plan.round_length
    expect latest.all((_, last) => now - last <= 8h)
  }
}

test "a round is a power of two from 1 to 65,536" {
  bad = each(0, -2, 24, 131_072, Int.min_value(), Int.max_value())
  expect alike(1).plan(1, 1h, start, round: bad) fails Problem.bad_round

  plan = alike(1).plan(0, 1h, start, round: 65_536)
  expect plan.round_length == 65_536h and plan.checks().is_empty() and plan.freshness == 0.0
}

test "a round may be as long as the longest Duration, and no longer" {
  round = each(2, 65_536)
  longest = (1 << 60) * 1us
  plan = alike(3, max_gap: longest).plan(each(3, Int.max_value()), longest / round, start, round)
  expect plan.round_length == longest
  expect plan.freshness is some(mean) and 0.0 < mean <= 1.0
  expect alike(1).plan(1, longest / round + 1us, start, round) fails Problem.bad_round
}

test "turns are staggered through the period" {
  var tenths = [0; 10]
  for check in alike(1600).plan(100, 1h, start, round: 16).checks() {
    tenths[check.offset % 1h / 6m] += 1
  }

  expect tenths.all(count => count == 160)
}
