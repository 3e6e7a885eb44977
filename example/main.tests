import system { FakeStdout }

with Console = FakeStdout.new()

const readme: Str = embed "../README.md"
const source: Str = embed "main.stet"

test "README.md shows the loop that follows plans" {
  (_, after_imports) = source.cut_text("\n\n")
  expect after_imports is some(code) and readme.contains("\n\n{code}```")
}

test "following a plan makes its checks, and the next starts where its period ends" {
  var planner = Planner.new()
  planner.add("alerts", max_gap: 10s)
  start = Clock.now()
  expect follow(planner.plan(6, 1m, start), start, edit planner) == start + 1m
  expect Console.out.utf8_lossy() == "checking alerts\n".repeat(6)
  expect start + 50s <= Clock.now() < start + 1m
}

test "following a round gives each source its turn, and the next starts where the round ends" {
  var planner = Planner.new()
  for id in ["a", "b", "c", "d"] { planner.add(id) }
  start = Clock.now()
  expect follow(planner.plan(1, 1m, start, round: 4), start, edit planner) == start + 4m
  expect Console.out.utf8_lossy() == "checking a\nchecking c\nchecking b\nchecking d\n"
  expect start + 3m <= Clock.now() < start + 4m
}

test "a source that's added after a spell with no sources is checked promptly" {
  var planner = Planner.new(), start = Clock.now()
  for _ in 0..1000 {
    start = follow(planner.plan(20, 1m, start), start, edit planner) else panic("nothing cancels")
  }

  // Its promise runs from the next plan's start, which is at most a period away.
  planner.add("alerts", max_gap: 10s)
  [first, ..] = planner.plan(20, 1m, start).checks() else panic("it has a promise")
  expect start + first.offset - Clock.now() <= 1m + 10s
}

test "the loop carries on after the program was held up for a whole period" {
  var planner = Planner.new()
  planner.add("news")
  start = Clock.now()
  plan = planner.plan(2, 1s, start)
  _ = Timer.sleep(5s)
  expect follow(plan, start, edit planner) == start + 5s
  expect Console.out.utf8_lossy() == "checking news\n".repeat(2)
}

type Small = Int where 0 <= it <= 3
type Seconds = Int where 1 <= it <= 100

// What one round's plan is made from.
data Setup { sources: Small, weight: Small, budget: Small, period: Seconds, doublings: Small }

test "the loop keeps pace with the clock, whatever its plans hold" (setups: List<Setup>) {
  var start = Clock.now()
  for setup in setups {
    var planner = Planner.new()
    for n in 0..setup.sources { planner.add("{n}", F64(setup.weight)) }

    plan = planner.plan(setup.budget, setup.period * 1s, start, 1 << setup.doublings)
    next = follow(plan, start, edit planner) else panic("nothing cancels")
    expect next == start + plan.round_length
    expect Clock.now() <= next <= Clock.now() + plan.round_length
    start = next
  }
}

// How long the program is held up, and how far the clock was set back after the last checks.
data Upset { delay: Seconds?, set_back: Seconds? }

test "every planned check is made after a hold-up, or a clock that was set back" (
  setup: Setup,
  upset: Upset,
) {
  var planner = Planner.new()
  start = Clock.now()
  for n in 0..setup.sources {
    planner.add("{n}", F64(setup.weight))
    if upset.set_back is some(seconds) { planner.observe("{n}", start + seconds * 1s, false) }
  }

  plan = planner.plan(setup.budget, setup.period * 1s, start, 1 << setup.doublings)
  if upset.delay is some(seconds) { _ = Timer.sleep(seconds * 1s) }

  next = follow(plan, start, edit planner) else panic("nothing cancels")
  expect next >= start + plan.round_length and next >= Clock.now()
  expect Console.out.utf8_lossy() == plan.checks().map(check => "checking {check.id}\n").join("")
}
