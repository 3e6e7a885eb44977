// Follows plans as a user would, through the package's public names alone.
import freshness { Plan, Planner, Shortfall }
import ./helpers/models { fewest_checks }
import ./helpers/planning { gaps_of, offsets_of, start }

test "checks are listed in order, evenly spaced and staggered" {
  var planner = Planner.new()
  planner.add("pump", max_gap: 15m)
  planner.add("tank")
  plan = planner.plan(6, 1h, start)
  expect plan.checks().map(check => check.offset).is_sorted()

  [first, ..] = offsets_of(plan, "pump") else panic("the pump has checks")
  expect offsets_of(plan, "pump") == [first, first + 15m, first + 30m, first + 45m]
  [early, late] = offsets_of(plan, "tank") else panic("the tank has two checks")
  expect late - early == 30m and early != first
}

type Name = pump | tank | silo | gate

// Times are a few microseconds, where rounding matters most.
type Micros = Int where 1 <= it <= 40
type Small = Int where 0 <= it <= 40

type Step =
  | put(name: Name, weight: Small, max_gap: Micros?)
  | remove(Name)
  | follow(budget: Small, period: Micros, changes: u8)

// A promise, and when the source's wait for its next check began.
data Promise { max_gap: Duration, waiting_since: Moment }

fn expect_even_spacing(plan: Plan) {
  for id, share in plan.shares {
    offsets = offsets_of(plan, id)
    expect offsets.size == share.checks()
    for offset in offsets { expect 0s <= offset < plan.round_length }
    for gap in gaps_of(plan, id) { expect (gap - plan.round_length / offsets.size) is 0us | 1us }
  }
}

test "budgets and promises are kept as sources, budgets and periods change" (steps: List<Step>) {
  var planner = Planner.new(starting_interval: 10us, half_life: 200us)
  var promises = Map<Text, Promise>(), now = start
  for step in steps {
    match step {
      :put(name, weight, micros) => {
        id = name.name
        max_gap = micros.map(n => n * 1us)
        if not planner.has(id) { planner.add(id) }
        planner.set_weight(id, F64(weight))
        planner.set_max_gap(id, max_gap)

        // A new or tighter promise runs from the start of the first plan that makes it.
        earlier = promises.swap_remove(id)
        if max_gap is some(gap) {
          since = if earlier is some(was) and was.max_gap <= gap { was.waiting_since } else { now }
          promises[id] = Promise { max_gap: gap, waiting_since: since }
        }
      }
      :remove(name) => if planner.has(name.name) {
        planner.remove(name.name)
        promises.swap_remove(name.name)
      }
      :follow(budget, micros, changes) => {
        period = micros * 1us
        needed = promises.values().sum(promise => fewest_checks(promise.max_gap, period))
        if needed > budget {
          missing = needed - budget
          expect planner.plan(budget, period, now) fails Shortfall { needed, missing }
        }

        plan = planner.plan(max(budget, needed), period, now)
        expect plan.checks().size <= max(budget, needed)
        expect_even_spacing(plan)
        for i, check in plan.checks() {
          at = now + check.offset
          planner.observe(check.id, at, (changes >> (i % 8)) & 1 == 1)
          if edit promises.get(check.id) is some(promise) {
            expect at - promise.waiting_since <= promise.max_gap
            promise.waiting_since = at
          }
        }

        now += period
        expect promises.all((_, promise) => now - promise.waiting_since <= promise.max_gap)
      }
    }
  }
}

// Tries each slower pace in turn, for as long as it's allowed.
fn cost_in_round(max_gap: Duration, period: Duration, round: Int) -> Int {
  var apart = 1
  while apart * 2 <= round and period * (apart * 2) * 2 <= max_gap { apart *= 2 }
  if apart > 1 { round / apart } else { fewest_checks(max_gap, period) * round }
}

fn expect_no_crowded_stretch(plan: Plan, budget: Int) {
  once = plan.checks().map(check => check.offset)
  twice = once + once.map(offset => offset + plan.round_length)
  for i in budget..twice.size { expect twice[i] - twice[i - budget] >= plan.period }
}

type Doublings = Int where 0 <= it <= 5
type Few = Int where 0 <= it <= 3
type Tiny = Int where 1 <= it <= 7
type Gap = Int where 1 <= it <= 150

// What happens before one round's plan is made. The period usually stays as it was.
data Change {
  weights: [Few; 8],
  removed: u8,
  spare: Few,
  doublings: Doublings,
  period: (Few, Tiny),
}

fn has_checks_closer(plan: Plan, id: Str, min_gap: Duration) -> Bool {
  gaps_of(plan, id).any(gap => gap < min_gap)
}

// Only a promise brings checks closer than the minimum gap, and then it gets just what it costs.
fn expect_far_enough_apart(plan: Plan, id: Str, min_gap: Duration, promised: Int) {
  expect not has_checks_closer(plan, id, min_gap) or offsets_of(plan, id).size == promised
}

test "budgets and promises are kept as rounds change" (gaps: [Gap?; 8], changes: List<Change>) {
  follow_rounds(gaps, changes.map(change => (change, [none; 8])))
}

test "budgets, promises and minimum gaps are kept as rounds and minimum gaps change" (
  gaps: [Gap?; 8],
  changes: List<(Change, [Micros?; 8])>,
) {
  follow_rounds(gaps, changes)
}

fn follow_rounds(gaps: [Gap?; 8], changes: [(Change, [Micros?; 8])]) {
  var planner = Planner.new(starting_interval: 30us, half_life: 500us)
  var latest = Map<Text, Moment>(), had_turns = Set<Text>(), now = start, period = 3us
  for (change, min_gaps) in changes.first_items(12) {
    round = 1 << change.doublings
    is_new_period = change.period.0 == 0 and change.period.1 * 1us != period
    if is_new_period { period = change.period.1 * 1us }

    var cost = 0
    for n, micros in gaps {
      id = "{n}"
      if change.removed % 16 == n {
        if planner.has(id) { planner.remove(id) }
        continue
      }

      if not planner.has(id) {
        planner.add(id, max_gap: micros.map(gap => gap * 1us))
        latest[id] = now
      }

      planner.set_weight(id, F64(change.weights[n].pow(4)))
      planner.set_min_gap(id, min_gaps[n].map(gap => gap * 1us))
      if micros is some(gap) { cost += cost_in_round(gap * 1us, period, round) }
    }

    needed = cost.ceil_div(round)
    if needed > 0 {
      expect planner.plan(needed - 1, period, now, round) fails Shortfall { needed, missing: 1 }
    }

    plan = planner.plan(needed + change.spare, period, now, round)
    expect plan.period == period and plan.round_length == period * round
    expect_even_spacing(plan)
    if needed + change.spare == 0 {
      expect plan.checks().is_empty()
    } else {
      expect_no_crowded_stretch(plan, needed + change.spare)
    }

    for n, micros in min_gaps {
      promised = gaps[n].map(gap => cost_in_round(gap * 1us, period, round)) else 0
      if micros is some(gap) { expect_far_enough_apart(plan, "{n}", gap * 1us, promised) }
    }

    expect plan.overridden_min_gaps == plan.shares.keys().filter(id => {
      n = id.to_int() else panic("the ids are numbers")
      min_gaps[n] is some(gap) and has_checks_closer(plan, id, gap * 1us)
    })

    for id, share in plan.shares {
      has_turns = 0 < share.checks() < round
      expect if has_turns { round % share.checks() == 0 } else { share.checks() % round == 0 }

      // This is the one handover that needn't keep a promise.
      if is_new_period and (has_turns or had_turns.has(id)) { latest[id] = now }
      if has_turns { had_turns.add(id) } else { had_turns.swap_remove(id) }
    }

    for i, check in plan.checks() {
      at = now + check.offset
      planner.observe(check.id, at, (change.removed >> (i % 8)) & 1 == 1)
      n = check.id.to_int() else panic("the ids are numbers")
      if gaps[n] is some(gap) { expect at - latest[check.id] <= gap * 1us }
      latest[check.id] = at
    }

    now += plan.round_length
    for n, micros in gaps {
      if micros is some(gap) and planner.has("{n}") { expect now - latest["{n}"] <= gap * 1us }
    }
  }
}

test "the longest round keeps to the budget, with every pace in use" {
  var planner = Planner.new()
  for doublings in 1..=17 {
    for n in 0..3 {
      planner.add("{doublings}-{n}", 0.0, 1001us * (1 << doublings))
    }
  }

  expect planner.plan(5, 1001us, start, 65_536) fails Shortfall { needed: 6, missing: 1 }
  plan = planner.plan(6, 1001us, start, 65_536)
  expect plan.checks().size == 6 * 65_536 - 3
  expect_no_crowded_stretch(plan, 6)
}
