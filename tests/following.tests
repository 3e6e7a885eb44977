// Follows plans as a user would, through the package's public names alone.
import freshness { Plan, Planner, Shortfall }

const start = Moment.from_seconds(1_800_000_000)

fn offsets_of(plan: Plan, id: Str) -> List<Duration> {
  plan.checks().filter(check => check.id == id).map(check => check.offset)
}

test "checks are listed in order, evenly spaced and staggered" {
  var planner = Planner.new()
  planner.add("pump", max_gap: 15m)
  planner.add("tank")
  plan = planner.plan(6, 1h, start)
  expect plan.checks().map(check => check.offset).is_sorted()

  [first, ..] = offsets_of(plan, "pump") else panic("the pump has checks")
  expect offsets_of(plan, "pump") == [first, first + 15m, first + 30m, first + 45m]
  [early, late] = offsets_of(plan, "tank") else panic("the tank has two checks")
  expect late - early == 30m and early != first
}

type Name = pump | tank | silo | gate

// Times are a few microseconds, where rounding matters most.
type Micros = Int where 1 <= it <= 40
type Small = Int where 0 <= it <= 40

type Step =
  | put(name: Name, weight: Small, max_gap: Micros?)
  | remove(Name)
  | follow(budget: Small, period: Micros, changes: u8)

// A promise, and when the source's wait for its next check began.
data Promise { max_gap: Duration, waiting_since: Moment }

fn fewest_checks(max_gap: Duration, period: Duration) -> Int {
  var checks = 1
  while max_gap * checks < period { checks += 1 }
  checks
}

fn expect_even_spacing(plan: Plan) {
  for id, share in plan.shares {
    offsets = offsets_of(plan, id)
    expect offsets.size == share.checks()
    for i, offset in offsets {
      next = offsets.get(i + 1) else (offsets[0] + plan.period)
      expect 0s <= offset < plan.period
      expect (next - offset - plan.period / offsets.size) is 0us | 1us
    }
  }
}

test "budgets and promises are kept as sources, budgets and periods change" (steps: List<Step>) {
  var planner = Planner.new(starting_interval: 10us, half_life: 200us)
  var promises = Map<Text, Promise>(), now = start
  for step in steps {
    match step {
      :put(name, weight, micros) => {
        id = name.name
        max_gap = micros.map(n => n * 1us)
        if not planner.has(id) { planner.add(id) }
        planner.set_weight(id, F64(weight))
        planner.set_max_gap(id, max_gap)

        // A new or tighter promise runs from the start of the first plan that makes it.
        earlier = promises.swap_remove(id)
        if max_gap is some(gap) {
          since = if earlier is some(was) and was.max_gap <= gap { was.waiting_since } else { now }
          promises[id] = Promise { max_gap: gap, waiting_since: since }
        }
      }
      :remove(name) => if planner.has(name.name) {
        planner.remove(name.name)
        promises.swap_remove(name.name)
      }
      :follow(budget, micros, changes) => {
        period = micros * 1us
        needed = promises.values().sum(promise => fewest_checks(promise.max_gap, period))
        if needed > budget {
          missing = needed - budget
          expect planner.plan(budget, period, now) fails Shortfall { needed, missing }
        }

        plan = planner.plan(max(budget, needed), period, now)
        expect plan.checks().size <= max(budget, needed)
        expect_even_spacing(plan)
        for i, check in plan.checks() {
          at = now + check.offset
          planner.observe(check.id, at, (changes >> (i % 8)) & 1 == 1)
          if edit promises.get(check.id) is some(promise) {
            expect at - promise.waiting_since <= promise.max_gap
            promise.waiting_since = at
          }
        }

        now += period
        expect promises.all((_, promise) => now - promise.waiting_since <= promise.max_gap)
      }
    }
  }
}
