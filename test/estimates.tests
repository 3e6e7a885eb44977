// Compares a Planner's estimates with a plain version that keeps every observation, whatever the
// caller's settings and edits. It uses the package's public names alone.
import freshness { Planner }
import ./helpers/planning { day, start }

data Gap { length: Duration, has_changed: Bool }

type History { last_check: Moment? = none, gaps: List<Gap> = [] }

data Settings { starting_interval: Duration, half_life: Duration }

fn History.observe(edit self, at: Moment, has_changed: Bool) {
  if @last_check is some(last) { @gaps.push(Gap { length: at - last, has_changed }) }
  @last_check = at
}

// Each gap counts for half as much for each half-life from its end until `now`.
fn History.log_posterior(self, settings: Settings, now: Moment, per_second: F64) -> F64 {
  odds = per_second * settings.starting_interval.float_seconds()
  var total = odds.ln() - 2.0 * (1.0 + odds).ln(), age = now - (@last_check else now)
  for gap in reverse @gaps {
    expected = per_second * gap.length.float_seconds()
    log_chance = if gap.has_changed { (-(-expected).expm1()).ln() } else { -expected }
    total += 0.5.pow(age.float_seconds() / settings.half_life.float_seconds()) * log_chance
    age += gap.length
  }

  total
}

// Finds the top of the log posterior, by halving a range of the rate's logarithm.
fn History.changes_per_second(self, settings: Settings, now: Moment) -> F64 {
  var low = -30.0, high = 30.0
  for _ in 0..36 {
    middle = (low + high) / 2.0
    below = @log_posterior(settings, now, (middle - 1e-4).exp())
    above = @log_posterior(settings, now, (middle + 1e-4).exp())
    if below < above { low = middle } else { high = middle }
  }

  low.exp()
}

fn expect_same_estimate(
  planner: Planner,
  id: Str,
  history: History,
  settings: Settings,
  now: Moment,
) {
  span = 1500ms
  expected = history.changes_per_second(settings, now) * 1.5
  expect (planner.changes_per(id, span, now) / expected).is_near(1.0, 1e-6)
}

test "by default, a source starts at one change a day, and what's seen halves in 14 days" {
  var planner = Planner.new(), history = History {}
  planner.add("news")
  for n in 0..10 {
    planner.observe("news", start + n * 2 * day, n % 3 == 1)
    history.observe(start + n * 2 * day, n % 3 == 1)
  }

  settings = Settings { starting_interval: day, half_life: 14 * day }
  expect_same_estimate(planner, "news", history, settings, start + each(18, 32, 100) * day)
}

test "an observation fades by the caller's half-life, whether or not checks go on" {
  settings = Settings { starting_interval: 6h, half_life: each(1h, day, 400 * day) }
  var planner = Planner.new(settings.starting_interval, settings.half_life), history = History {}
  planner.add("news")
  for hour in 0..=48 {
    planner.observe("news", start + hour * 1h, hour <= 24)
    history.observe(start + hour * 1h, hour <= 24)
  }

  now = start + 48h + settings.half_life * each(0, 1, 5)
  expect_same_estimate(planner, "news", history, settings, now)
}

type Name = pump | tank | silo
type Small = Int where 0 <= it <= 3

// Each length of time is a unit that's been doubled. So gaps are either equal or far apart, and the
// planner loses nothing by putting them in buckets.
type Doublings = Int where 0 <= it <= 12

table Unit | length: Duration {
  tiny     | 3us
  short    | 70ms
  long     | 5h
}

fn Unit.doubled(self, times: Doublings) -> Duration { @length * (1 << times) }

type Step =
  | observe(name: Name, after: Doublings, changes: [Bool; 3])
  | set_weight(Name, Small)
  | set_max_gap(Name, Doublings?)
  | set_min_gap(Name, Doublings?)
  | add_or_remove(Name)

data Drawn { unit: Unit, starting_interval: Doublings, half_life: Doublings, wait: Doublings }

test "estimates agree with a plain version after any calls" (drawn: Drawn, steps: List<Step>) {
  unit = drawn.unit
  settings = Settings {
    starting_interval: unit.doubled(drawn.starting_interval),
    half_life: unit.doubled(drawn.half_life),
  }

  var planner = Planner.new(settings.starting_interval, settings.half_life)
  var histories = Map<Text, History>()
  for name in Name.all {
    planner.add(name.name)
    histories[name.name] = History {}
  }

  for step in steps {
    match step {
      :observe(name, after, changes) => if edit histories.get(name.name) is some(history) {
        for has_changed in changes {
          at = (history.last_check else start) + unit.doubled(after)
          planner.observe(name.name, at, has_changed)
          history.observe(at, has_changed)
        }
      }
      :set_weight(name, weight) => if histories.has(name.name) {
        planner.set_weight(name.name, F64(weight))
      }
      :set_max_gap(name, gap) => if histories.has(name.name) {
        planner.set_max_gap(name.name, gap.map(times => unit.doubled(times)))
      }
      :set_min_gap(name, gap) => if histories.has(name.name) {
        planner.set_min_gap(name.name, gap.map(times => unit.doubled(times)))
      }
      :add_or_remove(name) => if histories.swap_remove(name.name) is none {
        planner.add(name.name)
        histories[name.name] = History {}
      } else {
        planner.remove(name.name)
      }
    }
  }

  expect Name.all.all(name => planner.has(name.name) == histories.has(name.name))
  for id, history in histories {
    last = history.last_check else start
    expect_same_estimate(planner, id, history, settings, last)
    expect_same_estimate(planner, id, history, settings, last + unit.doubled(drawn.wait))
  }
}
