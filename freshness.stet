// Decides how often to check each of many sources, when there are too many to keep checking.
//
// A Planner learns how often each source changes, from checks that say whether anything had. It
// reads no clock and checks nothing itself, so the caller passes in each time.

pub module

must only panic explicitly

import ./evidence { Evidence, weight_left }
import ./paces { Round }
import ./plans { Request, Weight }

pub type Interval = plans.Interval

pub type Check = plans.Check
pub type Plan = plans.Plan
pub type Share = plans.Share
pub type Shortfall = plans.Shortfall

// Why a call was rejected. A call that fails with one of these has changed nothing.
pub type Problem =
  | unknown_source(Text)
  | duplicate_source(Text)
  | bad_weight(Text)
  | bad_max_gap(Text)
  | bad_min_gap(Text)
  | not_after_last_check(id: Text, last_check: Moment)
  | bad_starting_interval
  | bad_half_life
  | bad_budget
  | bad_period
  | bad_round

pub Problem is Shown {
  fn text(self) -> Text {
    match self {
      :unknown_source(id) => "there's no source called {id}"
      :duplicate_source(id) => "there's already a source called {id}"
      :bad_weight(id) => "the weight of {id} must be a finite number, and 0 or more"
      :bad_max_gap(id) => "the maximum gap of {id} must be longer than 0s"
      :bad_min_gap(id) => "the minimum gap of {id} must be longer than 0s"
      :not_after_last_check(id, last_check) => "a check of {id} must be later than {last_check}"
      :bad_starting_interval => "the starting interval must be longer than 0s"
      :bad_half_life => "the half-life must be longer than 0s"
      :bad_budget => "the budget must be 0 checks or more"
      :bad_period => "the period must be longer than 0s"
      :bad_round => "the round must be a power of two from 1 to 65,536, and must fit in a Duration"
    }
  }
}

type Source {
  weight: Weight,
  max_gap: Interval?,
  min_gap: Interval?,
  last_check: Moment?,
  evidence: Evidence,
}

pub type Planner { starting_interval: Interval, half_life: Interval, sources: Map<Text, Source> }
  claim every pub method {
    if fails { identical(self, old self) }
  }

// Until it's been observed, a source is taken to change once per `starting_interval`. An
// observation counts for half as much after each `half_life`.
pub fn Planner.new(starting_interval: Duration = 24h, half_life: Duration = 14 * 24h) -> Planner
    fails Problem {
  claim succeeds == (starting_interval > 0s and half_life > 0s)
  claim if succeeds {
    result.starting_interval == starting_interval
      and result.half_life == half_life
      and result.sources.is_empty()
  }

  if starting_interval <= 0s { fail :bad_starting_interval }
  if half_life <= 0s { fail :bad_half_life }
  Planner { starting_interval, half_life, sources: Map() }
}

// The weight says how much this source's freshness matters beside the others'. A `max_gap` is a
// promise that its checks will never be further apart than that. A `min_gap` keeps them at least
// that far apart while a plan repeats. If no pace keeps both gaps, the promise wins, and the plan
// names the source in `overridden_min_gaps`.
pub fn Planner.add(
  edit self,
  id: Str,
  weight: F64 = 1.0,
  max_gap: Duration? = none,
  min_gap: Duration? = none,
) fails Problem {
  claim succeeds
    == (not (old self).has(id) and is_weight(weight) and is_gap(max_gap) and is_gap(min_gap))
  claim if succeeds {
    @has(id) and @promise_to(id) == max_gap and @min_gap_of(id) == min_gap
  }

  claim if succeeds {
    @sources[id].weight == weight and @sources[id].is_unobserved()
  }

  claim @keeps_all_but(id, old self)

  if @sources.has(id) { fail :duplicate_source(id) }
  @sources[id] = Source {
    weight: checked_weight(id, weight),
    max_gap: checked_gap(max_gap, () => :bad_max_gap(id)),
    min_gap: checked_gap(min_gap, () => :bad_min_gap(id)),
    last_check: none,
    evidence: Evidence.new(),
  }
}

// Forgets a source, and all that was observed of it.
pub fn Planner.remove(edit self, id: Str) fails Problem {
  claim succeeds == (old self).has(id)
  claim not @has(id) and @keeps_all_but(id, old self)

  if @sources.swap_remove(id) is none { fail :unknown_source(id) }
}

pub fn Planner.has(self, id: Str) -> Bool { @sources.has(id) }

pub fn Planner.set_weight(edit self, id: Str, weight: F64) fails Problem {
  claim succeeds == (@has(id) and is_weight(weight))
  claim if succeeds {
    identical(@sources[id], Source { ..(old self).sources[id], weight })
  }

  claim @keeps_all_but(id, old self)

  edit source = @sources.get(id) else fail :unknown_source(id)
  source.weight = checked_weight(id, weight)
}

// Makes or changes a promise, or withdraws it if `max_gap` is none.
pub fn Planner.set_max_gap(edit self, id: Str, max_gap: Duration?) fails Problem {
  claim succeeds == (@has(id) and is_gap(max_gap))
  claim if succeeds { @promise_to(id) == max_gap }
  claim if succeeds {
    identical(@sources[id], Source { ..(old self).sources[id], max_gap: @sources[id].max_gap })
  }

  claim @keeps_all_but(id, old self)

  edit source = @sources.get(id) else fail :unknown_source(id)
  source.max_gap = checked_gap(max_gap, () => :bad_max_gap(id))
}

// Sets or changes a minimum gap, or withdraws it if `min_gap` is none.
pub fn Planner.set_min_gap(edit self, id: Str, min_gap: Duration?) fails Problem {
  claim succeeds == (@has(id) and is_gap(min_gap))
  claim if succeeds { @min_gap_of(id) == min_gap }
  claim if succeeds {
    identical(@sources[id], Source { ..(old self).sources[id], min_gap: @sources[id].min_gap })
  }

  claim @keeps_all_but(id, old self)

  edit source = @sources.get(id) else fail :unknown_source(id)
  source.min_gap = checked_gap(min_gap, () => :bad_min_gap(id))
}

// Records a check, and whether the source had changed since the last one that was recorded. A
// source's first check has nothing to be compared with, so only its time is used.
pub fn Planner.observe(edit self, id: Str, at: Moment, has_changed: Bool) fails Problem {
  claim succeeds == ((old self).has(id) and not (old self).was_checked_since(id, at))
  claim if succeeds {
    identical(@sources[id], (old self).sources[id].after_check(at, has_changed, @half_life))
  }

  claim @keeps_all_but(id, old self)

  edit source = @sources.get(id) else fail :unknown_source(id)
  if source.last_check is some(last_check) {
    // A report that's repeated or out of order would count the same stretch of time twice.
    if at <= last_check { fail :not_after_last_check(id, last_check) }
    source.evidence.add(at - last_check, has_changed, @half_life)
  }

  source.last_check = at
}

// Estimates how many times a source changes in a span of time, as things stand at `now`.
pub fn Planner.changes_per(self, id: Str, span: Duration, now: Moment) -> F64 fails Problem {
  claim succeeds == @has(id)
  claim if succeeds {
    identical(result, @estimate(@sources[id], now) * span.float_seconds())
  }

  source = @sources.get(id) else fail :unknown_source(id)
  @rate_of(source, now) * span.float_seconds()
}

// Divides `budget` checks in each period among the sources, by their rates as estimated at `now`.
// It fails with a Shortfall if the promised gaps need more checks than that.
//
// The plan spans `round` periods before it repeats, so a source can take a turn every 2, 4, 8...
// periods, up to the round. A round is a power of two from 1 to 65,536.
pub fn Planner.plan(self, budget: Int, period: Duration, now: Moment, round: Int = 1) -> Plan
    fails Problem | Shortfall {
  spec is_valid = budget >= 0 and period > 0s and is_round(round, period)
  spec promised = if is_valid { @checks_needed(period, round) } else { 0 }

  claim terminates
  claim succeeds == (is_valid and promised <= budget)
  claim if is_valid and promised > budget {
    fails Shortfall { needed: promised, missing: promised - budget }
  }

  claim if succeeds {
    result.period == period and result.round_length.micros() == period.micros() * round
  }

  claim if succeeds {
    result.spending() <= budget * round and result.keeps_to(budget)
  }

  claim if succeeds {
    every id, source in @sources { result.provides_for(id, source.max_gap) }
  }

  // A source is checked more often than its minimum gap allows only if its promise costs that much.
  claim if succeeds {
    every id, source in @sources {
      result.spares(id, source.min_gap)
        or result.shares[id].checks() == plans.checks_promised(source.max_gap, period, round)
    }
  }

  // It's made for the caller's weights and the estimates at `now`, and has no other sources.
  spec wanted = @requests_at(now)
  claim if succeeds and round == 1 { plans.is_shared_by_gain(result, wanted, budget) }
  claim if succeeds { plans.has_full_paces(result, wanted, budget, round) }
  claim if succeeds { plans.is_even_handed(result, wanted, round) }
  claim if succeeds { plans.names_overrides(result, wanted) }
  claim if succeeds { plans.reports_on(result, wanted) }

  if budget < 0 { fail Problem.bad_budget }
  if period <= 0s { fail Problem.bad_period }
  periods = Round.of(round) else fail Problem.bad_round
  if i128(period.micros()) * periods > 1 << 60 { fail Problem.bad_round }

  var requests = List<Request>()
  for id, source in @sources {
    requests.push(Request {
      id,
      weight: source.weight,
      max_gap: source.max_gap,
      min_gap: source.min_gap,
      rate: @rate_of(source, now),
    })
  }

  // The prover would find this by itself, but only after a long search.
  prove identical(requests, wanted)
  plans.make(requests, budget, period, periods)
}

// Evidence goes on fading while a source isn't checked. So the estimate for one that was abandoned
// drifts back toward the starting one, and it gets another try if that estimate earns a check.
fn Planner.rate_of(self, source: Source, now: Moment) -> F64 {
  claim identical(result, @estimate(source, now))

  age = if source.last_check is some(at) and at < now { now - at } else { 0s }
  source.evidence.rate(@starting_interval, weight_left(age, @half_life))
}

fn checked_weight(id: Str, weight: F64) -> Weight fails Problem {
  Weight.of(weight) else fail :bad_weight(id)
}

fn checked_gap(gap: Duration?, problem: fn() -> Problem) -> Interval? fails Problem {
  length = try gap
  Interval.of(length) else fail problem()
}

// The claims above are written in terms of these definitions.

spec fn is_weight(weight: F64) -> Bool { weight.is_finite() and weight >= 0.0 }

spec fn is_gap(gap: Duration?) -> Bool {
  if gap is some(length) { length > 0s } else { true }
}

spec fn is_round(round: Int, period: Duration) -> Bool {
  1 <= round <= 65_536 and round.is_power_of_two() and period.micros() * round <= 1 << 60
}

// The checks in each period that the promises cost, added exactly and rounded up once.
spec fn Planner.checks_needed(self, period: Duration, round: Int) -> Int {
  require period > 0s and round > 0

  cost = @sources.values().sum(source => plans.checks_promised(source.max_gap, period, round))
  (cost + round - 1) / round
}

spec fn Planner.was_checked_since(self, id: Str, at: Moment) -> Bool {
  @sources.get(id) is some(source) and source.last_check is some(last_check) and last_check >= at
}

pub spec fn Planner.promise_to(self, id: Str) -> Duration? {
  source = try @sources.get(id)
  try source.max_gap
}

pub spec fn Planner.min_gap_of(self, id: Str) -> Duration? {
  source = try @sources.get(id)
  try source.min_gap
}

spec fn Source.is_unobserved(self) -> Bool {
  @last_check is none and identical(@evidence, Evidence.new())
}

// A check adds the whole gap since the last one to the evidence, if there was a last one.
spec fn Source.after_check(self, at: Moment, has_changed: Bool, half_life: Duration) -> Source {
  previous = @last_check else return Source { ..self, last_check: at }
  Source {
    ..self,
    last_check: at,
    evidence: @evidence.with_gap(at - previous, has_changed, half_life),
  }
}

// A source's changes per second, by the caller's settings. Its evidence has been fading since its
// last check.
spec fn Planner.estimate(self, source: Source, now: Moment) -> F64 {
  age = max(now - (source.last_check else now), 0s)
  source.evidence.rate(@starting_interval, weight_left(age, @half_life))
}

// Every source, with the weight and the gaps that it was given, and its estimate at `now`.
spec fn Planner.requests_at(self, now: Moment) -> [Request] {
  @sources.entry_list().map(entry => Request {
    id: entry.key,
    weight: entry.value.weight,
    max_gap: entry.value.max_gap,
    min_gap: entry.value.min_gap,
    rate: @estimate(entry.value, now),
  })
}

// The settings and all the other sources are just as they were before.
spec fn Planner.keeps_all_but(self, id: Str, before: Planner) -> Bool {
  @starting_interval == before.starting_interval
    and @half_life == before.half_life
    and every other: Text {
      other == id or identical(@sources.get(other), before.sources.get(other))
    }
}
