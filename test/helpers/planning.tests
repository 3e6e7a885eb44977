// Makes planners and reads their plans, for tests. It uses the package's public names alone.
import freshness { Plan, Planner }

pub const day = 24h
pub const start = Moment.from_seconds(1_800_000_000)

// A planner whose sources are all alike, and are called "0", "1" and so on.
pub fn alike(
  size: Int,
  weight: F64 = 1.0,
  max_gap: Duration? = none,
  min_gap: Duration? = none,
  starting_interval: Duration = day,
) -> Planner {
  var planner = Planner.new(starting_interval)
  for n in 0..size { planner.add("{n}", weight, max_gap, min_gap) }
  planner
}

// Each source's checks in the whole round, in the order of the shares.
pub fn counts(plan: Plan) -> List<Int> { plan.shares.map((_, share) => share.checks()) }

pub fn has_freshness(plan: Plan, expected: F64) -> Bool {
  plan.freshness is some(mean) and mean.is_near(expected, 5e-5)
}

pub fn offsets_of(plan: Plan, id: Str) -> List<Duration> {
  plan.checks().filter(check => check.id == id).map(check => check.offset)
}

// The times between a source's checks, including the one into the next round.
pub fn gaps_of(plan: Plan, id: Str) -> List<Duration> {
  offsets = offsets_of(plan, id)
  List.filled_by(offsets.size, i => {
    (offsets.get(i + 1) else (offsets[0] + plan.round_length)) - offsets[i]
  })
}
