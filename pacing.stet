// Chooses each source's pace, for the most weighted freshness.
//
// Paces come in steps of different sizes, so finding the very best choice is a knapsack problem.
// This takes the fresher of two candidates. One is the best allocation of single checks, rounded
// down to paces, which gives up less than one check per period. The other is the best plan with no
// turns. Each then spends what's left.

import ./allocation { Demand, Price, allocate, free, total }
import ./alike { Group, Grouping, Level, are_levels, checks_at, spent_at }
import ./paces { Count, Round, is_pace }
import ./poisson

// Returns each source's number of checks in the round. The budget is for each period.
pub fn choose_paces(
  demands: [Demand],
  grouping: Grouping,
  budget: Int,
  round: Round,
) -> List<Count> {
  proved require demands.sum(demand => demand.least) <= budget * round
  proved require are_for(round, demands) and grouping.divides(demands)

  claim terminates
  claim grouping.is_even(result, round)
  claim are_allowed(demands, result, budget * round)
  claim if round > 1 { leave_no_room(demands, result, budget * round) }
  claim if round == 1 { allocation.stops_at_one_price(demands, result, budget) }

  // With a round of 1, every number of checks is a pace, so there's nothing to round.
  if round == 1 { return best_whole_checks(demands, grouping, budget) }

  capacity = i128(budget) * round
  rounded = candidate_from(allocate(demands, capacity), demands, grouping, capacity, round)

  // Small steps can use up the room for a large one that gains more than they do together, so whole
  // checks may do better. If rounding gave nothing up they can't, and a search would only take
  // time.
  if not rounded.is_exact and without_turns(demands, budget, round) is some(repeated) {
    whole = candidate_from(repeated, demands, grouping, capacity, round)
    if weighted_freshness(demands, whole.counts) > weighted_freshness(demands, rounded.counts) {
      return whole.counts
    }
  }

  rounded.counts
}

// The best allocation for a round of 1, with each group's checks shared evenly.
fn best_whole_checks(demands: [Demand], grouping: Grouping, budget: Int) -> List<Count> {
  proved require demands.sum(demand => demand.least) <= budget
  proved require are_for(1, demands) and grouping.divides(demands)

  claim terminates
  claim grouping.is_even(result, 1) and allocation.stops_at_one_price(demands, result, budget)

  ideal = allocate(demands, budget)
  proof alike.counts_can_be_pooled(grouping, demands, ideal, 1)
  levels = grouping.levels_within(ideal)
  counts = grouping.paces_at(levels)

  // The shares are even, and they still stop at the price that the search found.
  proof alike.levels_are_even(grouping, demands, levels, counts, 1)
  proof alike.sharing_keeps_the_price(grouping, demands, ideal, levels, counts, budget)
  counts
}

// A pace for each source. It's exact if rounding took no checks away, and filling added none.
data Candidate { counts: List<Count>, is_exact: Bool }

// Rounds an allocation down to paces that are even within each group, and spends what's left.
fn candidate_from(
  allocated: [Count],
  demands: [Demand],
  grouping: Grouping,
  capacity: i128,
  round: Round,
) -> Candidate {
  proved require allocation.is_allowed(demands, allocated, capacity) and capacity <= 1 << 100
  proved require are_for(round, demands) and grouping.divides(demands)

  claim terminates
  claim grouping.is_even(result.counts, round)
  claim are_allowed(demands, result.counts, capacity)
  claim leave_no_room(demands, result.counts, capacity)

  proof alike.counts_can_be_pooled(grouping, demands, allocated, round)
  levels = grouping.levels_within(allocated)
  kept = checks_at(levels)
  full_levels = filled(grouping.groups, levels, capacity)
  counts = grouping.paces_at(full_levels)
  proof full_levels_are_good(grouping, demands, full_levels, counts, capacity, round)

  is_exact = kept == total(allocated) and total(counts) == kept
  Candidate { counts, is_exact }
}

pub fn weighted_freshness(demands: [Demand], counts: [Count]) -> F64 {
  require counts.size == demands.size

  var weighted = 0.0
  for i, demand in demands {
    weighted += demand.weight * poisson.freshness(demand.changes, counts[i])
  }

  weighted
}

// The best plan with a round of 1, repeated through this round, or none if there's no such plan.
// A source with no weight is still given only what its promise costs in this round. One that has to
// take turns, but whose promise costs a whole check in a round of 1, gets its fastest turn instead.
fn without_turns(demands: [Demand], budget: Int, round: Round) -> List<Count>? {
  proved require are_for(round, demands)

  claim if result is some(counts) { are_allowed(demands, counts, budget * round) }

  each_period = demands.map(demand => Demand {
    weight: demand.weight,
    changes: demand.changes / F64(round),
    least: demand.least.ceil_div(round),
    most: max(demand.most / round, demand.least.ceil_div(round)),
    round: 1,
  })

  if each_period.sum(demand => i128(demand.least)) > budget { return none }
  counts = allocate(each_period, budget)
  var repeated = List<Count>()
  for i, demand in demands {
    invariant repeated.size == i and repeated.sum() <= counts[..i].sum() * round
    invariant every j in 0..i {
      demands[j].least <= repeated[j] <= demands[j].most and is_pace(repeated[j], round)
    }

    pace = min(counts[i] * round, demand.most)
    repeated.push(if demand.weight > 0.0 { pace } else { demand.least })
  }

  repeated
}

// Spends what's left of the round's checks, until no source with weight has room to move up.
fn filled(groups: [Group], take levels: List<Level>, capacity: i128) -> List<Level> {
  proved require fit(groups, levels, capacity) and capacity <= 1 << 100

  claim terminates
  claim fit(groups, result, capacity) and are_full(groups, result, capacity)

  var raised = with_best_steps(groups, levels, capacity)

  // Any step that still fits gains too little for a float to hold, so their order doesn't matter.
  var left = capacity - checks_at(raised)
  for i, group in groups {
    invariant fit(groups, raised, capacity) and left == capacity - spent_at(raised)
    invariant every j in 0..i { is_full(groups[j], raised[j], left) }

    proof paces.step_leads_to_next(raised[i].pace, group.demand.round)
    if group.demand.weight > 0.0 and has_room(group, raised[i], left) {
      level = group.level_within(raised[i].checks + left)
      proof alike.highest_takes_most(group, raised[i], level, raised[i].checks + left)
      left -= level.checks - raised[i].checks
      raised[i] = level
    }
  }

  raised
}

// A source's move up to its next pace.
data Step { group: Size, source: Size, worth: Price }

fn is_better(a: Step, b: Step) -> Bool {
  a.worth > b.worth or (a.worth == b.worth and a.source < b.source)
}

// Keeps taking the step that gains the most for each check, of those that fit and gain anything.
fn with_best_steps(groups: [Group], take levels: List<Level>, capacity: i128) -> List<Level> {
  proved require fit(groups, levels, capacity) and capacity <= 1 << 100

  claim terminates
  claim fit(groups, result, capacity)

  var raised = levels, left = capacity - checks_at(raised), steps = Heap<Step>()
  for i, group in groups {
    if next_step(i, group, raised[i], left) is some(step) { steps.push(step, is_better) }
  }

  while left > 0 and steps.pop(is_better) is some(Step { group: i, .. }) {
    invariant fit(groups, raised, capacity) and left == capacity - spent_at(raised)
    invariant every step in steps.items() { step.group < groups.size }
    decreases left + steps.size

    group = groups[i]
    if not has_room(group, raised[i], left) { continue }

    left -= group.step_at(raised[i])
    raised[i] = group.level_after(raised[i])
    if next_step(i, group, raised[i], left) is some(step) { steps.push(step, is_better) }
  }

  raised
}

fn has_room(group: Group, level: Level, left: i128) -> Bool {
  size = group.step_at(level)
  size <= left and size <= group.demand.most - level.pace
}

// The group's next step, or none if it doesn't fit or gains nothing.
fn next_step(index: Size, group: Group, level: Level, left: i128) -> Step? {
  proved require group.allows(level)

  if not has_room(group, level, left) { return none }
  worth = group.demand.worth(level.pace + 1)
  if worth > free {
    Step { group: index, source: group.sources[level.faster], worth }
  } else {
    none
  }
}

// The claims above are written in terms of these definitions.

pub spec fn are_for(round: Round, demands: [Demand]) -> Bool {
  every demand in demands {
    demand.round == round and is_pace(demand.least, round) and is_pace(demand.most, round)
  }
}

// The counts are paces that pay for every promise, and fit the round's checks.
pub spec fn are_allowed(demands: [Demand], counts: [Count], capacity: Int) -> Bool {
  allocation.is_allowed(demands, counts, capacity)
    and every i, demand in demands { is_pace(counts[i], demand.round) }
}

// No source with weight could move up to a faster pace with the checks that are left.
pub spec fn leave_no_room(demands: [Demand], counts: [Count], capacity: Int) -> Bool {
  counts.size == demands.size
    and every i, demand in demands { is_stuck(demand, counts[i], capacity - counts.sum()) }
}

spec fn is_stuck(demand: Demand, checks: Count, left: Int) -> Bool {
  not (demand.weight > 0.0) or every pace: Count {
    if is_pace(pace, demand.round) and checks < pace <= demand.most { pace - checks > left }
  }
}

spec fn fit(groups: [Group], levels: [Level], capacity: Int) -> Bool {
  are_levels(groups, levels) and spent_at(levels) <= capacity
}

// No group with weight could take its next step with the checks that are left.
spec fn are_full(groups: [Group], levels: [Level], capacity: Int) -> Bool {
  levels.size == groups.size
    and every i, group in groups { is_full(group, levels[i], capacity - spent_at(levels)) }
}

spec fn is_full(group: Group, level: Level, left: Int) -> Bool {
  not (group.demand.weight > 0.0) or group.is_highest(level, level.checks + left)
}

proof fn full_levels_are_good(
  grouping: Grouping,
  demands: [Demand],
  levels: [Level],
  counts: [Count],
  capacity: Int,
  round: Round,
) {
  require grouping.divides(demands) and are_for(round, demands) and grouping.gives(levels, counts)
  require fit(grouping.groups, levels, capacity) and are_full(grouping.groups, levels, capacity)

  claim are_allowed(demands, counts, capacity) and leave_no_room(demands, counts, capacity)
  claim grouping.is_even(counts, round)

  alike.levels_give_paces(grouping, demands, levels, counts)
  alike.levels_are_even(grouping, demands, levels, counts, round)
  spec left = capacity - counts.sum()
  prove every i, place in grouping.places { is_stuck(demands[i], counts[i], left) } by {
    if demands[i].weight > 0.0 {
      alike.no_source_has_room(grouping.groups[place.group], levels[place.group], counts[i], left)
    }
  }
}
