// Chooses each source's pace, for the most weighted freshness.
//
// Paces come in steps of different sizes, so finding the very best choice is a knapsack problem.
// This rounds the best allocation of single checks down to paces, which gives up less than one
// check per period, and then spends what's left.

import ./allocation { Demand, Price, allocate, free, total }
import ./alike { Group, Grouping, Level, are_levels, checks_at, spent_at }
import ./paces { Count, Round, is_pace }
import ./poisson

// Returns each source's number of checks in the round. The budget is for each period.
pub fn choose_paces(
  demands: [Demand],
  grouping: Grouping,
  budget: Int,
  round: Round,
) -> List<Count> {
  proved require demands.sum(demand => demand.least) <= budget * round
  proved require are_for(round, demands) and grouping.divides(demands)

  claim terminates
  claim result.size == demands.size
  claim grouping.is_even(result, round)
  claim are_allowed(demands, result, budget * round)
  claim if round > 1 { leave_no_room(demands, result, budget * round) }
  claim if round == 1 { allocation.stops_at_one_price(demands, result, budget) }

  capacity = i128(budget) * round
  ideal = allocate(demands, capacity)
  proof alike.counts_can_be_pooled(grouping, demands, ideal, round)
  levels = grouping.levels_within(ideal)
  if round == 1 {
    counts = grouping.paces_at(levels)

    // The shares are even, and they still stop at the price that the search found.
    proof alike.levels_are_even(grouping, demands, levels, counts, round)
    proof alike.sharing_keeps_the_price(grouping, demands, ideal, levels, counts, budget)
    return counts
  }

  rounded_levels = filled(grouping.groups, levels, capacity)
  rounded = grouping.paces_at(rounded_levels)
  proof full_levels_are_good(grouping, demands, rounded_levels, rounded, capacity, round)

  // If rounding gave nothing up, no choice is better, and a second search would only take time.
  if checks_at(levels) == total(ideal) and total(rounded) == total(ideal) { return rounded }

  // Small steps can use up the room for a large one that gains more than they do together.
  repeated = without_turns(demands, budget, round) else return rounded
  proof alike.counts_can_be_pooled(grouping, demands, repeated, round)
  whole_levels = filled(grouping.groups, grouping.levels_within(repeated), capacity)
  whole = grouping.paces_at(whole_levels)
  proof full_levels_are_good(grouping, demands, whole_levels, whole, capacity, round)

  if weighted_freshness(demands, whole) > weighted_freshness(demands, rounded) {
    whole
  } else {
    rounded
  }
}

pub fn weighted_freshness(demands: [Demand], counts: [Count]) -> F64 {
  require counts.size == demands.size

  var weighted = 0.0
  for i, demand in demands {
    weighted += demand.weight * poisson.freshness(demand.changes, counts[i])
  }

  weighted
}

// The best plan with a round of 1, repeated through this round, or none if there's no such plan.
// A source with no weight is still given only what its promise costs in this round. One that has to
// take turns, but whose promise costs a whole check in a round of 1, gets its fastest turn instead.
fn without_turns(demands: [Demand], budget: Int, round: Round) -> List<Count>? {
  proved require are_for(round, demands)

  claim if result is some(counts) { are_allowed(demands, counts, budget * round) }

  each_period = demands.map(demand => Demand {
    weight: demand.weight,
    changes: demand.changes / F64(round),
    least: demand.least.ceil_div(round),
    most: max(demand.most / round, demand.least.ceil_div(round)),
  })

  if each_period.sum(demand => i128(demand.least)) > budget { return none }
  counts = allocate(each_period, budget)
  var repeated = List<Count>()
  for i, demand in demands {
    invariant repeated.size == i and repeated.sum() <= counts[..i].sum() * round
    invariant every j in 0..i {
      demands[j].least <= repeated[j] <= demands[j].most and is_pace(repeated[j], round)
    }

    pace = min(counts[i] * round, demand.most)
    repeated.push(if demand.weight > 0.0 { pace } else { demand.least })
  }

  repeated
}

// Spends what's left of the round's checks, until no source with weight has room to move up.
fn filled(groups: [Group], take levels: List<Level>, capacity: i128) -> List<Level> {
  proved require fit(groups, levels, capacity) and capacity <= 1 << 100

  claim terminates
  claim fit(groups, result, capacity) and are_full(groups, result, capacity)

  var raised = with_best_steps(groups, levels, capacity)

  // Any step that still fits gains too little for a float to hold, so their order doesn't matter.
  var left = capacity - checks_at(raised)
  for i, group in groups {
    invariant fit(groups, raised, capacity) and left == capacity - spent_at(raised)
    invariant every j in 0..i { is_full(groups[j], raised[j], left) }

    proof paces.step_leads_to_next(raised[i].pace, group.demand.round)
    if group.demand.weight > 0.0 and has_room(group, raised[i], left) {
      level = group.level_within(raised[i].checks + left)
      proof alike.highest_takes_most(group, raised[i], level, raised[i].checks + left)
      left -= level.checks - raised[i].checks
      raised[i] = level
    }
  }

  raised
}

// A source's move up to its next pace.
data Step { group: Size, source: Size, worth: Price }

fn is_better(a: Step, b: Step) -> Bool {
  a.worth > b.worth or (a.worth == b.worth and a.source < b.source)
}

// Keeps taking the step that gains the most for each check, of those that fit and gain anything.
fn with_best_steps(groups: [Group], take levels: List<Level>, capacity: i128) -> List<Level> {
  proved require fit(groups, levels, capacity) and capacity <= 1 << 100

  claim terminates
  claim fit(groups, result, capacity)

  var raised = levels, left = capacity - checks_at(raised), steps = Heap<Step>()
  for i, group in groups {
    if next_step(i, group, raised[i], left) is some(step) { steps.push(step, is_better) }
  }

  while left > 0 and steps.pop(is_better) is some(Step { group: i, .. }) {
    invariant fit(groups, raised, capacity) and left == capacity - spent_at(raised)
    invariant every step in steps.items() { step.group < groups.size }
    decreases left + steps.size

    group = groups[i]
    if not has_room(group, raised[i], left) { continue }

    left -= group.step_at(raised[i])
    raised[i] = group.level_after(raised[i])
    if next_step(i, group, raised[i], left) is some(step) { steps.push(step, is_better) }
  }

  raised
}

fn has_room(group: Group, level: Level, left: i128) -> Bool {
  size = group.step_at(level)
  size <= left and size <= group.demand.most - level.pace
}

// The group's next step, or none if it doesn't fit or gains nothing.
fn next_step(index: Size, group: Group, level: Level, left: i128) -> Step? {
  proved require group.allows(level)

  if not has_room(group, level, left) { return none }
  worth = group.demand.worth(level.pace + 1)
  if worth > free {
    Step { group: index, source: group.sources[level.faster], worth }
  } else {
    none
  }
}

// The claims above are written in terms of these definitions.

pub spec fn are_for(round: Round, demands: [Demand]) -> Bool {
  every demand in demands {
    demand.round == round and is_pace(demand.least, round) and is_pace(demand.most, round)
  }
}

// The counts are paces that pay for every promise, and fit the round's checks.
pub spec fn are_allowed(demands: [Demand], counts: [Count], capacity: Int) -> Bool {
  allocation.is_allowed(demands, counts, capacity)
    and every i, demand in demands { is_pace(counts[i], demand.round) }
}

// No source with weight could move up to a faster pace with the checks that are left.
pub spec fn leave_no_room(demands: [Demand], counts: [Count], capacity: Int) -> Bool {
  counts.size == demands.size
    and every i, demand in demands { is_stuck(demand, counts[i], capacity - counts.sum()) }
}

spec fn is_stuck(demand: Demand, checks: Count, left: Int) -> Bool {
  not (demand.weight > 0.0) or every pace: Count {
    if is_pace(pace, demand.round) and checks < pace <= demand.most { pace - checks > left }
  }
}

spec fn fit(groups: [Group], levels: [Level], capacity: Int) -> Bool {
  are_levels(groups, levels) and spent_at(levels) <= capacity
}

// No group with weight could take its next step with the checks that are left.
spec fn are_full(groups: [Group], levels: [Level], capacity: Int) -> Bool {
  levels.size == groups.size
    and every i, group in groups { is_full(group, levels[i], capacity - spent_at(levels)) }
}

spec fn is_full(group: Group, level: Level, left: Int) -> Bool {
  not (group.demand.weight > 0.0) or group.is_highest(level, level.checks + left)
}

proof fn full_levels_are_good(
  grouping: Grouping,
  demands: [Demand],
  levels: [Level],
  counts: [Count],
  capacity: Int,
  round: Round,
) {
  require grouping.divides(demands) and are_for(round, demands) and grouping.gives(levels, counts)
  require fit(grouping.groups, levels, capacity) and are_full(grouping.groups, levels, capacity)

  claim are_allowed(demands, counts, capacity) and leave_no_room(demands, counts, capacity)
  claim grouping.is_even(counts, round)

  alike.levels_give_paces(grouping, demands, levels, counts)
  alike.levels_are_even(grouping, demands, levels, counts, round)
  spec left = capacity - counts.sum()
  prove every i, place in grouping.places { is_stuck(demands[i], counts[i], left) } by {
    if demands[i].weight > 0.0 {
      alike.no_source_has_room(grouping.groups[place.group], levels[place.group], counts[i], left)
    }
  }
}
