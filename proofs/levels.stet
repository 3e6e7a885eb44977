// Shows that what holds of groups and their levels holds of their sources, and the other way round.

part of alike

// Counts that each source may have can be pooled, and none is lost.
pub proof fn counts_can_be_pooled(
  grouping: Grouping,
  demands: [Demand],
  counts: [Count],
  round: Round,
) {
  require grouping.divides(demands) and counts.size == demands.size
  require every i, demand in demands { demand.least <= counts[i] <= demand.most }
  require every demand in demands {
    demand.round == round and is_pace(demand.least, round) and is_pace(demand.most, round)
  }

  claim every group in grouping.groups {
    group.has_paces() and group.admits(counts) and group.demand.round == round
  }

  claim grouping.groups.sum(group => group.pooled(counts)) == counts.sum()

  prove every group in grouping.groups { identical(group.demand, demands[group.sources[0]]) }
}

proof fn pools_add_up(groups: [Group], counts: Counts) {
  require are_counted_once(groups, counts.all.size)

  claim groups.sum(group => group.pooled(counts.all)) == counts.all.sum()
}

// Levels give each source a pace that it may have, and take just the checks that they say.
pub proof fn levels_give_paces(
  grouping: Grouping,
  demands: [Demand],
  levels: [Level],
  counts: [Count],
) {
  require grouping.divides(demands)
    and are_levels(grouping.groups, levels)
    and grouping.gives(levels, counts)

  claim counts.sum() == spent_at(levels)
  claim every i, demand in demands {
    demand.least <= counts[i] <= demand.most and is_pace(counts[i], demand.round)
  } by {
    paces.step_leads_to_next(levels[grouping.places[i].group].pace, demand.round)
  }

  pools_add_up(grouping.groups, Counts { all: counts })
  prove every i, group in grouping.groups { group.pooled(counts) == levels[i].checks } by {
    paces_add_up(group.sources, counts, levels[i], group.step_at(levels[i]))
  }
}

proof fn paces_add_up(sources: [Size], counts: [Count], level: Level, step: Int) {
  require every rank, source in sources {
    source < counts.size
      and counts[source] == level.pace + (if rank < level.faster { step } else { 0 })
  }

  decreases sources.size

  claim sources.sum(source => counts.get(source) else 0)
    == level.pace * sources.size + min(level.faster, sources.size) * step

  if sources.size > 0 {
    paces_add_up(sources[..sources.size - 1], counts, level, step)
  }
}

pub proof fn levels_are_even(
  grouping: Grouping,
  demands: [Demand],
  levels: [Level],
  counts: [Count],
  round: Round,
) {
  require grouping.divides(demands)
    and are_levels(grouping.groups, levels)
    and grouping.gives(levels, counts)
  require every demand in demands { demand.round == round }

  claim grouping.is_even(counts, round)

  prove every j in 0..counts.size {
    every i in 0..j {
      if grouping.places[i].is_before(grouping.places[j]) {
        paces.are_close(counts[j], counts[i], round)
      }
    }
  } by {
    paces.step_leads_to_next(levels[grouping.places[j].group].pace, round)
  }
}

// A group that can't pay for its next step can't pay for any source's.
pub proof fn no_source_has_room(group: Group, level: Level, count: Count, left: Int) {
  require group.allows(level) and group.is_highest(level, level.checks + left)
  require is_pace(count, group.demand.round) and count >= level.pace

  claim every pace: Count {
    if is_pace(pace, group.demand.round) and count < pace <= group.demand.most {
      pace - count > left
    }
  }

  paces.step_leads_to_next(count, group.demand.round)
}

// No level that some checks pay for takes more of them than the highest does.
pub proof fn highest_takes_most(group: Group, level: Level, highest: Level, checks: Int) {
  require group.allows(level) and level.checks <= checks
  require group.allows(highest) and group.is_highest(highest, checks)

  claim level.checks <= highest.checks

  if level.pace < highest.pace {
    faster_takes_more(group, level, highest)
  } else if highest.pace < level.pace {
    faster_takes_more(group, highest, level)
  } else {
    prove level.faster <= highest.faster
  }
}

proof fn faster_takes_more(group: Group, low: Level, high: Level) {
  require group.allows(low) and group.allows(high) and low.pace < high.pace

  claim low.checks + group.step_at(low) <= high.checks

  spec step = group.step_at(low)
  spec size = group.sources.size
  paces.step_leads_to_next(low.pace, group.demand.round)
  prove (low.faster + 1) * step <= size * step
  prove (low.pace + step) * size <= high.pace * size
}

// With a round of 1, sharing evenly keeps every check. It leaves each source between the fewest and
// the most that its group's sources had, so they all still stop at the same price.
pub proof fn sharing_keeps_the_price(
  grouping: Grouping,
  demands: [Demand],
  ideal: [Count],
  levels: [Level],
  counts: [Count],
  budget: Int,
) {
  require grouping.divides(demands) and allocation.stops_at_one_price(demands, ideal, budget)
  require every demand in demands { demand.round == 1 }
  require are_levels(grouping.groups, levels) and grouping.gives(levels, counts)
  require every i, group in grouping.groups { group.is_highest(levels[i], group.pooled(ideal)) }

  claim allocation.stops_at_one_price(demands, counts, budget)

  counts_can_be_pooled(grouping, demands, ideal, 1)
  levels_give_paces(grouping, demands, levels, counts)
  prove every i, group in grouping.groups { levels[i].checks == group.pooled(ideal) } by {
    pool_is_between(group, ideal, group.demand.least, group.demand.most)
  }

  prove counts.sum() == ideal.sum()
  prove every i, place in grouping.places {
    allocation.is_among(demands, ideal, demands[i], counts[i])
  } by {
    share_is_among(grouping.groups[place.group], levels[place.group], demands, ideal, counts[i])
  }

  allocation.counts_among_others_stop(demands, ideal, counts, budget)
}

proof fn share_is_among(
  group: Group,
  level: Level,
  demands: [Demand],
  ideal: [Count],
  count: Count,
) {
  require ideal.size == demands.size and level.faster < group.sources.size
  require every source in group.sources {
    source < demands.size and identical(demands[source], group.demand)
  }

  require group.pooled(ideal) == level.pace * group.sources.size + level.faster
  require count == level.pace or (count == level.pace + 1 and level.faster > 0)

  claim allocation.is_among(demands, ideal, group.demand, count)
}

proof fn pool_is_between(group: Group, counts: [Count], low: Int, high: Int) {
  require every source in group.sources { source < counts.size and low <= counts[source] <= high }

  claim low * group.sources.size <= group.pooled(counts) <= high * group.sources.size
}
