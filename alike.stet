// Groups the sources that are alike, so that they move up through the paces together.
//
// Their gains can't be left to do that. If a source changes many times between checks, its next
// check seems to gain as much as its last, or by rounding a little more. Yet each really gains
// less, so a group's checks do the most good when they're shared evenly.

part proofs/levels

import ./allocation { Demand }
import ./paces { Count, Round, fastest_within, is_pace, step_at }

// Sources are alike if they have all of this in common. A key can't hold floats, so it has their
// bits.
pub data Likeness { weight: u64, rate: u64, max_gap: Duration?, min_gap: Duration? }

// Sources that are alike, in order, and what each of them asks of the budget.
pub data Group { demand: Demand, sources: List<Size> } where sources.size > 0

// How far a group has come. Its first `faster` sources have the pace after this one, and the rest
// have this one. They have `checks` in all.
pub data Level { pace: Count, faster: Size, checks: i128 } where checks >= 0

// A source's group, and how many of that group come before it.
pub data Place { group: Size, rank: Size }

pub data Grouping { groups: List<Group>, places: List<Place> }

pub fn Grouping.of(demands: [Demand], likenesses: [Likeness]) -> Grouping {
  proved require likenesses.size == demands.size
  proved require every j in 0..demands.size {
    every i in 0..j {
      if likenesses[i] == likenesses[j] { identical(demands[i], demands[j]) }
    }
  }

  claim result.divides(demands)
  claim every j in 0..demands.size {
    every i in 0..j {
      if likenesses[i] == likenesses[j] { result.places[i].is_before(result.places[j]) }
    }
  }

  var groups = List<Group>(), places = List<Place>(), seen = Map<Likeness, Size>()
  groups.reserve(demands.size)
  places.reserve(demands.size)
  seen.reserve(demands.size)
  for source, demand in demands {
    invariant places.size == source and groups.size <= source
    invariant are_listed(groups, places, demands)
    invariant are_counted_once(groups, source)
    invariant every likeness, group in seen {
      group < groups.size
        and groups[group].sources[0] < source
        and likenesses[groups[group].sources[0]] == likeness
    }

    invariant every i in 0..source { seen.get(likenesses[i]) == places[i].group }
    invariant every j in 0..source {
      every i in 0..j {
        if places[i].group == places[j].group { places[i].rank < places[j].rank }
      }
    }

    group = seen.get_or_insert(likenesses[source], groups.size)
    if group == groups.size {
      places.push(Place { group, rank: 0 })
      groups.push(Group { demand, sources: [source] })
    } else {
      places.push(Place { group, rank: groups[group].sources.size })
      groups[group].sources.push(source)
    }
  }

  Grouping { groups, places }
}

// Pools each group's checks, and finds the highest level that they pay for.
pub fn Grouping.levels_within(self, counts: [Count]) -> List<Level> {
  proved require every group in @groups { group.has_paces() and group.admits(counts) }

  claim are_levels(@groups, result)
  claim every i, group in @groups { group.is_highest(result[i], group.pooled(counts)) }
  claim spent_at(result) <= @groups.sum(group => group.pooled(counts))

  // With `map`, the proof takes a search that a caller's release doesn't always finish.
  var levels = List<Level>()
  levels.reserve(@groups.size)
  for i, group in @groups {
    invariant levels.size == i and every j in 0..i {
      @groups[j].allows(levels[j]) and @groups[j].is_highest(levels[j], @groups[j].pooled(counts))
    }

    levels.push(group.level_within(group.pool(counts)))
  }

  levels
}

fn Group.pool(self, counts: [Count]) -> i128 {
  proved require @admits(counts)

  claim result == @pooled(counts)
  claim @demand.least * @sources.size <= result

  @sources.sum(source => i128(counts[source]))
}

// Each source's pace, when the groups are at these levels.
pub fn Grouping.paces_at(self, levels: [Level]) -> List<Count> {
  proved require are_levels(@groups, levels)
  proved require every place in @places { place.group < @groups.size }

  claim @gives(levels, result)

  @places.map(place => @groups[place.group].pace_of(place.rank, levels[place.group]))
}

fn Group.pace_of(self, rank: Size, level: Level) -> Count {
  proved require @allows(level)

  claim result == level.pace + (if rank < level.faster { @step_at(level) } else { 0 })

  if rank < level.faster { level.pace + @step_at(level) } else { level.pace }
}

// The checks that it takes to move the group's next source up.
pub fn Group.step_at(self, level: Level) -> Round { step_at(level.pace, @demand.round) }

// The highest level that takes at most this many checks.
pub fn Group.level_within(self, checks: i128) -> Level {
  proved require @has_paces() and checks >= @demand.least * @sources.size

  claim @allows(result) and @is_highest(result, checks)

  even_share = Count(min(checks / @sources.size, @demand.most))
  pace = fastest_within(even_share, @demand.round)
  step = step_at(pace, @demand.round)
  proof paces.step_leads_to_next(pace, @demand.round)
  prove @demand.least <= even_share and even_share * @sources.size <= checks

  base = i128(pace) * @sources.size
  prove base <= checks
  if pace == @demand.most { return Level { pace, faster: 0, checks: base } }

  prove checks < (pace + step) * @sources.size
  faster = (checks - base) / step
  prove 0 <= faster < @sources.size
  Level { pace, faster: Size(faster), checks: base + faster * step }
}

// The level after the group's next source has moved up.
pub fn Group.level_after(self, level: Level) -> Level {
  proved require @allows(level) and level.pace + @step_at(level) <= @demand.most

  claim @allows(result) and result.checks == level.checks + @step_at(level)

  proof paces.step_leads_to_next(level.pace, @demand.round)
  step = @step_at(level)
  checks = level.checks + step
  if level.faster + 1 < @sources.size {
    Level { ..level, faster: level.faster + 1, checks }
  } else {
    Level { pace: level.pace + step, faster: 0, checks }
  }
}

pub fn checks_at(levels: [Level]) -> i128 {
  proved require spent_at(levels) <= 1 << 100

  claim result == spent_at(levels)

  levels.sum(level => level.checks)
}

// The claims above are written in terms of these definitions.

// Each source is in exactly one group, which has its demand.
pub spec fn Grouping.divides(self, demands: [Demand]) -> Bool {
  @places.size == demands.size
    and are_listed(@groups, @places, demands)
    and are_placed(@groups, @places)
    and are_counted_once(@groups, demands.size)
}

spec fn are_listed(groups: [Group], places: [Place], demands: [Demand]) -> Bool {
  places.size <= demands.size and every source, place in places {
    place.group < groups.size
      and place.rank < groups[place.group].sources.size
      and identical(groups[place.group].demand, demands[source])
  }
}

spec fn are_placed(groups: [Group], places: [Place]) -> Bool {
  every i, group in groups {
    every rank, source in group.sources {
      source < places.size and places[source].group == i and places[source].rank == rank
    }
  }
}

spec data Counts { all: List<Count> }

spec fn are_counted_once(groups: [Group], size: Int) -> Bool {
  every counts: Counts {
    if 0 <= size <= counts.all.size {
      groups.sum(group => group.pooled(counts.all)) == counts.all[..size].sum()
    }
  }
}

pub spec fn Place.is_before(self, other: Place) -> Bool {
  @group == other.group and @rank < other.rank
}

pub spec fn Group.pooled(self, counts: [Count]) -> Int {
  @sources.sum(source => counts.get(source) else 0)
}

pub spec fn Group.has_paces(self) -> Bool {
  is_pace(@demand.least, @demand.round) and is_pace(@demand.most, @demand.round)
}

pub spec fn Group.admits(self, counts: [Count]) -> Bool {
  every source in @sources {
    source < counts.size and @demand.least <= counts[source] <= @demand.most
  }
}

// The level gives each source a pace that it may have, and its `checks` is their sum.
pub spec fn Group.allows(self, level: Level) -> Bool {
  is_pace(level.pace, @demand.round)
    and @demand.least <= level.pace <= @demand.most
    and level.faster < @sources.size
    and (level.faster == 0 or level.pace + @step_at(level) <= @demand.most)
    and level.checks == level.pace * @sources.size + level.faster * @step_at(level)
}

// These checks pay for the level, but not for another step.
pub spec fn Group.is_highest(self, level: Level, checks: Int) -> Bool {
  level.checks <= checks and (level.pace == @demand.most or checks < level.checks + @step_at(level))
}

pub spec fn are_levels(groups: [Group], levels: [Level]) -> Bool {
  levels.size == groups.size
    and every i, group in groups { group.has_paces() and group.allows(levels[i]) }
}

pub spec fn spent_at(levels: [Level]) -> Int { levels.sum(level => level.checks) }

pub spec fn Grouping.gives(self, levels: [Level], counts: [Count]) -> Bool {
  levels.size == @groups.size and counts.size == @places.size and every source, place in @places {
    place.group < @groups.size
      and counts[source]
        == levels[place.group].pace
          + (if place.rank < levels[place.group].faster {
            @groups[place.group].step_at(levels[place.group])
          } else {
            0
          })
  }
}

// Of two sources in a group, the earlier has the same pace or the next one up.
pub spec fn Grouping.is_even(self, counts: [Count], round: Round) -> Bool {
  counts.size == @places.size and every j in 0..counts.size {
    every i in 0..j {
      if @places[i].is_before(@places[j]) { paces.are_close(counts[j], counts[i], round) }
    }
  }
}
