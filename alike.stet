// Groups the sources that are alike, so that they move up through the paces together.
//
// Their gains can't be left to do that. If a source changes many times between checks, its next
// check seems to gain as much as its last, or by rounding a little more. Yet each really gains
// less, so a group's checks do the most good when they're shared evenly.

import ./allocation { Demand }
import ./paces { Count, Round, fastest_within, is_pace, step_at }

// Sources are alike if they have all of this in common. A key can't hold floats, so it has their
// bits.
pub data Likeness { weight: u64, rate: u64, max_gap: Duration?, min_gap: Duration? }

// Sources that are alike, in order, and what each of them asks of the budget.
pub data Group { demand: Demand, sources: List<Size> } where sources.size > 0

// How far a group has come. Its first `faster` sources have the pace after this one, and the rest
// have this one. They have `checks` in all.
pub data Level { pace: Count, faster: Size, checks: i128 }

// A source's group, and how many of that group come before it.
pub data Place { group: Size, rank: Size }

pub data Grouping { groups: List<Group>, places: List<Place> }

pub fn Grouping.of(demands: [Demand], likenesses: [Likeness]) -> Grouping {
  var groups = List<Group>(), places = List<Place>(), seen = Map<Likeness, Size>()
  groups.reserve(demands.size)
  places.reserve(demands.size)
  seen.reserve(demands.size)
  for source, demand in demands {
    group = seen.get_or_insert(likenesses[source], groups.size)
    if group == groups.size {
      places.push(Place { group, rank: 0 })
      groups.push(Group { demand, sources: [source] })
    } else {
      places.push(Place { group, rank: groups[group].sources.size })
      groups[group].sources.push(source)
    }
  }

  Grouping { groups, places }
}

// Pools each group's checks, and finds the highest level that they pay for.
pub fn Grouping.levels_within(self, counts: [Count]) -> List<Level> {
  @groups.map(group => group.level_within(group.sources.sum(source => i128(counts[source]))))
}

// Each source's pace, when the groups are at these levels.
pub fn Grouping.paces_at(self, levels: [Level]) -> List<Count> {
  @places.map(place => @groups[place.group].pace_of(place.rank, levels[place.group]))
}

fn Group.pace_of(self, rank: Size, level: Level) -> Count {
  if rank < level.faster { level.pace + @step_at(level) } else { level.pace }
}

// The checks that it takes to move the group's next source up.
pub fn Group.step_at(self, level: Level) -> Round { step_at(level.pace, @demand.round) }

// The highest level that takes at most this many checks.
pub fn Group.level_within(self, checks: i128) -> Level {
  pace = fastest_within(Count(min(checks / @sources.size, @demand.most)), @demand.round)
  step = step_at(pace, @demand.round)
  base = i128(pace) * @sources.size
  faster = if pace < @demand.most { (checks - base) / step } else { 0 }
  Level { pace, faster: Size(faster), checks: base + faster * step }
}

// The level after the group's next source has moved up.
pub fn Group.level_after(self, level: Level) -> Level {
  step = @step_at(level)
  checks = level.checks + step
  if level.faster + 1 < @sources.size {
    Level { ..level, faster: level.faster + 1, checks }
  } else {
    Level { pace: level.pace + step, faster: 0, checks }
  }
}

pub fn checks_at(levels: [Level]) -> i128 { levels.sum(level => level.checks) }
