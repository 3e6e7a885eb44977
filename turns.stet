// Times the checks of sources that take turns, so that they never crowd into one period.
//
// A lane is one check in every period, always at the same offset. So a stretch of one period holds
// exactly one of its checks, wherever it starts. Sources take turns by sharing a lane: it's split
// into its even and odd checks, and those are split again, until the parts are the right size.

import ./paces { Count, Round, is_pace }
import ./spacing { Phase, Rhythm, Span, whole_gap }

// Gives new phases to the rhythms that take turns, and leaves the others as they are. All of them
// span one round, which lasts for `length`.
pub fn arrange(wanted: [Rhythm], length: Span, round: Round) -> List<Rhythm> {
  proved require length % round == 0
  proved require every rhythm in wanted {
    rhythm.period == length and is_pace(rhythm.checks, round)
  }

  claim terminates
  claim result.size == wanted.size and every i, rhythm in wanted {
    result[i].period == length
      and result[i].checks == rhythm.checks
      and (0 < rhythm.checks < round or result[i].phase == rhythm.phase)
  }

  turns = wanted.sum(rhythm => if rhythm.checks < round { i128(rhythm.checks) } else { 0 })
  var vacant = lanes(Size((turns + round - 1) / round), length, round)
  var placed = copy wanted

  // The fastest go first, so whatever they leave can be split to fit the rest.
  var size = round
  while size > 1 {
    size /= 2
    vacant = vacant.flat_map(rhythm => halves(rhythm))
    for i, rhythm in wanted {
      if rhythm.checks == size {
        placed[i] = vacant.pop() else panic("the lanes hold every turn")
      }
    }
  }

  placed
}

// Lanes that are spread evenly through the period. Each phase is a multiple of the round, so that
// halving it never rounds.
fn lanes(count: Size, length: Span, round: Round) -> List<Rhythm> {
  require round <= length

  List.filled_by(count, i => {
    middle = i128(2 * i + 1) * (whole_gap / round) / (2 * count)
    Rhythm { period: length, checks: round, phase: Phase(middle * round) }
  })
}

// A rhythm's odd checks, and then its even ones.
fn halves(rhythm: Rhythm) -> List<Rhythm> {
  even = Rhythm { ..rhythm, checks: rhythm.checks / 2, phase: rhythm.phase / 2 }
  [Rhythm { ..even, phase: even.phase + whole_gap / 2 }, even]
}
