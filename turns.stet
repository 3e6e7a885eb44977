// Times the checks of sources that take turns, so that they never crowd into one period.
//
// A lane is one check in every period, always at the same offset. So a stretch of one period holds
// exactly one of its checks, wherever it starts. Sources take turns by sharing a lane: it's split
// into its even and odd checks, and those are split again, until the parts are the right size.

part proofs/stretches

import ./paces { Count, Round, Span, is_pace }
import ./spacing { Phase, Rhythm, whole_gap }

// Gives new phases to the rhythms that take turns, and leaves the others as they are.
pub fn arrange(wanted: [Rhythm], period: Span, round: Round) -> List<Rhythm> {
  proved require period * round <= 1 << 60
  proved require every rhythm in wanted {
    rhythm.round_length == period * round and is_pace(rhythm.checks, round)
  }

  claim terminates
  claim result.size == wanted.size
    and every i, rhythm in wanted { is_timed(result[i], rhythm, round) }
  claim every start: Int {
    load(result, start, period) * round < checks_in(wanted) + round
  }

  // A source that takes turns has no checks until it's handed a part of a lane.
  var placed = wanted.map(rhythm => {
    if rhythm.checks < round { Rhythm { ..rhythm, checks: 0 } } else { rhythm }
  })

  proof totals_differ(placed, wanted, round)
  turns = total(wanted) - total(placed)
  var vacant = lanes(Size((turns + round - 1) / round), period * round, round)

  prove every start: Int {
    load(placed + vacant, start, period) * round < checks_in(wanted) + round
  } by {
    whole_checks_are_level(placed, start, period, round)
    whole_checks_are_level(vacant, start, period, round)
  }

  // The fastest go first, so whatever they leave can be split to fit the rest.
  var size = round
  while size > 1 {
    invariant size <= round and are_parts(vacant, period * round, size)
    invariant placed.size == wanted.size and every i, rhythm in wanted {
      if 0 < rhythm.checks < size {
        placed[i].checks == 0
      } else {
        is_timed(placed[i], rhythm, round)
      }
    }

    invariant checks_in(placed) + vacant.size * size >= checks_in(wanted)
    invariant every start: Int {
      load(placed + vacant, start, period) * round < checks_in(wanted) + round
    }

    decreases size

    vacant = split(vacant, period * round, size)
    size /= 2
    hand_out(wanted, size, edit vacant, edit placed)
  }

  prove every start: Int { load(vacant, start, period) >= 0 } by {
    load_is_a_count(vacant, start, period)
  }

  placed
}

fn total(rhythms: [Rhythm]) -> i128 {
  claim result == checks_in(rhythms)

  rhythms.sum(rhythm => i128(rhythm.checks))
}

// Lanes that are spread evenly through the period. Each phase is a multiple of the round, so that
// halving it never rounds.
fn lanes(count: Size, round_length: Span, round: Round) -> List<Rhythm> {
  require round <= round_length

  claim result.size == count and are_parts(result, round_length, round)

  List.filled_by(count, i => {
    middle = i128(2 * i + 1) * (whole_gap / round) / (2 * count)
    Rhythm { round_length, checks: round, phase: Phase(middle * round) }
  })
}

// Splits each part of a lane into its odd checks and its even ones.
fn split(parts: [Rhythm], round_length: Span, size: Round) -> List<Rhythm> {
  proved require size > 1 and are_parts(parts, round_length, size)

  claim result.size == 2 * parts.size and are_parts(result, round_length, size / 2)
  claim have_same_load(result, parts)

  var halves = List<Rhythm>()
  for i, whole in parts {
    invariant halves.size == 2 * i and are_parts(halves, round_length, size / 2)
    invariant have_same_load(halves, parts[..i])

    even = Rhythm { round_length, checks: size / 2, phase: whole.phase / 2 }
    odd = Rhythm { ..even, phase: even.phase + whole_gap / 2 }
    prove every start: Int {
      every span: Span {
        whole.due_in(start, span) == odd.due_in(start, span) + even.due_in(start, span)
      }
    } by {
      halves_add_up(whole, even, odd, start)
      halves_add_up(whole, even, odd, start + span)
    }

    halves.push(odd)
    halves.push(even)
  }

  halves
}

// Gives a vacant part of a lane to each source that wants `size` checks.
fn hand_out(wanted: [Rhythm], size: Round, edit vacant: List<Rhythm>, edit placed: List<Rhythm>) {
  proved require placed.size == wanted.size and every i, rhythm in wanted {
    placed[i].checks <= rhythm.checks and (rhythm.checks != size or placed[i].checks == 0)
  }

  proved require every one in vacant { one.checks == size }
  proved require checks_in(placed) + vacant.size * size >= checks_in(wanted)

  claim placed.size == wanted.size and every i, rhythm in wanted {
    if rhythm.checks == size { (old vacant).has(placed[i]) } else { placed[i] == (old placed)[i] }
  }

  claim vacant.is_prefix_of(old vacant)
  claim have_same_load(placed + vacant, old placed + old vacant)
  claim checks_in(placed) + vacant.size * size >= checks_in(wanted)

  for i, rhythm in wanted {
    invariant placed.size == wanted.size and every j in 0..wanted.size {
      if j < i and wanted[j].checks == size {
        (old vacant).has(placed[j])
      } else {
        placed[j] == (old placed)[j]
      }
    }

    invariant vacant.is_prefix_of(old vacant)
    invariant have_same_load(placed + vacant, old placed + old vacant)
    invariant checks_in(placed) + vacant.size * size >= checks_in(wanted)

    if rhythm.checks == size {
      proof falls_short(placed, wanted, i)
      prove vacant.size > 0
      prove every start: Int {
        every span: Span { placed[i].due_in(start, span) == 0 }
      }

      placed[i] = vacant.pop() else panic("the lanes hold every turn")
    }
  }
}

// The claims above are written in terms of these definitions.

pub spec fn checks_in(rhythms: [Rhythm]) -> Int { rhythms.sum(rhythm => rhythm.checks) }

// How many checks of all these rhythms fall in the stretch from `start` up to `start + span`.
pub spec fn load(rhythms: [Rhythm], start: Int, span: Int) -> Int {
  rhythms.sum(rhythm => rhythm.due_in(start, span))
}

spec fn have_same_load(a: [Rhythm], b: [Rhythm]) -> Bool {
  every start: Int {
    every span: Span { load(a, start, span) == load(b, start, span) }
  }
}

// The rhythm is the one that was wanted, but for its phase if it takes turns.
pub spec fn is_timed(rhythm: Rhythm, wanted: Rhythm, round: Round) -> Bool {
  rhythm.round_length == wanted.round_length
    and rhythm.checks == wanted.checks
    and (0 < wanted.checks < round or rhythm.phase == wanted.phase)
}

spec fn are_parts(parts: [Rhythm], round_length: Int, size: Round) -> Bool {
  every one in parts {
    one.round_length == round_length and one.checks == size and one.phase % size == 0
  }
}
