// Spaces a source's checks evenly through a round. All times here are in microseconds.
//
// A source's first check comes a fixed fraction of a gap into the round, which is its phase. That
// staggers the sources, and it's also all that a handover needs. The gap between two plans is the
// end of one of the old plan's gaps and the start of one of the new plan's. The two fractions add
// up to one, so the gap is no longer than the longer of those two.
//
// A source that takes turns gets its phase from turns.stet, and may have another in the next plan.

import ./paces { Count, Span }

pub const whole_gap = 1 << 32

pub type Phase = Int where 0 <= it < whole_gap

// A phase depends only on the source's id, so it's the same in every plan and after a restart.
// Changing this hash would break promises in a handover from an earlier release's plan.
pub fn phase_of(id: Str) -> Phase {
  // This is FNV-1a, and then one more round so that ids which differ only at the end are far apart.
  var hash: u64 = 0xcbf2_9ce4_8422_2325
  for byte in id.bytes { hash = (hash ^ u64(byte)) *% 0x100_0000_01b3 }
  Phase(((hash ^ (hash >> 32)) *% 0x9e37_79b9_7f4a_7c15) >> 32)
}

// One source's checks in one round, after which they repeat.
pub data Rhythm { round_length: Span, checks: Count, phase: Phase } where checks <= round_length

// How long after the round's start a check is due. The first check has an index of 0.
pub fn Rhythm.offset(self, index: Int) -> Int {
  require 0 <= index < @checks

  claim never panics
  claim 0 <= result < @round_length

  shift = i128(@phase) * @round_length / whole_gap
  Int((i128(index) * @round_length + shift) / @checks)
}

// The time from a check to the next one, which after the last is the first of the next round.
pub spec fn Rhythm.gap_after(self, index: Int, next: Rhythm) -> Int {
  require 0 <= index < @checks and next.checks > 0

  if index + 1 < @checks {
    @offset(index + 1) - @offset(index)
  } else {
    @round_length + next.offset(0) - @offset(index)
  }
}

// While a rhythm repeats, each gap is within a microsecond of an equal share of the round.
pub proof fn gaps_are_even(rhythm: Rhythm, index: Int) {
  require 0 <= index < rhythm.checks

  spec gap = rhythm.gap_after(index, rhythm)
  claim (gap - 1) * rhythm.checks < rhythm.round_length < (gap + 1) * rhythm.checks
}

// Few enough checks are all at least `min_gap` apart, within a round and from one to the next.
pub proof fn checks_stay_apart(rhythm: Rhythm, min_gap: Span, first: Int, second: Int) {
  require rhythm.checks * min_gap <= rhythm.round_length
  require 0 <= first < rhythm.checks and 0 <= second < rhythm.checks

  spec apart = rhythm.offset(second) - rhythm.offset(first)
  claim if first < second { apart >= min_gap }
  claim rhythm.round_length + apart >= min_gap
}

// If the checks from `first` on don't have `min_gap` each before the next round's first, then one
// of their gaps is shorter than that.
pub proof fn some_gap_is_short(rhythm: Rhythm, min_gap: Span, first: Int) {
  require 0 <= first < rhythm.checks
  require rhythm.round_length + rhythm.offset(0) - rhythm.offset(first)
    < (rhythm.checks - first) * min_gap
  decreases rhythm.checks - first

  claim any index in 0..rhythm.checks { rhythm.gap_after(index, rhythm) < min_gap }

  if rhythm.gap_after(first, rhythm) >= min_gap { some_gap_is_short(rhythm, min_gap, first + 1) }
}

pub spec fn Rhythm.has_enough_for(self, max_gap: Span) -> Bool {
  @round_length <= @checks * max_gap
}

// Enough checks keep every gap, including the one into another rhythm of the same source.
pub proof fn gaps_are_kept(rhythm: Rhythm, next: Rhythm, max_gap: Span, index: Int) {
  require rhythm.has_enough_for(max_gap) and next.has_enough_for(max_gap)
  require rhythm.phase == next.phase and 0 <= index < rhythm.checks

  claim 0 < rhythm.gap_after(index, next) <= max_gap

  ends_keep_their_parts(rhythm, max_gap)
  ends_keep_their_parts(next, max_gap)
}

// The phase splits the promised gap in two. The wait for a round's first check fits in the first
// part, and the time after its last check fits in the second.
pub proof fn ends_keep_their_parts(rhythm: Rhythm, max_gap: Span) {
  require rhythm.has_enough_for(max_gap)

  spec first_part = rhythm.phase * max_gap / whole_gap
  claim rhythm.checks > 0 and rhythm.offset(0) <= first_part < max_gap
  claim rhythm.round_length - rhythm.offset(rhythm.checks - 1) <= max_gap - first_part

  spec rest = whole_gap - rhythm.phase
  prove rest * rhythm.round_length <= rest * rhythm.checks * max_gap
}

// The source is checked, but less than once in each period.
pub spec fn Rhythm.takes_turns(self, period: Int) -> Bool {
  @checks > 0 and @checks * period < @round_length
}

pub spec fn Rhythm.is_safe_for(self, max_gap: Span, period: Int) -> Bool {
  @has_enough_for(max_gap) and (not @takes_turns(period) or 2 * @round_length <= @checks * max_gap)
}

// If either rhythm takes turns, both have gaps of at most half the promise, so any phases keep it.
pub proof fn turns_can_move(rhythm: Rhythm, next: Rhythm, max_gap: Span, period: Int, index: Int) {
  require rhythm.is_safe_for(max_gap, period) and next.is_safe_for(max_gap, period)
  require rhythm.takes_turns(period) or next.takes_turns(period)
  require 0 <= index < rhythm.checks

  claim 0 < rhythm.gap_after(index, next) <= max_gap

  // Turns are over a period apart, so whole checks in every period are close enough too.
  prove 2 * period <= max_gap

  // The wait after the last check, and the one before the next round's first, each take half.
  ends_keep_half(rhythm, max_gap)
  ends_keep_half(next, max_gap)
}

proof fn ends_keep_half(rhythm: Rhythm, max_gap: Span) {
  require 2 * rhythm.round_length <= rhythm.checks * max_gap

  claim rhythm.checks > 0 and 2 * rhythm.offset(0) < max_gap
  claim 2 * (rhythm.round_length - rhythm.offset(rhythm.checks - 1)) <= max_gap + 1
}

// How many checks are due before this time, if the rhythm starts at 0 and keeps repeating.
pub spec fn Rhythm.due_before(self, time: Int) -> Int {
  opaque

  claim (result - 1) * @round_length < time * @checks - @shift() <= result * @round_length

  (time * @checks - @shift()).ceil_div(@round_length)
}

pub spec fn Rhythm.shift(self) -> Int { @phase * @round_length / whole_gap }

// How many checks are due in the stretch of time from `start` up to `start + span`.
pub spec fn Rhythm.due_in(self, start: Int, span: Int) -> Int {
  @due_before(start + span) - @due_before(start)
}

// A span that's a whole number of gaps holds that many checks, wherever it starts.
pub proof fn checks_come_round(rhythm: Rhythm, start: Int, span: Int, gaps: Int) {
  require span * rhythm.checks == gaps * rhythm.round_length

  claim rhythm.due_in(start, span) == gaps
}

// `due_before` counts the offsets that are before a time in the first round.
pub proof fn due_checks_are_earlier(rhythm: Rhythm, time: Int) {
  require 0 <= time <= rhythm.round_length

  claim 0 <= rhythm.due_before(time) <= rhythm.checks
  claim every index in 0..rhythm.checks {
    (rhythm.offset(index) < time) == (index < rhythm.due_before(time))
  }
}
