// Spaces a source's checks evenly through a period. All times here are in microseconds.
//
// A source's first check comes a fixed fraction of a gap into the period, which is its phase. That
// staggers the sources, and it's also all that a handover needs. The gap between two plans is the
// end of one of the old plan's gaps and the start of one of the new plan's. The two fractions add
// up to one, so the gap is no longer than the longer of those two.

import ./allocation { Count }

// The length of a period or a gap.
pub type Span = Int where 1 <= it <= 1 << 60

const whole_gap = 1 << 32

pub type Phase = Int where 0 <= it < whole_gap

// A phase depends only on the source's id, so it's the same in every plan and after a restart.
// Changing this hash would break promises in a handover from an earlier release's plan.
pub fn phase_of(id: Str) -> Phase {
  // This is FNV-1a, and then one more round so that ids which differ only at the end are far apart.
  var hash: u64 = 0xcbf2_9ce4_8422_2325
  for byte in id.bytes { hash = (hash ^ u64(byte)) *% 0x100_0000_01b3 }
  Phase(((hash ^ (hash >> 32)) *% 0x9e37_79b9_7f4a_7c15) >> 32)
}

// The fewest checks in a period that leave no gap longer than `max_gap`.
pub fn checks_needed(period: Span, max_gap: Span) -> Count { period.ceil_div(max_gap) }

// One source's checks in one period.
pub data Rhythm { period: Span, checks: Count, phase: Phase } where checks <= period

// How long after the period's start a check is due. The first check has an index of 0.
pub fn Rhythm.offset(self, index: Int) -> Int {
  require 0 <= index < @checks

  shift = i128(@phase) * @period / whole_gap
  Int((i128(index) * @period + shift) / @checks)
}
