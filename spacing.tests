fn Rhythm.offsets(self) -> List<Int> { List.filled_by(@checks, index => @offset(index)) }

expect Rhythm { round_length: 60, checks: 3, phase: 0 }.offsets() == [0, 20, 40]
expect Rhythm { round_length: 60, checks: 3, phase: whole_gap / 2 }.offsets() == [10, 30, 50]
expect Rhythm { round_length: 10, checks: 4, phase: whole_gap - 1 }.offsets() == [2, 4, 7, 9]

test "the longest round doesn't overflow" {
  rhythm = Rhythm { round_length: 1 << 60, checks: 1 << 60, phase: whole_gap - 1 }
  expect rhythm.offset((1 << 60) - 1) == (1 << 60) - 1
}

test "phases stay the same from one release to the next" {
  expect phase_of("news") == 2_820_864_519
  expect phase_of("") == 2_238_767_700
  expect phase_of("https://example.com/Café/feeds/all.xml?page=2") == 2_315_196_077
}

test "the phases of similar ids are spread evenly" {
  prefix = each("sensor-", "https://example.com/feeds/".repeat(4))
  var tenths = [0; 10]
  for n in 0..10_000 { tenths[phase_of("{prefix}{n}") * 10 / whole_gap] += 1 }
  expect tenths.all(count => 900 <= count <= 1100)
}

type Short = Int where 1 <= it <= 50

fn keeping(max_gap: Short, round_length: Short, extra: Short, phase: Phase) -> Rhythm {
  checks = min(paces.checks_needed(round_length, max_gap) + extra - 1, round_length)
  Rhythm { round_length, checks, phase }
}

test "a gap is kept across any plans" (max_gap: Short, plans: List<(Short, Short)>, phase: Phase) {
  var start = 0, latest = 0
  for (round_length, extra) in plans {
    for offset in keeping(max_gap, round_length, extra, phase).offsets() {
      expect 0 <= offset < round_length
      expect start + offset - latest <= max_gap
      latest = start + offset
    }

    start += round_length
  }
}
