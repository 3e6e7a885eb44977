fn first_paces(round: Round, size: Int) -> List<Count> {
  var paces = List<Count>(), pace: Count = 0
  for _ in 0..size {
    paces.push(pace)
    pace += step_at(pace, round)
  }

  paces
}

expect first_paces(1, 4) == [0, 1, 2, 3]
expect first_paces(2, 5) == [0, 1, 2, 4, 6]
expect first_paces(8, 7) == [0, 1, 2, 4, 8, 16, 24]
expect first_paces(65_536, 20)[16..] == [32_768, 65_536, 131_072, 196_608]

test "a number of checks is rounded down to the nearest pace" {
  round = Round(1 << each(0..=5))
  paces = first_paces(round, 200)
  for checks in 0..200 {
    expect fastest_within(checks, round) == paces.filter(pace => pace <= checks).max()
  }
}

expect checks_needed(60, 20) == 3
expect checks_needed(60, 19) == 4
expect checks_needed(60, 1000) == 1

expect slowest_keeping(25, 60, 8) == 24
expect slowest_keeping(239, 60, 8) == 8
expect slowest_keeping(240, 60, 8) == 4
expect slowest_keeping(1 << 60, 60, 8) == 1
expect slowest_keeping(1 << 60, 60, 1) == 1

expect fastest_leaving(20, 60, 8) == 24
expect fastest_leaving(21, 60, 8) == 16
expect fastest_leaving(61, 60, 8) == 4
expect fastest_leaving(480, 60, 8) == 1
expect fastest_leaving(481, 60, 8) == 0
