fn demand(round: Round, weight: F64, changes: F64, least: Count = 0) -> Demand {
  Demand { weight, changes, least, most: 1 << 60, round }
}

test "tied sources move up in order" {
  expect choose_paces(List.filled(3, demand(8, 1.0, 1.0)), 1, 8) == [4, 2, 2]
}

test "checks that a large step can't use go to the best small ones" {
  promised = demand(8, 0.0, 1.0, least: 1)
  demands = [demand(8, 1e-6, 1.0), demand(8, 1e-5, 1.0), demand(8, 1.0, 1.0), promised]
  expect choose_paces(demands, 2, 8) == [2, 4, 8, 1]
}

test "a turn is given up if it takes the room of a whole check that gains more" {
  expect choose_paces([demand(4, 1.0, 40.0), demand(4, 0.05, 0.01)], 2, 4) == [8, 0]
}

test "a source with no weight keeps its slowest pace, even where whole checks are best" {
  light = demand(4, 0.05, 0.01)
  demands = [demand(4, 1.0, 40.0), light, light, light, demand(4, 0.0, 1.0, least: 2)]
  expect choose_paces(demands, 3, 4) == [8, 1, 1, 0, 2]
}

test "a huge budget is spent quickly, even on checks that gain too little for a float" {
  capped = Demand { ..demand(4, 1.0, 1.0), most: 8 }
  expect choose_paces([capped, demand(4, 1e-320, 1.0)], 1 << 50, 4) == [8, (1 << 52) - 8]
}

test "a source whose fastest pace is a turn leaves the rest to the others" {
  slow = Demand { ..demand(8, 1.0, 1.0), most: 2 }
  expect choose_paces([slow, demand(8, 1e-3, 1.0), demand(8, 1e-4, 1.0)], 2, 8) == [2, 8, 4]
  expect choose_paces([slow, Demand { ..slow, most: 0 }], 2, 8) == [2, 0]
}

test "a promised source that has to take turns keeps to them, even where whole checks are best" {
  slow = Demand { ..demand(4, 1.0, 1.0, least: 1), most: 2 }
  light = demand(4, 0.05, 0.01)
  expect choose_paces([demand(4, 1.0, 40.0), light, light, light, slow], 3, 4) == [8, 1, 1, 0, 2]
}
