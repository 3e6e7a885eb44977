fn demand(round: Round, weight: F64, changes: F64, least: Count = 0) -> Demand {
  Demand { weight, changes, least, most: 1 << 60, round }
}

// Sources with the same demand are taken to be alike.
fn paces_for(demands: [Demand], budget: Int, round: Round) -> List<Count> {
  likenesses = demands.map(one => {
    first = demands.find(one) else panic("it's in the list")
    alike.Likeness { weight: u64(first), rate: 0, max_gap: none, min_gap: none }
  })

  choose_paces(demands, Grouping.of(demands, likenesses), budget, round)
}

test "tied sources move up in order" {
  expect paces_for(List.filled(3, demand(8, 1.0, 1.0)), 1, 8) == [4, 2, 2]
}

test "checks that a large step can't use go to the best small ones" {
  promised = demand(8, 0.0, 1.0, least: 1)
  demands = [demand(8, 1e-6, 1.0), demand(8, 1e-5, 1.0), demand(8, 1.0, 1.0), promised]
  expect paces_for(demands, 2, 8) == [2, 4, 8, 1]
}

test "a turn is given up if it takes the room of a whole check that gains more" {
  expect paces_for([demand(4, 1.0, 40.0), demand(4, 0.05, 0.01)], 2, 4) == [8, 0]
}

test "a source with no weight keeps its slowest pace, even where whole checks are best" {
  light = demand(4, 0.05, 0.01)
  demands = [demand(4, 1.0, 40.0), light, light, light, demand(4, 0.0, 1.0, least: 2)]
  expect paces_for(demands, 3, 4) == [8, 1, 1, 0, 2]
}

test "a huge budget is spent quickly, even on checks that gain too little for a float" {
  capped = Demand { ..demand(4, 1.0, 1.0), most: 8 }
  expect paces_for([capped, demand(4, 1e-320, 1.0)], 1 << 50, 4) == [8, (1 << 52) - 8]
}

test "a source whose fastest pace is a turn leaves the rest to the others" {
  slow = Demand { ..demand(8, 1.0, 1.0), most: 2 }
  expect paces_for([slow, demand(8, 1e-3, 1.0), demand(8, 1e-4, 1.0)], 2, 8) == [2, 8, 4]
  expect paces_for([slow, Demand { ..slow, most: 0 }], 2, 8) == [2, 0]
}

test "a promised source that has to take turns keeps to them, even where whole checks are best" {
  slow = Demand { ..demand(4, 1.0, 1.0, least: 1), most: 2 }
  light = demand(4, 0.05, 0.01)
  expect paces_for([demand(4, 1.0, 40.0), light, light, light, slow], 3, 4) == [8, 1, 1, 0, 2]
}
