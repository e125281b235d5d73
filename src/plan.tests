import ./towns { long_street }

fn entry(block: Int, side: Side = :forward, need: Int = 1) -> Entry { Entry { block, side, need } }

// Describes what's wrong with a plan of routes 7 and 3.
fn verdict(first: [Entry], second: [Entry]) -> Text {
  routes = [Route { id: 7, entries: first }, Route { id: 3, entries: second }]
  _ = Plan(long_street(), routes) catch PlanError(e) { return "route {e.route}: {e.fault}" }
  "accepted"
}

test "a faulty entry is refused, with its route" {
  expect verdict([entry(1)], [entry(2), entry(99)]) == "route 3: unknown_block(99)"
  expect verdict([entry(10, :backward)], []) == "route 7: wrong_way(10)"
  expect verdict([], [entry(1, need: each(0, -1, Int.min_value()))]) == "route 3: low_need(1)"
  expect verdict([entry(10, each(:forward, :either), each(1, Int.max_value()))], []) == "accepted"
}

test "two entries can only share a block if they take opposite directions" {
  (a, b) = (entry(1, each(Side.all)), entry(1, each(Side.all)))
  are_opposite = (a.side, b.side) is (:forward, :backward) | (:backward, :forward)
  expect verdict([a, entry(2), b], [])
    == if are_opposite { "accepted" } else { "route 7: overlap(1)" }
  expect verdict([a], [b]) == if are_opposite { "accepted" } else { "route 3: overlap(1)" }
}

test "a route's id can't be repeated, even by an empty route" {
  routes = [7, 3, 7].map(id => Route { id, entries: [] })
  expect Plan(long_street(), routes) fails PlanError { route: 7, fault: :repeated_route }
  expect Plan(long_street(), routes[..each(0..=2)]) succeeds
}

test "a lane belongs to the entry with its block and direction" {
  plan = Plan(long_street(), [
    Route { id: 7, entries: [entry(1), entry(2, :either)] },
    Route { id: 3, entries: [entry(1, :backward)] },
  ])

  expect plan.position(7) == 0 and plan.position(3) == 1 and plan.position(0) is none
  expect plan.owner(Lane { block: 1, direction: :forward }) == Place { route: 0, entry: 0 }
  expect plan.owner(Lane { block: 1, direction: :backward }) == Place { route: 1, entry: 0 }
  expect plan.owner(Lane { block: 2, direction: each(Direction.all) })
    == Place { route: 0, entry: 1 }
  expect plan.owner(Lane { block: 3, direction: :forward }) is none
}
