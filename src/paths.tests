import ./network { Block }
import ./towns { corner, one_way, place, point, show_ways, street, village }

fn fix_at(network: Network, seconds: Int, east: F64, north: F64) -> Fix {
  Fix(network, point(east, north), Moment.from_seconds(seconds), 10.0) else panic("off the map")
}

fn Paths.go_to(edit self, network: Network, seconds: Int, east: F64, north: F64) -> Outcome {
  @advance(network, fix_at(network, seconds, east, north), @latest, Settings { longest_bridge: 1m })
}

fn show(legs: [Leg]) -> Text { show_ways(legs.map(leg => leg.way)) }

// Follows fixes that are 10 s apart.
fn follow(network: Network, places: [(F64, F64)]) -> Paths {
  var paths = Paths(fix_at(network, 0, places[0].0, places[0].1), proof_only(none))
  for i in 1..places.size {
    if paths.go_to(network, 10 * i, places[i].0, places[i].1) != :went_on { panic("lost") }
  }

  paths
}

test "a block is settled once the truck has clearly left it" {
  network = village()
  var paths = follow(network, [(50.0, 4.0), (120.0, -6.0), (195.0, 8.0)])
  expect paths.settle().is_empty()
  for i in 1..=3 {
    expect paths.go_to(network, 20 + 10 * i, 205.0, 55.0 * F64(i)) == :went_on
  }

  expect show(paths.settle()) == "1>2"
  expect paths.settle().is_empty() and show(paths.end()) == "2>5"
}

test "nothing is settled while two parallel streets both fit, and later reports can overturn the lead" {
  // Block 23 runs 20 m south of block 24, until they part at 400 m.
  corners = [
    corner(1, -200.0, 0.0),
    corner(2, 0.0, 0.0),
    corner(3, 200.0, -10.0),
    corner(4, 200.0, 10.0),
    corner(5, 400.0, -300.0),
    corner(6, 400.0, 300.0),
  ]
  south = Block { ..street(3, 5), bends: [place(400.0, -10.0)] }
  north = Block { ..street(4, 6), bends: [place(400.0, 10.0)] }
  network = Network.new(corners, [street(1, 2), street(2, 3), street(2, 4), south, north])

  var paths = follow(network, List.filled_by(7, i => (-130.0 + 80.0 * F64(i), 3.0)))
  expect show(paths.settle()) == "1>2"
  expect show(paths.end()) == "2>4 4>6"
  expect paths.go_to(network, 70, 400.0, -80.0) == :went_on
  expect paths.settle().is_empty()  // One report could be a stray.
  expect paths.go_to(network, 80, 400.0, -160.0) == :went_on
  expect paths.go_to(network, 90, 400.0, -240.0) == :went_on
  expect show(paths.settle()) == "2>3"
}

test "a one-way street is passed over for one that's farther from the reports" {
  corners = [
    corner(1, 0.0, 0.0),
    corner(2, 400.0, 0.0),
    corner(3, 0.0, 15.0),
    corner(4, 400.0, 15.0),
  ]
  network = Network.new(corners, [one_way(2, 1), one_way(3, 4)])
  expect show(follow(network, [(50.0, 0.0), (120.0, 0.0), (190.0, 0.0)]).end()) == "3>4"
}

test "a truck that waits at a corner doesn't visit the side street" {
  waiting = [(195.0, 12.0), (208.0, -5.0), (199.0, 22.0), (188.0, 3.0), (203.0, 17.0)]
  paths = follow(village(), [(50.0, 0.0), (130.0, 0.0)] + waiting + [(260.0, 0.0), (330.0, 0.0)])
  expect show(paths.end()) == "1>2 2>3"
}

test "a block that had no report is filled in, and takes no time" {
  network = village()
  var paths = follow(network, [(100.0, 0.0), (150.0, 0.0)])
  expect paths.go_to(network, 40, 450.0, 0.0) == :went_on
  expect paths.end().map(leg => (leg.way.block, leg.entered.seconds(), leg.left.seconds()))
    == [(12, 0, 25), (23, 25, 25), (37, 25, 40)]
}

test "no path begins off the map, or goes on to a street that it can't reach" {
  network = village()
  expect Fix(network, point(100.0, 100.0), Moment.epoch(), 10.0) is none
  var paths = follow(network, [(450.0, 0.0), (550.0, 0.0)])
  expect paths.go_to(network, 50, 900.0, 0.0) == :took_as_lost
  expect paths.go_to(network, 80, 900.0, 0.0) == :ended(:signal_gap)
  expect show(paths.end()) == "3>7"
}

test "reports that jump to another street and back are ignored" {
  strays = List.filled(each(1, 2), each((100.0, 200.0), (0.0, 190.0), (900.0, 0.0)))
  paths = follow(village(), [(30.0, 0.0), (80.0, 0.0)] + strays + [(260.0, 0.0), (330.0, 0.0)])
  expect show(paths.end()) == "1>2 2>3"
}

fn show_extents(legs: [Leg]) -> Text {
  legs
    .map(leg => "{show_ways([leg.way])} {if leg.is_partial { "part" } else { "whole" }}")
    .join(", ")
}

test "a truck can turn around in the middle of a block, or at a dead end" {
  (turn, extent) = each((510.0, "part"), (595.0, "whole"))
  places = [205.0, 280.0, 360.0, 440.0, turn, 440.0, 360.0, 280.0].map(east => (east, 0.0))
  expect show_extents(follow(village(), places).end())
    == "2>3 whole, 3>7 {extent}, 7>3 {extent}, 3>2 part"
}

test "a path that begins in the middle of a block has only part of it" {
  expect show_extents(follow(village(), [(450.0, 0.0), (520.0, 0.0), (595.0, 0.0)]).end())
    == "3>7 part"
}

test "a block that loops back to its own corner can be driven twice" {
  bends = [place(100.0, 0.0), place(100.0, 100.0), place(0.0, 100.0)]
  network = Network.new([corner(1, 0.0, 0.0)], [Block { ..street(1, 1), bends }])
  lap: List<(F64, F64)> = [(50.0, 0.0), (100.0, 50.0), (50.0, 100.0), (0.0, 50.0)]
  legs = follow(network, lap + lap).end()
  expect legs.size == 2 and legs.all(leg => leg.way.direction == :forward)
}

test "a path is only dropped once it's far less likely than the best" {
  path = follow(village(), [(50.0, 0.0)]).alive[0]
  var paths = [17.0, 3.0, 17.1, 3.0, 9.0].map(cost => Path { ..path, cost })
  drop_unlikely(edit paths)
  expect paths.map(kept => kept.cost) == [14.0, 0.0, 0.0, 6.0]
}

test "a block that loops is followed alike in both directions" {
  bends = [place(100.0, 0.0), place(100.0, 100.0), place(0.0, 100.0)]
  network = Network.new([corner(1, 0.0, 0.0)], [Block { ..street(1, 1), bends }])
  lap: List<(F64, F64)> = [(50.0, 0.0), (100.0, 50.0), (50.0, 100.0), (0.0, 50.0)]
  places = lap + lap[..1]
  for (direction, route) in [(Direction.forward, places), (Direction.backward, places.reversed())] {
    expect follow(network, route).end().map(leg => leg.way.direction) == [direction, direction]
  }
}
