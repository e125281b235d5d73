import random
import ./towns { corner, odd_town, one_way, show_ways, village, way }

fn village_connection(origin: (Int, Int), goal: (Int, Int), limit: F64) -> Text {
  network = village()
  connections = Connections.new(network, way(network, origin.0, origin.1), limit)
  target = way(network, goal.0, goal.1)
  connection = connections.to(target) else return "none"
  ways = connections.ways_to(target) else return "no ways"
  "{show_ways(ways)}, {connection.length.round()} m, {connection.u_turns} U"
}

test village_connection {
  (1, 2), (2, 3), 0.0    => "2>3, 0 m, 0 U"
  (1, 2), (5, 6), 1000.0 => "2>5 5>6, 200 m, 0 U"
  (1, 2), (5, 6), 199.0  => "none"
  (4, 5), (2, 1), 1000.0 => "5>6 6>3 3>2 2>1, 600 m, 0 U"
  (3, 7), (3, 6), 1000.0 => "7>3 3>6, 200 m, 1 U"
  (3, 7), (8, 9), 9000.0 => "none"
}

test "a connection can lead back to its origin" {
  corners = [corner(1, 0.0, 0.0), corner(2, 30.0, 0.0), corner(3, 30.0, 40.0)]
  ring = Network.new(corners, [one_way(1, 2), one_way(2, 3), one_way(3, 1)])
  origin = way(ring, 1, 2)
  expect Connections.new(ring, origin, 100.0).ways_to(origin).map(ways => show_ways(ways))
    == "2>3 3>1 1>2"
}

// The least cost from the end of one way to the start of each, by trying every turn again and
// again.
fn plain_costs(ways: [Way], origin: Way) -> List<F64> {
  var costs = ways.map(way => turn_cost(origin, way))
  for _ in ways {
    for i, from in ways {
      for j, to in ways {
        costs[j] = min(costs[j], costs[i] + from.length + turn_cost(from, to))
      }
    }
  }

  costs
}

fn turn_cost(from: Way, to: Way) -> F64 {
  if from.to != to.from { return F64.infinity() }
  if from.block == to.block and from.direction != to.direction { 60.0 } else { 0.0 }
}

test "a connection is found if there is one, and it's the best" (seed: u32) {
  var rng = random.new(seed)
  network = odd_town(edit rng).network
  ways = List.filled_by(7, corner => copy network.exits_from(corner)).flat_map(exits => exits)
  origin = ways[rng.below(ways.size)]
  connections = Connections.new(network, origin, F64.infinity())
  for i, best in plain_costs(ways, origin) {
    if connections.to(ways[i]) is some(connection) {
      driven = [origin] + (connections.ways_to(ways[i]) else panic("a connection has ways"))
      expect driven.last() == ways[i]
      expect (connection.length + 60.0 * F64(connection.u_turns) - best).abs() < 0.001
      expect (driven[1..driven.size - 1].sum(way => way.length) - connection.length).abs() < 0.001
    } else {
      expect best == F64.infinity()
    }
  }
}
