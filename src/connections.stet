// The shortest permitted drives that connect one way to the others, by Dijkstra's algorithm.

import ./network { Direction, Network, Way, leads_on }

// A connection with a U-turn is only chosen if it saves more than this distance.
const u_turn_distance = 60.0

// A connection's length runs from the end of the origin to the start of `way`. `previous` is the
// index of the connection that this one extends, or none if `way` follows the origin directly.
pub type Connection {
  way: Way,
  previous: Size?,
  pub readonly length: F64,
  pub readonly u_turns: Int,
}

pub type Connections {
  pub readonly origin: Way,
  found: List<Connection>,
  by_way: Map<(Int, Direction), Size>,
}
  claim every connection in @found { connection.is_joined(@origin, @found) }

spec fn Connection.is_joined(self, origin: Way, found: [Connection]) -> Bool {
  match @previous {
    some(previous) => previous < found.size and found[previous].way.to == @way.from
    none => origin.to == @way.from
  }
}

pub spec fn Connections.keeps_to(self, network: Network) -> Bool {
  every connection in @found { network.has(connection.way) }
}

// Finds a connection to each way that starts within `limit` of the origin's end.
pub fn Connections.new(network: Network, origin: Way, limit: F64) -> Connections {
  claim identical(result.origin, origin) and result.keeps_to(network)

  var found = List<Connection>(), by_way = Map<(Int, Direction), Size>(), queue = Heap<Connection>()
  for way in network.exits_from(origin.to) {
    queue.push(
      Connection { way, previous: none, length: 0.0, u_turns: u_turns(origin, way) },
      is_better,
    )
  }

  while queue.pop(is_better) is some(connection) {
    invariant every other in queue.items() { other.is_joined(origin, found) }
    invariant every other in queue.items() { network.has(other.way) }

    if by_way.has(key(connection.way)) { continue }
    previous = found.size
    found.push(connection)
    by_way[key(connection.way)] = previous

    length = connection.length + connection.way.length
    if length > limit { continue }
    for way in network.exits_from(connection.way.to) {
      turns = connection.u_turns + u_turns(connection.way, way)
      queue.push(Connection { way, previous, length, u_turns: turns }, is_better)
    }
  }

  Connections { origin, found, by_way }
}

pub fn Connections.to(self, way: Way) -> Connection? { @found[try @by_way.get(key(way))] }

// Returns the ways that a truck enters on its connection to `way`, ending with that one.
pub fn Connections.ways_to(self, way: Way) -> List<Way>? {
  claim if result is some(ways) { leads_on(@origin, ways) }
  claim every network: Network {
    if result is some(ways) and @keeps_to(network) {
      every other in ways { network.has(other) }
    }
  }

  var connection = try @to(way), ways: List<Way> = [connection.way]
  while connection.previous is some(previous) {
    invariant connection.is_joined(@origin, @found)
      and ways.size > 0
      and ways[0].from == connection.way.from

    connection = @found[previous]
    ways.insert(0, connection.way)
  }

  ways
}

fn key(way: Way) -> (Int, Direction) { (way.block, way.direction) }

fn u_turns(from: Way, to: Way) -> Int {
  Int(from.block == to.block and from.direction != to.direction)
}

fn is_better(a: Connection, b: Connection) -> Bool {
  a.length + u_turn_distance * F64(a.u_turns) < b.length + u_turn_distance * F64(b.u_turns)
}
