// The shortest permitted routes onward from a way, by Dijkstra's algorithm.

import ./network { Direction, Network, Way, leads_on }

// A route with a U-turn is only chosen if it saves more than this distance.
const u_turn_distance = 60.0

// A route's length runs from the end of the origin to the start of `way`. `previous` is the index
// of the route that this one extends, or none if `way` follows the origin directly.
pub type Route { way: Way, previous: Size?, pub readonly length: F64, pub readonly u_turns: Int }

pub type Routes {
  pub readonly origin: Way,
  found: List<Route>,
  by_way: Map<(Int, Direction), Size>,
}
  claim every route in @found { route.is_joined(@origin, @found) }

spec fn Route.is_joined(self, origin: Way, found: [Route]) -> Bool {
  match @previous {
    some(previous) => previous < found.size and found[previous].way.to == @way.from
    none => origin.to == @way.from
  }
}

pub spec fn Routes.keeps_to(self, network: Network) -> Bool {
  every route in @found { network.has(route.way) }
}

// Finds a route to each way that starts within `limit` of the origin's end.
pub fn Routes.new(network: Network, origin: Way, limit: F64) -> Routes {
  claim identical(result.origin, origin) and result.keeps_to(network)

  var found = List<Route>(), by_way = Map<(Int, Direction), Size>(), queue = Heap<Route>()
  for way in network.exits_from(origin.to) {
    queue.push(Route { way, previous: none, length: 0.0, u_turns: u_turns(origin, way) }, is_better)
  }

  while queue.pop(is_better) is some(route) {
    invariant every other in queue.items() { other.is_joined(origin, found) }
    invariant every other in queue.items() { network.has(other.way) }

    if by_way.has(key(route.way)) { continue }
    previous = found.size
    found.push(route)
    by_way[key(route.way)] = previous

    length = route.length + route.way.length
    if length > limit { continue }
    for way in network.exits_from(route.way.to) {
      turns = route.u_turns + u_turns(route.way, way)
      queue.push(Route { way, previous, length, u_turns: turns }, is_better)
    }
  }

  Routes { origin, found, by_way }
}

pub fn Routes.to(self, way: Way) -> Route? { @found[try @by_way.get(key(way))] }

// Returns the ways that a truck enters on its route to `way`, ending with that one.
pub fn Routes.ways_to(self, way: Way) -> List<Way>? {
  claim if result is some(ways) { leads_on(@origin, ways) }
  claim every network: Network {
    if result is some(ways) and @keeps_to(network) {
      every other in ways { network.has(other) }
    }
  }

  var route = try @to(way), ways: List<Way> = [route.way]
  while route.previous is some(previous) {
    invariant route.is_joined(@origin, @found) and ways.size > 0 and ways[0].from == route.way.from

    route = @found[previous]
    ways.insert(0, route.way)
  }

  ways
}

fn key(way: Way) -> (Int, Direction) { (way.block, way.direction) }

fn u_turns(from: Way, to: Way) -> Int {
  Int(from.block == to.block and from.direction != to.direction)
}

fn is_better(a: Route, b: Route) -> Bool {
  a.length + u_turn_distance * F64(a.u_turns) < b.length + u_turn_distance * F64(b.u_turns)
}
