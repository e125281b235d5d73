// The shortest permitted routes onward from a way, by Dijkstra's algorithm.

import ./network { Direction, Network, Way }

// A route with a U-turn is only chosen if it saves more than this distance.
const u_turn_distance = 60.0

// A route's length runs from the end of the origin to the start of `way`. `previous` is the index
// of the route that this one extends, or none if `way` follows the origin directly.
pub type Route { way: Way, previous: Size?, pub readonly length: F64, pub readonly u_turns: Int }

pub type Routes { origin: Way, found: List<Route>, by_way: Map<(Int, Direction), Size> }

// Finds a route to each way that starts within `limit` of the origin's end.
pub fn Routes.new(network: Network, origin: Way, limit: F64) -> Routes {
  var routes = Routes { origin, found: [], by_way: Map() }, queue = Heap<Route>()
  for way in network.exits_from(origin.to) {
    queue.push(Route { way, previous: none, length: 0.0, u_turns: u_turns(origin, way) }, is_better)
  }

  while queue.pop(is_better) is some(route) {
    if routes.to(route.way) is not none { continue }
    previous = routes.found.size
    routes.found.push(route)
    routes.by_way[key(route.way)] = previous

    length = route.length + route.way.length
    if length > limit { continue }
    for way in network.exits_from(route.way.to) {
      turns = route.u_turns + u_turns(route.way, way)
      queue.push(Route { way, previous, length, u_turns: turns }, is_better)
    }
  }

  routes
}

pub fn Routes.to(self, way: Way) -> Route? { @found[try @by_way.get(key(way))] }

// Returns the ways that a truck enters on its route to `way`, ending with that one.
pub fn Routes.ways_to(self, way: Way) -> List<Way>? {
  var route = try @to(way), ways: List<Way> = [route.way]
  while route.previous is some(previous) {
    route = @found[previous]
    ways.push(route.way)
  }

  ways.reverse()
  ways
}

fn key(way: Way) -> (Int, Direction) { (way.block, way.direction) }

fn u_turns(from: Way, to: Way) -> Int {
  Int(from.block == to.block and from.direction != to.direction)
}

fn is_better(a: Route, b: Route) -> Bool {
  a.length + u_turn_distance * F64(a.u_turns) < b.length + u_turn_distance * F64(b.u_turns)
}
