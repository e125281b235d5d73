import ./towns { corner, one_way, show_ways, village, way }

fn village_route(origin: (Int, Int), goal: (Int, Int), limit: F64) -> Text {
  network = village()
  routes = Routes.new(network, way(network, origin.0, origin.1), limit)
  target = way(network, goal.0, goal.1)
  route = routes.to(target) else return "none"
  ways = routes.ways_to(target) else return "no ways"
  "{show_ways(ways)}, {route.length.round()} m, {route.u_turns} U"
}

test village_route {
  (1, 2), (2, 3), 0.0    => "2>3, 0 m, 0 U"
  (1, 2), (5, 6), 1000.0 => "2>5 5>6, 200 m, 0 U"
  (1, 2), (5, 6), 199.0  => "none"
  (4, 5), (2, 1), 1000.0 => "5>6 6>3 3>2 2>1, 600 m, 0 U"
  (3, 7), (3, 6), 1000.0 => "7>3 3>6, 200 m, 1 U"
  (3, 7), (8, 9), 9000.0 => "none"
}

test "a route can lead back to its origin" {
  corners = [corner(1, 0.0, 0.0), corner(2, 30.0, 0.0), corner(3, 30.0, 40.0)]
  ring = Network.new(corners, [one_way(1, 2), one_way(2, 3), one_way(3, 1)])
  origin = way(ring, 1, 2)
  expect Routes.new(ring, origin, 100.0).ways_to(origin).map(ways => show_ways(ways))
    == "2>3 3>1 1>2"
}
