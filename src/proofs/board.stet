// Lemmas about what a board's answers add up to, and that they don't depend on the passes' order.

part of board

pub proof fn lines_add_up(lines: [Line], route: Route, passes: [FleetPass]) {
  require are_lines_of(lines, route, passes)
  claim lines.sum(line => line.lifts) == route.entries.sum(entry => lifts_of(entry, passes))
}

pub proof fn same_states(route: Route, a: [FleetPass], b: [FleetPass]) {
  require is_permutation(a, b)
  claim states_of(route, a) == states_of(route, b)
}

pub proof fn same_lines(
  first: [Line],
  second: [Line],
  route: Route,
  a: [FleetPass],
  b: [FleetPass],
) {
  require is_permutation(a, b) and are_lines_of(first, route, a) and are_lines_of(second, route, b)
  claim first == second

  same_states(route, a, b)
}

pub proof fn same_extras(
  first: [Extra],
  second: [Extra],
  routes: [Route],
  a: [FleetPass],
  b: [FleetPass],
) {
  require is_permutation(a, b)
    and are_extras_of(first, routes, a)
    and are_extras_of(second, routes, b)
  claim first == second

  one_order(first, second)
}

// There's only one way to put some extras in order.
proof fn one_order(first: [Extra], second: [Extra]) {
  require are_in_order(first) and are_in_order(second)
  require every extra: Extra { first.has(extra) == second.has(extra) }
  claim first == second

  if first.size > 0 {
    // Both lists end with the greatest.
    prove first[first.size - 1] == second[second.size - 1]
    one_order(first[..first.size - 1], second[..second.size - 1])
  }
}
