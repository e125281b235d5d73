// Lemmas about what a board's answers add up to, and that they don't depend on the passes' order.

part of board

pub proof fn lines_add_up(lines: [Line], route: Route, passes: [FleetPass]) {
  require are_lines_of(lines, route, passes)
  claim lines.sum(line => line.lifts) == route.entries.sum(entry => lifts_of(entry, passes))

  prove lines.map(line => line.lifts) == route.entries.map(entry => lifts_of(entry, passes))
}

pub proof fn same_states(route: Route, a: [FleetPass], b: [FleetPass]) {
  require is_permutation(a, b)
  claim states_of(route, a) == states_of(route, b)

  prove every entry in route.entries { state_of(entry, a) == state_of(entry, b) } by {
    same_facts(entry, a, b)
  }
}

pub proof fn same_lines(
  first: [Line],
  second: [Line],
  route: Route,
  a: [FleetPass],
  b: [FleetPass],
) {
  require is_permutation(a, b) and are_lines_of(first, route, a) and are_lines_of(second, route, b)
  claim first == second

  same_states(route, a, b)
  prove every i, line in first { line == second[i] } by {
    same_facts(route.entries[i], a, b)
    prove line.state == states_of(route, a)[i]
      and line.is_skipped == flags_of(states_of(route, a))[i]
  }
}

proof fn same_facts(entry: Entry, a: [FleetPass], b: [FleetPass]) {
  require is_permutation(a, b)
  claim lifts_of(entry, a) == lifts_of(entry, b)
  claim every coverage: Coverage? { has_pass(entry, a, coverage) == has_pass(entry, b, coverage) }
  claim every coverage: Coverage? {
    every first: Visit? {
      every second: Visit? {
        if is_last(first, entry, a, coverage) and is_last(second, entry, b, coverage) {
          first == second
        }
      }
    }
  }
}

pub proof fn same_extras(
  first: [Extra],
  second: [Extra],
  routes: [Route],
  a: [FleetPass],
  b: [FleetPass],
) {
  require is_permutation(a, b)
    and are_extras_of(first, routes, a)
    and are_extras_of(second, routes, b)
  claim first == second

  prove every lane: Lane { lifts_along(lane, a) == lifts_along(lane, b) }

  one_order(first, second)
}

// There's only one way to put some extras in order.
proof fn one_order(first: [Extra], second: [Extra]) {
  require are_in_order(first) and are_in_order(second)
  require every extra: Extra { first.has(extra) == second.has(extra) }
  claim first == second

  if first.size > 0 {
    prove second.has(first[first.size - 1]) and first.has(second[second.size - 1])
    prove first[first.size - 1] == second[second.size - 1]
    one_order(first[..first.size - 1], second[..second.size - 1])
  } else {
    prove if second.size > 0 { first.has(second[0]) }
  }
}
