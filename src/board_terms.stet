// The terms that a board's claims use. They say what each answer should be, going by just the plan
// and the list of recorded passes.

part of board

spec fn are_tallies_of(tallies: [List<Tally>], routes: [Route], passes: [FleetPass]) -> Bool {
  tallies.size == routes.size and every r, route in routes {
    tallies[r].size == route.entries.size
      and every e, entry in route.entries { tallies[r][e].is_of(entry, passes) }
  }
}

pub spec fn lifts_along(lane: Lane, passes: [FleetPass]) -> Int {
  passes.sum(pass => if pass.block == lane.block and pass.direction == lane.direction {
    pass.served_lifts()
  } else {
    0
  })
}

// The lifts so far of the entry or the extra that this lane counts for.
spec fn Board.sum_for(self, lane: Lane) -> Int {
  place = @plan.owner(lane) else return lifts_along(lane, @history)
  lifts_of(@plan.routes[place.route].entries[place.entry], @history)
}

pub spec fn has_id(passes: [FleetPass], shift: Int, number: Int) -> Bool {
  any pass in passes { pass.shift == shift and pass.number == number }
}

pub spec fn is_faulty(pass: FleetPass, network: Network) -> Bool {
  network.is_one_way(pass.block) is none
    or (network.is_one_way(pass.block) == true and pass.direction == :backward)
    or pass.number < 1
    or pass.lifts < 0
    or (pass.coverage == :served and pass.lifts == 0)
    or (pass.coverage == :driven and pass.lifts > 0)
}

pub spec fn has_entry(routes: [Route], id: Int, block: Int, side: Side) -> Bool {
  any route in routes {
    route.id == id and any entry in route.entries { entry.block == block and entry.side == side }
  }
}

// Whether the entry with this block and side is collected, and wouldn't be with this need.
pub spec fn would_reopen(
  routes: [Route],
  passes: [FleetPass],
  block: Int,
  side: Side,
  need: Int,
) -> Bool {
  any route in routes {
    any entry in route.entries {
      entry.block == block
        and entry.side == side
        and state_of(entry, passes) == :collected
        and state_of(Entry { block, side, need }, passes) != :collected
    }
  }
}

// Whether the routes are as they were before, except that the entry that's named has this need.
pub spec fn have_new_need(
  routes: [Route],
  before: [Route],
  id: Int,
  block: Int,
  side: Side,
  need: Int,
) -> Bool {
  routes.size == before.size and every r, route in before {
    routes[r].id == route.id
      and routes[r].entries.size == route.entries.size
      and every e, entry in route.entries {
        is_named = route.id == id and entry.block == block and entry.side == side
        routes[r].entries[e] == if is_named { Entry { block, side, need } } else { entry }
      }
  }
}

// Whether these are the route's lines, once these passes have been recorded.
pub spec fn are_lines_of(lines: [Line], route: Route, passes: [FleetPass]) -> Bool {
  lines.size == route.entries.size
    and (every i, line in lines { line.is_of(route.entries[i], passes) })
    and lines.map(line => line.state) == states_of(route, passes)
    and lines.map(line => line.is_skipped) == flags_of(states_of(route, passes))
}

spec fn Line.is_of(self, entry: Entry, passes: [FleetPass]) -> Bool {
  @entry == entry
    and @lifts == lifts_of(entry, passes)
    and is_last(
      @last_visit,
      entry,
      passes,
      if has_pass(entry, passes, :served) { :served } else { none },
    )
}

pub spec fn state_of(entry: Entry, passes: [FleetPass]) -> State {
  if lifts_of(entry, passes) >= entry.need { return :collected }
  if has_pass(entry, passes, :in_gap) { return :unsure }
  if lifts_of(entry, passes) > 0 { return :begun }
  if has_pass(entry, passes, none) { :passed } else { :waiting }
}

spec fn is_in_short_run(states: [State], at: Int) -> Bool {
  any from in 0..=at {
    any until in at + 1..states.size { is_short_run(states, from, until) }
  }
}

// Whether these are one to five uncollected entries, with a collected one directly after them, and
// a collected one or the route's start directly before them.
spec fn is_short_run(states: [State], from: Int, until: Int) -> Bool {
  0 <= from < until < states.size
    and until - from <= 5
    and (every i in from..until { states[i] != :collected })
    and states[until] == :collected
    and (from == 0 or states[from - 1] == :collected)
}

pub spec fn Progress.is_of(self, route: Route, passes: [FleetPass]) -> Bool {
  states = states_of(route, passes)
  @route == route.id and @counts(states, flags_of(states))
}

spec fn Progress.counts(self, states: [State], flags: [Bool]) -> Bool {
  @collected == states.count_of(:collected)
    and @unsure == states.count_of(:unsure)
    and @begun == states.count_of(:begun)
    and @passed == states.count_of(:passed)
    and @waiting == states.count_of(:waiting)
    and @skipped == flags.count_of(true)
}

spec fn states_of(route: Route, passes: [FleetPass]) -> [State] {
  route.entries.map(entry => state_of(entry, passes))
}

spec fn flags_of(states: [State]) -> [Bool] {
  range_list(0, states.size).map(i => states[i] != :unsure and is_in_short_run(states, i))
}

// Whether these are just the lanes that have lifts and no entry, in order.
pub spec fn are_extras_of(extras: [Extra], routes: [Route], passes: [FleetPass]) -> Bool {
  (every extra: Extra {
    extras.has(extra)
      == (extra.lifts > 0
        and extra.lifts == lifts_along(extra.lane, passes)
        and not is_planned(extra.lane, routes))
  }) and are_in_order(extras)
}

spec fn are_in_order(extras: [Extra]) -> Bool {
  every j, later in extras {
    every earlier in extras[..j] { comes_before(earlier.lane, later.lane) }
  }
}

spec fn is_planned(lane: Lane, routes: [Route]) -> Bool {
  any route in routes {
    any entry in route.entries { entry.takes(lane) }
  }
}

spec fn comes_before(a: Lane, b: Lane) -> Bool {
  a.block < b.block or (a.block == b.block and a.direction == :forward and b.direction == :backward)
}

pub spec fn Board.planned_lifts(self) -> Int {
  @plan.routes.sum(route => route.entries.sum(entry => lifts_of(entry, @history)))
}
