// Holds the fleet's passes against the day's plan.

part board_terms, proofs/board

import ./network { Network }
import ./plan { Entry, Lane, Plan, PlanError, Route, Side, is_sound }
import ./tally { FleetPass, State, Tally, Visit, has_pass, is_last, lifts_of }

// A longer run of uncollected entries isn't flagged as skipped.
const longest_skip = 5

// A pass has `bad_lifts` if they're negative, or it's served with none or driven with some.
// `too_many_lifts` means that the sum that they'd be added to wouldn't fit in an Int.
pub type PassError = unknown_block | wrong_way | bad_number | bad_lifts | too_many_lifts

pub type RouteError = | unknown_route

// `already_collected` means that the entry is collected, and its lifts don't reach the new need.
pub type NeedError = unknown_route | unknown_entry | low_need | already_collected

// How an entry stands.
pub data Line { entry: Entry, state: State, lifts: Int, last_visit: Visit?, is_skipped: Bool }

// How many of a route's entries are in each state. The skipped ones are in those counts too.
pub data Progress {
  route: Int,
  collected: Size,
  unsure: Size,
  begun: Size,
  passed: Size,
  waiting: Size,
  skipped: Size,
}

// The lifts of the served passes along a lane that no entry takes.
pub data Extra { lane: Lane, lifts: Int }

// `tallies` has one for each entry, in the shape of the plan. Of the passes themselves, only the
// shifts and numbers are kept. `history` is every pass that has been recorded.
pub type Board {
  pub readonly plan: Plan,
  tallies: List<List<Tally>>,
  unplanned: Map<Lane, Int>,
  recorded: Set<(Int, Int)>,
  pub readonly history: ProofOnly<List<FleetPass>>,
}
  claim are_tallies_of(@tallies, @plan.routes, @history)
  claim every lane: Lane {
    (@unplanned.get(lane) else 0)
      == if @plan.owner(lane) is none { lifts_along(lane, @history) } else { 0 }
  }
  claim every _, lifts in @unplanned { lifts > 0 }
  claim every shift: Int {
    every number: Int {
      @recorded.has((shift, number)) == has_id(@history, shift, number)
    }
  }

  // No lift is lost, and none counts twice.
  claim @tallies.sum(row => row.sum(tally => tally.lifts)) + @unplanned.values().sum()
    == @history.sum(pass => pass.served_lifts())

export fn Board.new(network: Network, routes: [Route]) -> Board fails PlanError {
  claim succeeds == is_sound(routes, network)
  claim if succeeds { result.plan.routes == routes and result.history.size == 0 }

  Board {
    plan: Plan(network, routes),
    tallies: routes.map(route => List.filled(route.entries.size, Tally {})),
    unplanned: Map(),
    recorded: Set(),
    history: proof_only([]),
  }
}

// Returns false if the pass is a repeat. Every call has to pass the network that the board was made
// from.
export fn Board.record(edit self, network: Network, pass: FleetPass) -> Bool fails PassError {
  spec is_repeat = has_id(old @history, pass.shift, pass.number)
  claim if succeeds { result == not is_repeat }
  claim if succeeds and result {
    @history == old @history + [pass]
  } else {
    identical(self, old self)
  }

  claim identical(@plan, old @plan)

  // A faulty pass is refused, and no other is unless its lifts couldn't be added up.
  spec is_too_much = (old self).sum_for(pass.lane()) + pass.served_lifts() > Int.max_value()
  claim fails == (is_faulty(pass, network) or (not is_repeat and is_too_much))

  check(pass, network)
  if @recorded.has((pass.shift, pass.number)) { return false }

  lane = pass.lane()
  if @plan.owner(lane) is some(place) {
    edit tally = @tallies[place.route][place.entry]
    check_room(tally.lifts, pass)
    tally.add(pass)
  } else if pass.coverage == :served {
    check_room(@unplanned.get(lane) else 0, pass)
    @unplanned.get_or_insert(lane, 0) += pass.lifts
  }

  @recorded.add((pass.shift, pass.number))
  @history = proof_only(@history + [pass])
  true
}

// The side is the one in the plan, so only `either` names an entry that takes both directions.
export fn Board.change_need(edit self, id: Int, block: Int, side: Side, need: Int) fails NeedError {
  claim @history == old @history
  claim if succeeds {
    have_new_need(@plan.routes, old @plan.routes, id, block, side, need)
  } else {
    identical(self, old self)
  }

  // A change is refused for just these reasons, and the first that applies is the one that's given.
  claim if not (any route in old @plan.routes { route.id == id }) {
    fails :unknown_route
  } else if not has_entry(old @plan.routes, id, block, side) {
    fails :unknown_entry
  } else if need < 1 {
    fails :low_need
  } else if would_reopen(old @plan.routes, old @history, block, side, need) {
    fails :already_collected
  } else {
    succeeds
  }

  position = @plan.position(id) else fail :unknown_route
  place = @plan.find(position, block, side) else fail :unknown_entry
  if need < 1 { fail :low_need }

  // A collected entry has to stay collected.
  lifts = @tallies[place.route][place.entry].lifts
  if @plan.entry(place).need <= lifts < need { fail :already_collected }

  @plan.set_need(place, need)
}

// Returns a route's entries in working order. It isn't optional, since C leaves the list's pointer
// unset in a none, and Go's garbage collector would follow that.
export fn Board.route(self, id: Int) -> List<Line> fails RouteError {
  claim succeeds == any route in @plan.routes { route.id == id }
  claim every route in @plan.routes {
    if route.id == id { succeeds and are_lines_of(result, route, @history) }
  }

  @lines(@plan.position(id) else fail :unknown_route)
}

// The routes are in the plan's order.
export fn Board.summary(self) -> List<Progress> {
  claim result.size == @plan.routes.size
  claim every r, route in @plan.routes { result[r].is_of(route, @history) }

  List.filled_by(@plan.routes.size, i => progress(@plan.routes[i].id, @lines(i)))
}

// They're in the order of their blocks' ids, with forward first.
export fn Board.extras(self) -> List<Extra> {
  claim are_extras_of(result, @plan.routes, @history)
  claim result.sum(extra => extra.lifts) + @planned_lifts()
    == @history.sum(pass => pass.served_lifts())

  var extras = @unplanned.map((lane, lifts) => Extra { lane, lifts })
  extras.sort_by(extra => (extra.lane.block, extra.lane.direction == :backward))
  extras
}

fn Board.lines(self, position: Size) -> List<Line> {
  proved require position < @plan.routes.size
  claim are_lines_of(result, @plan.routes[position], @history)

  entries = @plan.routes[position].entries
  var lines = List.filled_by(entries.size, i => {
    (entry, tally) = (entries[i], @tallies[position][i])
    Line {
      entry,
      state: tally.state(entry.need),
      lifts: tally.lifts,
      last_visit: tally.last_visit(),
      is_skipped: false,
    }
  })

  flag_skipped(edit lines)
  lines
}

fn flag_skipped(edit lines: [Line]) {
  spec states = (old lines).map(line => line.state)
  proved require every line in lines { not line.is_skipped }
  claim every i, line in lines {
    line
      == Line { ..(old lines)[i], is_skipped: line.state != :unsure and is_in_short_run(states, i) }
  }

  var start = 0  // This is where the current run of uncollected entries begins.
  for end in 0..lines.size {
    invariant 0 <= start <= end and (start == 0 or states[start - 1] == :collected)
    invariant every i in start..end { states[i] != :collected }
    invariant every i, line in lines {
      line == Line {
        ..(old lines)[i],
        is_skipped: i < start and line.state != :unsure and is_in_short_run(states, i),
      }
    }

    if lines[end].state != :collected { continue }
    if end - start <= longest_skip {
      for i in start..end { lines[i].is_skipped = lines[i].state != :unsure }
    }

    start = end + 1
  }
}

fn progress(route: Int, lines: [Line]) -> Progress {
  claim result.route == route
  claim result.counts(lines.map(line => line.state), lines.map(line => line.is_skipped))

  Progress {
    route,
    collected: lines.count(line => line.state == :collected),
    unsure: lines.count(line => line.state == :unsure),
    begun: lines.count(line => line.state == :begun),
    passed: lines.count(line => line.state == :passed),
    waiting: lines.count(line => line.state == :waiting),
    skipped: lines.count(line => line.is_skipped),
  }
}

fn check(pass: FleetPass, network: Network) fails PassError {
  is_one_way = network.is_one_way(pass.block) else fail :unknown_block
  if is_one_way and pass.direction == :backward { fail :wrong_way }
  if pass.number < 1 { fail :bad_number }

  do_lifts_fit = match pass.coverage {
    :served => pass.lifts > 0
    :driven => pass.lifts == 0
    :in_gap => pass.lifts >= 0
  }

  if not do_lifts_fit { fail :bad_lifts }
}

fn check_room(sum: Int, pass: FleetPass) fails PassError {
  if pass.coverage == :served and sum.checked_add(pass.lifts) is none { fail :too_many_lifts }
}
