// Holds the fleet's passes against the day's plan.

import ./network { Network }
import ./plan { Entry, Lane, Plan, PlanError, Route }
import ./tally { FleetPass, State, Tally, Visit }

// A longer run of uncollected entries isn't flagged as skipped.
const longest_skip = 5

// A pass has `bad_lifts` if they're negative, or it's served with none or driven with some.
// `too_many_lifts` means that the sum that they'd be added to wouldn't fit in an Int.
pub type PassError = unknown_block | wrong_way | bad_number | bad_lifts | too_many_lifts

pub type RouteError = | unknown_route

// How an entry stands.
pub data Line { entry: Entry, state: State, lifts: Int, last_visit: Visit?, is_skipped: Bool }

// How many of a route's entries are in each state. The skipped ones are in those counts too.
pub data Progress {
  route: Int,
  collected: Size,
  unsure: Size,
  begun: Size,
  passed: Size,
  waiting: Size,
  skipped: Size,
}

// The lifts of the served passes along a lane that no entry takes.
pub data Extra { lane: Lane, lifts: Int }

// `tallies` has one for each entry, in the shape of the plan. Of the passes themselves, only the
// shifts and numbers are kept.
pub type Board {
  plan: Plan,
  tallies: List<List<Tally>>,
  unplanned: Map<Lane, Int>,
  recorded: Set<(Int, Int)>,
}

export fn Board.new(network: Network, routes: [Route]) -> Board fails PlanError {
  Board {
    plan: Plan(network, routes),
    tallies: routes.map(route => List.filled(route.entries.size, Tally {})),
    unplanned: Map(),
    recorded: Set(),
  }
}

// Returns false if the pass is a repeat. Every call has to pass the network that the board was made
// from.
export fn Board.record(edit self, network: Network, pass: FleetPass) -> Bool fails PassError {
  check(pass, network)
  if @recorded.has((pass.shift, pass.number)) { return false }

  lane = pass.lane()
  if @plan.owner(lane) is some(place) {
    edit tally = @tallies[place.route][place.entry]
    check_room(tally.lifts, pass)
    tally.add(pass)
  } else if pass.coverage == :served {
    check_room(@unplanned.get(lane) else 0, pass)
    @unplanned.get_or_insert(lane, 0) += pass.lifts
  }

  @recorded.add((pass.shift, pass.number))
  true
}

// Returns a route's entries in working order. It isn't optional, since C leaves the list's pointer
// unset in a none, and Go's garbage collector would follow that.
export fn Board.route(self, id: Int) -> List<Line> fails RouteError {
  @lines(@plan.position(id) else fail :unknown_route)
}

// The routes are in the plan's order.
export fn Board.summary(self) -> List<Progress> {
  List.filled_by(@plan.routes.size, i => progress(@plan.routes[i].id, @lines(i)))
}

// They're in the order of their blocks' ids, with forward first.
export fn Board.extras(self) -> List<Extra> {
  var extras = @unplanned.map((lane, lifts) => Extra { lane, lifts })
  extras.sort_by(extra => (extra.lane.block, extra.lane.direction == :backward))
  extras
}

fn Board.lines(self, position: Size) -> List<Line> {
  entries = @plan.routes[position].entries
  var lines = List.filled_by(entries.size, i => {
    (entry, tally) = (entries[i], @tallies[position][i])
    Line {
      entry,
      state: tally.state(entry.need),
      lifts: tally.lifts,
      last_visit: tally.last_visit(),
      is_skipped: false,
    }
  })

  flag_skipped(edit lines)
  lines
}

fn flag_skipped(edit lines: [Line]) {
  var start = 0  // This is where the current run of uncollected entries begins.
  for end in 0..lines.size {
    if lines[end].state != :collected { continue }
    if end - start <= longest_skip {
      for i in start..end { lines[i].is_skipped = lines[i].state != :unsure }
    }

    start = end + 1
  }
}

fn progress(route: Int, lines: [Line]) -> Progress {
  Progress {
    route,
    collected: lines.count(line => line.state == :collected),
    unsure: lines.count(line => line.state == :unsure),
    begun: lines.count(line => line.state == :begun),
    passed: lines.count(line => line.state == :passed),
    waiting: lines.count(line => line.state == :waiting),
    skipped: lines.count(line => line.is_skipped),
  }
}

fn check(pass: FleetPass, network: Network) fails PassError {
  is_one_way = network.is_one_way(pass.block) else fail :unknown_block
  if is_one_way and pass.direction == :backward { fail :wrong_way }
  if pass.number < 1 { fail :bad_number }

  do_lifts_fit = match pass.coverage {
    :served => pass.lifts > 0
    :driven => pass.lifts == 0
    :in_gap => pass.lifts >= 0
  }

  if not do_lifts_fit { fail :bad_lifts }
}

fn check_room(sum: Int, pass: FleetPass) fails PassError {
  if pass.coverage == :served and sum.checked_add(pass.lifts) is none { fail :too_many_lifts }
}
