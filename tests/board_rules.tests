// Compares a board with a plain model that keeps every pass, and works each answer out afresh. The
// model calls none of the board's own helpers.

import random
import /src/board { Board, Extra, Line, NeedError, Progress }
import /src/ledger { Coverage }
import /src/network { Direction }
import /src/plan { Entry, Lane, Route, Side }
import /src/tally { FleetPass, State, Visit }
import /src/towns { long_street }

data Model { routes: List<Route>, passes: List<FleetPass> = [] }

fn takes(entry: Entry, block: Int, direction: Direction) -> Bool {
  entry.block == block and (entry.side == :either or entry.side.name == direction.name)
}

fn is_sound(routes: [Route]) -> Bool {
  entries = routes.flat_map(route => route.entries)
  routes.all(route => routes.count(other => other.id == route.id) == 1) and entries.all(entry => {
    1 <= entry.block <= 10
      and entry.need >= 1
      and not (entry.block == 10 and entry.side == :backward)
      and Direction.all.all(way => entries.count(other => takes(other, entry.block, way)) <= 1)
  })
}

// Returns none if the pass is refused, and otherwise whether it's new.
fn Model.record(edit self, pass: FleetPass) -> Bool? {
  if not 1 <= pass.block <= 10 or pass.number < 1 or pass.lifts < 0 { return none }
  if pass.block == 10 and pass.direction == :backward { return none }
  if pass.coverage == :served and pass.lifts == 0 { return none }
  if pass.coverage == :driven and pass.lifts > 0 { return none }
  if @passes.any(other => other.shift == pass.shift and other.number == pass.number) {
    return false
  }

  @passes.push(pass)
  true
}

// Returns why the change is refused, if it is.
fn Model.change_need(edit self, id: Int, wanted: Entry) -> NeedError? {
  r = @routes.find_where(route => route.id == id) else return :unknown_route
  e = @routes[r].entries.find_where(
    entry => entry.block == wanted.block and entry.side == wanted.side
  ) else return :unknown_entry
  if wanted.need < 1 { return :low_need }

  (before, after) = (@unflagged_line(@routes[r].entries[e]), @unflagged_line(wanted))
  if before.state == :collected and after.state != :collected { return :already_collected }
  @routes[r].entries[e] = wanted
  none
}

fn Model.unflagged_line(self, entry: Entry) -> Line {
  own = @passes.filter(pass => takes(entry, pass.block, pass.direction))
  served = own.filter(pass => pass.coverage == :served)
  lifts = served.sum(pass => pass.lifts)
  fits = [
    (State.collected, lifts >= entry.need),
    (State.unsure, own.any(pass => pass.coverage == :in_gap)),
    (State.begun, lifts > 0),
    (State.passed, own.size > 0),
    (State.waiting, true),
  ]

  visits = if served.is_empty() { own } else { served }
  last = visits.max_by(pass => (pass.left, -pass.shift))
  last_visit = last.map(pass => Visit { shift: pass.shift, left: pass.left })
  Line { entry, state: fits.filter(fit => fit.1)[0].0, lifts, last_visit, is_skipped: false }
}

fn Model.lines(self, route: Route) -> List<Line> {
  var lines = route.entries.map(entry => @unflagged_line(entry))
  collected = lines.map(line => line.state == :collected)
  for from in 0..lines.size {
    for until in from + 1..=from + 5 {
      if collected.get(until) == true
          and (from == 0 or collected[from - 1])
          and not collected[from..until].has(true) {
        for i in from..until {
          if lines[i].state != :unsure { lines[i].is_skipped = true }
        }
      }
    }
  }

  lines
}

fn Model.extras(self) -> List<Extra> {
  entries = @routes.flat_map(route => route.entries)
  var extras = List<Extra>()
  for block in 1..=10 {
    for direction in [Direction.forward, Direction.backward] {
      along = @passes.filter(pass => pass.block == block and pass.direction == direction)
      lifts = along.filter(pass => pass.coverage == :served).sum(pass => pass.lifts)
      if lifts > 0 and not entries.any(entry => takes(entry, block, direction)) {
        extras.push(Extra { lane: Lane { block, direction }, lifts })
      }
    }
  }

  extras
}

fn Model.expect_same_as(self, board: Board) {
  summary = board.summary()
  expect summary.size == @routes.size and board.extras() == @extras()
  for i, route in @routes {
    lines = @lines(route)
    expect board.route(route.id) == lines

    Progress { route: id, collected, unsure, begun, passed, waiting, skipped } = summary[i]
    expect id == route.id and skipped == lines.count(line => line.is_skipped)
    counts: List<Int> = [collected, unsure, begun, passed, waiting]
    expect counts == State.all.map(state => lines.count(line => line.state == state))
  }
}

// Most of the entries go to the first route, so that it has long runs.
fn sound_plan(edit rng: random.Rng) -> List<Route> {
  var routes = [7, -2, 0].map(id => Route { id, entries: [] })
  for _ in 0..rng.below(40) {
    at = max(rng.below(6) - 3, 0)
    routes[at].entries.push(Entry {
      block: rng.between(1, 10),
      side: Side.all[rng.below(3)],
      need: rng.between(1, 3),
    })

    if not is_sound(routes) { _ = routes[at].entries.pop() }
  }

  routes
}

// Few shifts, numbers and times are used, so that there are many repeats and ties.
fn any_pass(edit rng: random.Rng) -> FleetPass {
  coverage = [Coverage.served, Coverage.served, Coverage.driven, Coverage.in_gap][rng.below(4)]
  lifts = if rng.chance(0.1) {
    rng.between(-1, 1)
  } else if coverage == :driven {
    0
  } else {
    rng.between(1, 2)
  }

  FleetPass {
    shift: rng.between(-1, 2),
    number: rng.below(20),
    block: rng.between(0, 11),
    direction: Direction.all[rng.below(2)],
    left: Moment.from_seconds([-5, 0, 60, 9_000_000_000][rng.below(4)]),
    lifts,
    coverage,
  }
}

// Gives a route's id, and an entry with a new need. Most of them name an entry of that route.
fn any_change(edit rng: random.Rng, routes: [Route]) -> (Int, Entry) {
  route = routes[rng.below(routes.size)]
  need = rng.between(-1, 5)
  if rng.chance(0.7) and rng.choice(route.entries) is some(entry) {
    return (route.id, Entry { ..entry, need })
  }

  id = if rng.chance(0.1) { 9 } else { route.id }
  (id, Entry { block: rng.between(0, 11), side: Side.all[rng.below(3)], need })
}

test "a plan is accepted just if it's sound" (seed: u32) {
  var rng = random.new(seed)
  network = long_street()
  for _ in 0..20 {
    routes = List.filled_by(rng.below(4), _ => Route {
      id: rng.below(8),
      entries: List.filled_by(rng.below(3), _ => Entry {
        block: rng.between(6, 11),
        side: Side.all[rng.below(3)],
        need: rng.below(9),
      }),
    })

    if is_sound(routes) {
      expect Board(network, routes) succeeds
    } else {
      expect Board(network, routes) fails _
    }
  }
}

test "a board agrees with the model after each pass, and with a new one in any order" (seed: u32) {
  var rng = random.new(seed)
  network = long_street()
  var model = Model { routes: sound_plan(edit rng) }, board = Board(network, model.routes)
  model.expect_same_as(board)
  for _ in 0..rng.below(80) {
    pass = any_pass(edit rng)
    match model.record(pass) {
      some(is_new) => expect board.record(network, pass) == is_new
      none => expect board.record(network, pass) fails _
    }

    model.expect_same_as(board)
  }

  var restarted = Board(network, model.routes)
  rng.shuffle(edit model.passes)
  for pass in model.passes { expect restarted.record(network, pass) }
  model.expect_same_as(restarted)
}

test "a board agrees with the model as needs change, and with a new one that has them" (seed: u32) {
  var rng = random.new(seed)
  network = long_street()
  var model = Model { routes: sound_plan(edit rng) }, board = Board(network, model.routes)
  for _ in 0..rng.below(80) {
    pass = any_pass(edit rng)
    if model.record(pass) is some(is_new) { expect board.record(network, pass) == is_new }

    (id, wanted) = any_change(edit rng, model.routes)
    var refusal: NeedError? = none
    board.change_need(id, wanted.block, wanted.side, wanted.need) catch why { refusal = why }
    expect refusal == model.change_need(id, wanted)
    model.expect_same_as(board)
  }

  var restarted = Board(network, model.routes)
  rng.shuffle(edit model.passes)
  for pass in model.passes { expect restarted.record(network, pass) }
  model.expect_same_as(restarted)
}
