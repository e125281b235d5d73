// What the claims on each call add up to over a whole shift, or a board's whole day. It's stated in
// terms of just what a caller passes in and gets back. Nothing calls this file, which is only here
// to be proved.

import ./src/board {
  Board, Extra, Line, has_id, lines_add_up, same_extras, same_lines, same_states,
}
import ./src/ledger {
  Gap, Ledger, Lift, Step, is_connected, is_numbered, is_permitted, lifts_counted,
  none_served_beside_breaks, served_have_lifts,
}
import ./src/network { Block, Intersection, Network }
import ./src/plan { Route, Side }
import ./src/settings { Settings }
import ./src/tally { FleetPass, lifts_of }
import ./streetmatch { Report, Tracker, none_served_in_silence }

pub type Message = report(Report) | lift(Lift)

// `heard` has the times of the reports that were accepted, and `lifts` has the lifts that were.
pub data Shift {
  heard: List<Moment> = [],
  lifts: List<Lift> = [],
  steps: List<Step> = [],
  unplaced: List<Lift> = [],
}

pub fn whole_shift(
  intersections: [Intersection],
  blocks: [Block],
  settings: Settings,
  feed: [Message],
  end: Moment,
) -> Shift {
  claim if succeeds {
    is_connected(result.steps) and is_permitted(result.steps, blocks)
  }

  claim if succeeds { is_numbered(result.steps) }

  // A truck is never shown going the wrong way along a one-way block.
  claim if succeeds {
    every step in result.steps {
      every block in blocks {
        if step is :pass(pass) and pass.block == block.id and block.is_one_way {
          pass.direction == :forward and pass.from == block.from and pass.to == block.to
        }
      }
    }
  }

  // No lift counts twice, however often it's repeated, and none vanishes.
  claim if succeeds {
    every id: Int {
      result.lifts.count(lift => lift.id == id) == Int(has_lift(feed, id))
    }
  }

  claim if succeeds {
    lifts_counted(result.steps) + result.unplaced.size == result.lifts.size
  }

  claim if succeeds {
    every lift: Lift {
      result.unplaced.count_of(lift) <= result.lifts.count_of(lift)
    }
  }

  // Nothing that happened in a signal gap gets a block served.
  claim if succeeds { none_served_beside_breaks(result.steps) }
  claim if succeeds {
    none_served_in_silence(result.steps, result.heard + [end], settings.longest_silence)
  }

  claim if succeeds {
    every lift in result.lifts {
      every i in 1..result.heard.size {
        (from, until) = (result.heard[i - 1], result.heard[i])
        if until - from > settings.longest_silence and from < lift.at < until {
          result.unplaced.has(lift)
        }
      }
    }
  }

  // A pass is never served unless a bin was lifted in its own time.
  claim if succeeds { served_have_lifts(result.steps, result.lifts) }

  network = Network.new(intersections, blocks)
  var tracker = Tracker(settings), shift = Shift {}
  for i, message in feed {
    // The tracker stays on this network, and its records are what the caller has been given.
    invariant tracker.keeps_to(network) and is_permitted(shift.steps, blocks)
    invariant tracker.has_heard(shift.heard, settings) and tracker.records().history == shift.steps

    // The ids that have been seen are just those in the feed so far.
    invariant every id: Int {
      tracker.records().lift_ids.has(id) == has_lift(feed[..i], id)
    }

    // Each id that has been seen is that of just one accepted lift.
    invariant every id: Int {
      shift.lifts.count(lift => lift.id == id) == Int(tracker.records().lift_ids.has(id))
    }

    invariant lifts_counted(shift.steps) + shift.unplaced.size + tracker.records().waiting.size
      == shift.lifts.size
    invariant every lift: Lift {
      shift.unplaced.count_of(lift) + tracker.records().waiting.count_of(lift)
        <= shift.lifts.count_of(lift)
    }

    invariant every lift in shift.lifts {
      shift.unplaced.has(lift)
        or tracker.records().waiting.has(lift)
        or is_placed(lift, tracker.records())
    }

    invariant every lift in tracker.records().waiting { shift.lifts.has(lift) }

    // A served pass keeps its lift, since accepted lifts are only added to.
    invariant served_have_lifts(shift.steps, shift.lifts)

    match message {
      :report(report) => {
        spec before = tracker.records()
        settled = tracker.report(network, report) catch _ { continue }
        prove every step in settled.steps {
          if step is :pass(pass) { tracker.records().end() is some(now) and pass.left <= now.at }
        }

        proof stays_placed(before, tracker.records())
        prove served_have_lifts(settled.steps, shift.lifts)
        shift.heard.push(report.at)
        shift.steps += settled.steps
        shift.unplaced += settled.unplaced
      }
      :lift(lift) => if tracker.lift(lift) { shift.lifts.push(lift) }
    }
  }

  spec records = tracker.records()
  rest = tracker.finish(end)
  shift.steps += rest.steps
  shift.unplaced += rest.unplaced
  prove every lift in shift.lifts {
    if lift.is_in(records.gaps) { shift.unplaced.has(lift) }
  }

  shift
}

spec fn has_lift(feed: [Message], id: Int) -> Bool {
  any message in feed { message is :lift(lift) and lift.id == id }
}

// Whether the lift's time has been settled, and wasn't in a gap.
spec fn is_placed(lift: Lift, ledger: Ledger) -> Bool {
  ledger.end() is some(end) and lift.at <= end.at and not lift.is_in(ledger.gaps)
}

// A new gap never begins in a time that has been settled, so it can't take in a placed lift.
proof fn stays_placed(before: Ledger, after: Ledger) {
  require if before.end() is some(was) {
    after.end() is some(now)
      and was.at <= now.at
      and every gap in after.gaps { before.gaps.has(gap) or was.at <= gap.from }
  }

  claim every lift: Lift {
    if is_placed(lift, before) { is_placed(lift, after) }
  }
}

pub data Change { route: Int, block: Int, side: Side, need: Int }

pub type Update = pass(FleetPass) | change(Change)

// `recorded` has the passes that the board said were new, and `lines` has each route's answer.
pub data Day { recorded: List<FleetPass>, lines: List<List<Line>>, extras: List<Extra> }

pub fn whole_day(network: Network, routes: [Route], updates: [Update]) -> Day {
  // No lift is lost or invented, and no pass counts twice.
  claim if succeeds {
    result.lines.sum(row => row.sum(line => line.lifts)) + result.extras.sum(extra => extra.lifts)
      == result.recorded.sum(pass => if pass.coverage == :served { pass.lifts } else { 0 })
  }

  claim if succeeds {
    every i, pass in result.recorded { not has_id(result.recorded[..i], pass.shift, pass.number) }
  }

  var board = Board(network, routes), recorded = List<FleetPass>()
  for update in updates {
    invariant board.history == recorded

    match update {
      :pass(pass) => if (board.record(network, pass) catch _ { false }) { recorded.push(pass) }
      :change(change) => {
        board.change_need(change.route, change.block, change.side, change.need) catch _ {}
      }
    }
  }

  var lines = List<List<Line>>()
  for r, route in board.plan.routes {
    invariant lines.sum(row => row.sum(line => line.lifts)) == board.plan.routes[..r].sum(
      done => done.entries.sum(entry => lifts_of(entry, board.history))
    )

    row = board.route(route.id)
    proof lines_add_up(row, route, board.history)
    lines.push(row)
  }

  Day { recorded, lines, extras: board.extras() }
}

// Returns a route's lines before and after a pass is handed over, whether or not that's accepted.
pub fn lines_around_pass(
  edit board: Board,
  network: Network,
  pass: FleetPass,
  id: Int,
) -> (List<Line>, List<Line>) {
  // An entry stays collected, and only a served pass of its own can make it so.
  claim if succeeds {
    result.0.size == result.1.size and every i, after in result.1 {
      if result.0[i].state == :collected {
        after.state == :collected
      } else if after.state == :collected {
        pass.coverage == :served and pass.lifts > 0 and pass.belongs_to(after.entry)
      }
    }
  }

  before = board.route(id)
  _ = board.record(network, pass) catch _ { false }
  (before, board.route(id))
}

// Returns any route's lines before and after a change of need, whether or not that's accepted.
pub fn lines_around_change(edit board: Board, change: Change, id: Int) -> (List<Line>, List<Line>) {
  claim succeeds == any route in old board.plan.routes { route.id == id }

  // An entry stays collected, and only becomes so by lifts that it already had.
  claim if succeeds {
    result.0.size == result.1.size and every i, after in result.1 {
      if result.0[i].state == :collected {
        after.state == :collected
      } else if after.state == :collected {
        result.0[i].lifts >= change.need >= 1
      }
    }
  }

  // No entry's lifts or last visit change, and no other entry's need or state.
  claim if succeeds {
    every i, after in result.1 {
      before = result.0[i]
      is_named = id == change.route
        and before.entry.block == change.block
        and before.entry.side == change.side
      after.lifts == before.lifts
        and after.last_visit == before.last_visit
        and (is_named or (after.entry == before.entry and after.state == before.state))
    }
  }

  before = board.route(id)
  board.change_need(change.route, change.block, change.side, change.need) catch _ {}
  (before, board.route(id))
}

// Returns the extras before and after a change of need.
pub fn extras_around_change(edit board: Board, change: Change) -> (List<Extra>, List<Extra>) {
  claim result.0 == result.1

  before = board.extras()
  board.change_need(change.route, change.block, change.side, change.need) catch _ {}
  (before, board.extras())
}

// Boards that have recorded the same passes give the same answers, whatever the order.
pub proof fn order_is_ignored(a: Board, b: Board) {
  require a.plan.routes == b.plan.routes and is_permutation(a.history, b.history)
  claim every route in a.plan.routes { a.route(route.id) == b.route(route.id) } by {
    same_lines(a.route(route.id), b.route(route.id), route, a.history, b.history)
  }

  claim a.summary() == b.summary() by {
    prove every r, route in a.plan.routes { a.summary()[r] == b.summary()[r] } by {
      same_states(route, a.history, b.history)
    }
  }

  claim a.extras() == b.extras() by {
    same_extras(a.extras(), b.extras(), a.plan.routes, a.history, b.history)
  }
}
