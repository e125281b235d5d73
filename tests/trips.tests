// Plays a trip whose true route is known through a tracker, and describes what was settled. Times
// are seconds, and places are meters east and north.

import /src/board { Board }
import /src/ledger { Lift, Pass, Settled }
import /src/network { Network }
import /src/plan { Entry, Route, Side }
import /src/settings { Settings }
import /src/tally { FleetPass }
import /src/towns { place }
import /streetmatch { Report, Tracker }
import ./maps { Place }

pub fn second(n: Int) -> Moment { Moment.from_seconds(n) }

pub fn report_at(seconds: Int, east: Int, north: Int) -> Report {
  Report { at: second(seconds), position: place(F64(east), F64(north)) }
}

// A `report` has to be accepted, and one that's `off_map` has to be refused as near no street.
pub type Message = report(Report) | off_map(Report) | lift(Lift)

// The `lifts` arrive before all of the `messages`, and each one's id is its time. Reports are
// `interval` apart, and the shift ends at `end`.
pub data Trip {
  lifts: List<Int> = [],
  messages: List<Message> = [],
  interval: Int = 5,
  end: Int? = none,
  settings: Settings = Settings {},
}

// Adds a report at each place, from this time. The shift then ends at the last of them.
pub fn Trip.from(take self, start: Int, places: [Place]) -> Trip {
  for i, (east, north) in places { @report(start + @interval * i, F64(east), F64(north)) }
  self
}

pub fn Trip.then(take self, places: [Place]) -> Trip { @from(@next(), places) }

// Returns when the next report is due.
pub fn Trip.next(self) -> Int { @end.map(end => end + @interval) else 0 }

fn Trip.report(edit self, at: Int, east: F64, north: F64) {
  @messages.push(:report(Report { at: second(at), position: place(east, north) }))
  @end = at
}

// Adds reports that are near no street.
pub fn Trip.off_map(take self, places: [Place]) -> Trip {
  for (east, north) in places {
    @messages.push(:off_map(report_at(@next(), east, north)))
    @end = @next()
  }

  self
}

// Adds reports that move evenly along the avenue, with a lift every 30 s from the fourth.
pub fn Trip.drifting(take self, from: Int, to: Int, seconds: Int) -> Trip {
  start = @next()
  for at in 0..=seconds by 5 {
    @report(start + at, F64(from) + F64((to - from) * at) / F64(seconds), 0.0)
    if at % 30 == 15 { @lifts.push(start + at) }
  }

  self
}

// Adds a lift that was made at this time, and arrives after the messages so far.
pub fn Trip.lift(take self, at: Int, id: Int) -> Trip {
  @messages.push(:lift(Lift { id, at: second(at) }))
  self
}

pub fn Trip.until(take self, end: Int) -> Trip { Trip { ..self, end } }

// Returns a tracker that has had all of the trip but hasn't finished, and what it has settled.
pub fn Trip.begin(self, network: Network) -> (Tracker, Settled) {
  var tracker = Tracker(@settings), all = Settled {}
  for at in @lifts { _ = tracker.lift(Lift { id: at, at: second(at) }) }
  for message in @messages {
    match message {
      :report(report) => all.add(tracker.report(network, report))
      :off_map(report) => expect tracker.report(network, report) fails :off_network
      :lift(lift) => _ = tracker.lift(lift)
    }
  }

  (tracker, all)
}

// All that was settled in a shift.
pub data Shift { network: Network, settled: Settled }

pub fn Trip.play(self, network: Network) -> Shift {
  var (tracker, all) = @begin(network)
  all.add(tracker.finish(second(@end else 0)))
  shift = Shift { network, settled: all }

  // A description leaves out the corners, so they're checked here.
  for pass in shift.passes() {
    expect network.exits_from(pass.from)
      .any(way => (way.block, way.direction, way.to) == (pass.block, pass.direction, pass.to))
  }

  shift
}

pub fn Trip.shown(self, network: Network) -> Text { @play(network).shown() }

fn Settled.add(edit self, more: Settled) {
  @steps += more.steps
  @unplaced += more.unplaced
}

pub fn Shift.passes(self) -> List<Pass> {
  @settled.steps.filter_map(step => if step is :pass(pass) { pass } else { none })
}

pub fn Shift.shown(self) -> Text { show(@settled) }

// Describes the steps, and then the unplaced lifts by their ids. In "1 driven, 2 back served 3",
// block 1 was driven forward, and block 2 was served backward with 3 lifts.
pub fn show(settled: Settled) -> Text {
  steps = settled.steps.map(step => match step {
    :pass(pass) =>
      "{pass.name()} {pass.coverage}{if pass.lifts == 0 { "" } else { " {pass.lifts}" }}"
    :path_break(at) => "{at.cause} at {at.last_seen.seconds()}"
  })

  (steps + settled.unplaced.map(lift => "unplaced {lift.id}")).join(", ")
}

// Describes the passes by their times, as in "2 back from 7.5 to 40".
pub fn Shift.times(self) -> Text {
  @passes()
    .map(pass => "{pass.name()} from {in_seconds(pass.entered)} to {in_seconds(pass.left)}")
    .join(", ")
}

fn in_seconds(at: Moment) -> F64 { (at - second(0)).float_seconds() }

fn Pass.name(self) -> Text {
  if @direction == :forward { "{@block}" } else { "{@block} back" }
}

// Describes each entry's state, lifts and flag, on a board that has just this route.
pub fn Shift.board(self, entries: [(Int, Side)], need: Int = 2) -> Text {
  route = Route { id: 1, entries: entries.map(((block, side)) => Entry { block, side, need }) }
  var board = Board(@network, [route])
  for pass in @passes() {
    _ = board.record(@network, FleetPass {
      shift: 1,
      number: pass.number,
      block: pass.block,
      direction: pass.direction,
      left: pass.left,
      lifts: pass.lifts,
      coverage: pass.coverage,
    })
  }

  board.route(1)
    .map(line => "{line.state} {line.lifts}{if line.is_skipped { " skipped" } else { "" }}")
    .join(", ")
}
