import ./src/ledger { Step }
import ./src/towns { corner, one_way, place, street, village }
import ./tests/maps { island, map_of }
import ./tests/trips

// What the radio delivers: a report's time in seconds and its meters east and north, or a lift's
// time and id.
type Message = seen(Int, Int, Int) | lift(Int, Int)

fn second(n: Int) -> Moment { Moment.from_seconds(n) }

fn report_at(seconds: Int, east: Int, north: Int) -> Report {
  Report { at: second(seconds), position: place(F64(east), F64(north)) }
}

fn show_step(step: Step) -> Text {
  match step {
    :pass(pass) => {
      coverage = if pass.coverage == :driven { "" } else { " {pass.coverage}" }
      "{pass.from}>{pass.to}{coverage}{if pass.lifts == 0 { "" } else { " {pass.lifts}" }}"
    }
    :path_break(at) => "{at.cause} at {at.last_seen.seconds()}"
  }
}

fn show(settled: Settled) -> Text {
  unplaced = settled.unplaced.map(lift => "unplaced {lift.id}")
  (settled.steps.map(step => show_step(step)) + unplaced).join(", ")
}

fn Settled.add(edit self, more: Settled) {
  @steps += more.steps
  @unplaced += more.unplaced
}

fn shift(messages: [Message]) -> Text { shift_in(village(), messages) }

// Describes all that's settled in a shift, which ends with its last report.
fn shift_in(network: Network, messages: [Message]) -> Text {
  var tracker = Tracker(Settings {}), all = Settled {}, end = 0
  for message in messages {
    match message {
      :seen(seconds, east, north) => {
        all.add(tracker.report(network, report_at(seconds, east, north)) catch :off_network {
          Settled {}
        })

        end = seconds
      }
      :lift(seconds, id) => _ = tracker.lift(Lift { id, at: second(seconds) })
    }
  }

  all.add(tracker.finish(second(end)))
  show(all)
}

test "blocks are settled while the truck is still out" {
  network = village()
  var tracker = Tracker(Settings {})
  shown = [(0, 390, 4), (10, 310, -5), (20, 230, 7), (30, 150, 0), (40, 90, 2), (50, 30, 0)].map(
    ((seconds, east, north)) => show(tracker.report(network, report_at(seconds, east, north)))
  )

  expect shown[..3].all(text => text.is_empty()) and shown[3..].join("") == "3>2"
  [:pass(last)] = tracker.finish(second(50)).steps else panic("one pass is left")
  expect last.block == 12 and last.direction == :backward
  expect last.entered == second(25) and last.left == second(50)
}

test "a shift with no report near a street has no path" {
  expect shift([]) == ""
  expect shift([:seen(0, 100, 100), :seen(10, 100, 110)]) == ""
}

// The reports on block 89 are ignored as strays for 30 s, and then begin a new path.
fn jump() -> List<Message> {
  [:seen(0, 450, 0), :seen(10, 550, 0), :seen(40, 850, 0), :seen(50, 900, 0), :seen(60, 950, 0)]
}

test "a jump to a street that isn't connected is a break" {
  expect shift(jump()) == "3>7 in_gap, no_fit at 10, 8>9 in_gap"
}

test "a refused report changes nothing" {
  network = village()
  var tracker = Tracker(Settings {})
  _ = tracker.report(network, report_at(10, 50, 0))
  expect tracker.report(network, report_at(10, 250, 0)) fails :out_of_order
  expect tracker.report(network, report_at(9, 250, 0)) fails :out_of_order
  expect tracker.report(network, report_at(99, 0, 11_000_000)) fails :bad_position
  expect tracker.report(network, report_at(99, 100, 100)) fails :off_network
  _ = tracker.report(network, report_at(20, 120, 0))
  expect show(tracker.finish(second(20))) == "1>2"
}

test "a setting that's out of range is refused" {
  expect Tracker(Settings { noise: each(0.9, 101.0, -5.0, 0.0 / 0.0) }) fails :bad_noise
  expect Tracker(Settings { longest_silence: each(0s, -1s) }) fails :bad_silence
  expect Tracker(Settings { longest_bridge: -1us }) fails :bad_bridge
}

// Drives from corner 1 to corner 7 at 8 m/s, and passes corners 2 and 3 at about 25 s and 50 s.
fn eastward() -> List<Message> { List.filled_by(8, i => :seen(10 * i, 5 + 82 * i, 0)) }

test "a block with lifts is served, and one without is only driven" {
  lifts: List<Message> = [:lift(62, 3), :lift(0, 1), :lift(12, 2), :lift(70, 4), :lift(62, 5)]
  at = each(0, 2)
  expect shift(eastward()[..at] + lifts + eastward()[at..]) == "1>2 served 2, 2>3, 3>7 served 3"
}

test "a repeated lift counts once, even if its block has been settled or its time differs" {
  first: List<Message> = [:lift(12, 1), :lift(12, 1), :lift(35, 1)]
  expect shift(first + eastward() + [:lift(12, 1), :lift(65, 1)]) == "1>2 served 1, 2>3, 3>7"

  var tracker = Tracker(Settings {})
  lift = Lift { id: 1, at: second(0) }
  expect tracker.lift(lift) and not tracker.lift(lift)
}

test "a lift just as the truck turns a corner counts on one block" {
  slowly = List.filled_by(8, i => Message.seen(10 * i, 75 + 50 * i, 0))
  expect shift([:lift(25, 1)] + slowly + [:seen(80, 500, 0)]) == "1>2 served 1, 2>3, 3>7"
}

// Two of the reports around it are far from block 12, and only one is far from block 23.
test "a lift at a corner doesn't move to the later block if the earlier is ruled out" {
  expect shift([:lift(25, 1)] + eastward()) == "1>2, 2>3, 3>7, unplaced 1"
}

test "a lift that comes after its block was settled doesn't revise it" {
  expect shift(eastward() + [:lift(12, 1)]) == "1>2, 2>3, 3>7, unplaced 1"
}

test "a lift before the path, in a break or after the path is unplaced" {
  lifts: List<Message> = [:lift(-1, 1), :lift(20, 2), :lift(61, 3), :lift(9_000_000_000, 4)]
  expect shift(lifts + jump())
    == "3>7 in_gap, no_fit at 10, 8>9 in_gap, unplaced 1, unplaced 2, unplaced 3, unplaced 4"
}

test "a block that had no report gets no lift" {
  expect shift([:lift(24, 1), :lift(26, 2), :seen(0, 90, 0), :seen(10, 150, 0), :seen(40, 450, 0)])
    == "1>2 served 1, 2>3, 3>7, unplaced 2"
}

// The signal is lost on block 12 at 30 s, and comes back on block 37 after this many seconds.
fn with_gap(seconds: Int) -> List<Message> {
  back = 30 + seconds
  [:seen(0, 0, 120), :seen(10, 0, 50), :seen(20, 50, 0), :seen(30, 120, 0)]
    + [:seen(back, 480, 0), :seen(back + 10, 560, 0)]
}

test "no block that a gap touches is served, and a lift during it is unplaced" {
  lifts: List<Message> = [:lift(5, 1), :lift(30, 2), :lift(31, 3), :lift(60, 4), :lift(95, 5)]
  expect shift(lifts + with_gap(60))
    == "4>1 served 1, 1>2 in_gap, 2>3 in_gap, 3>7 in_gap 1, unplaced 2, unplaced 3, unplaced 4"
}

fn path_with_gap(seconds: Int) -> Text { shift(with_gap(seconds)) }

test path_with_gap {
  30            => "4>1, 1>2, 2>3, 3>7"
  31            => "4>1, 1>2 in_gap, 2>3 in_gap, 3>7 in_gap"
  120           => "4>1, 1>2 in_gap, 2>3 in_gap, 3>7 in_gap"
  121           => "4>1, 1>2 in_gap, signal_gap at 30, 3>7 in_gap"
  9_000_000_000 => "4>1, 1>2 in_gap, signal_gap at 30, 3>7 in_gap"
}

test "the next block after a gap can be served" {
  expect shift([
    :lift(85, 1),
    :seen(0, 50, 0),
    :seen(60, 280, 0),
    :seen(70, 350, 0),
    :seen(80, 450, 0),
    :seen(90, 520, 0),
  ]) == "1>2 in_gap, 2>3 in_gap, 3>7 served 1"
}

test "the block where the radio died for good isn't served" {
  network = village()
  var tracker = Tracker(Settings {})
  _ = tracker.lift(Lift { id: 1, at: second(5) })
  for i in 0..2 {
    _ = tracker.report(network, report_at(10 * i, 50 + 70 * i, 0))
  }

  (end, expected) = each((0, "1>2 served 1"), (40, "1>2 served 1"), (41, "1>2 in_gap 1"))
  expect show(tracker.finish(second(end))) == expected
}

test "reports that are near no street count as silence" {
  nowhere = List.filled_by(5, i => Message.seen(40 + 10 * i, 5000, 5000))
  expect shift(with_gap(60)[..4] + nowhere + with_gap(60)[4..]) == path_with_gap(60)
}

test "a truck that goes the wrong way down a one-way block gets a break, and no invented route" {
  north: List<Message> = [:lift(50, 1), :seen(0, 50, 200), :seen(10, 130, 200), :seen(20, 195, 200)]
  down = List.filled_by(6, i => Message.seen(30 + 10 * i, 200, 170 - 30 * i))
  south = List.filled_by(4, i => Message.seen(90 + 10 * i, 250 + 70 * i, 0))
  expect shift(north + down + south) == "4>5 in_gap, no_fit at 30, 2>3 in_gap, 3>7, unplaced 1"
}

test "a wild report just before the radio dies doesn't let the last block be served" {
  network = village()
  var tracker = Tracker(Settings {})
  _ = tracker.lift(Lift { id: 1, at: second(5) })
  for (seconds, east, north) in [(0, 50, 0), (10, 120, 0), (20, 900, 0)] {
    _ = tracker.report(network, report_at(seconds, east, north))
  }

  (end, expected) = each((40, "1>2 served 1"), (41, "1>2 in_gap 1"), (3600, "1>2 in_gap 1"))
  expect show(tracker.finish(second(end))) == expected
}

test "a report is accepted up to 3.5 times the noise from a street" {
  var tracker = Tracker(Settings { noise: 20.0 })
  expect tracker.report(village(), report_at(0, 100, -71)) fails :off_network
  expect tracker.report(village(), report_at(0, 100, -69)) succeeds
}

test "a wild report at the start of a shift doesn't serve a block that the truck was never on" {
  wild: List<Message> = [:lift(-6, 1), :seen(-10, 100, 200)]
  expect shift(wild + eastward()) == "1>2 served 1, 2>3, 3>7"
}

test "a wild report after a break doesn't serve the block where the signal came back" {
  lost: List<Message> = [
    :lift(3, 1),
    :seen(-400, 900, 0),
    :seen(-390, 950, 0),
    :seen(-10, 100, 200),
  ]
  expect shift(lost + eastward()) == "8>9 in_gap, signal_gap at -390, 1>2 in_gap 1, 2>3, 3>7"
}

// The signal is lost on block 14 and comes back on block 23, but the first report is on block 14.
test "a wild report after a short gap doesn't serve the block where the signal came back" {
  lost: List<Message> = [:lift(95, 1), :seen(0, 0, 190), :seen(10, 0, 130), :seen(80, 0, 70)]
  back = List.filled_by(5, i => Message.seen(90 + 10 * i, 280 + 50 * i, 0))
  expect shift(lost + back) == "4>1 in_gap, 1>2 in_gap, 2>3 in_gap 1, 3>7"
}

// Block 23 is 60 m long, and block 67 is 60 m from block 12. Block 52 is one-way, to the south.
//
//                5
//     6 --- 7    v
//     1 -------- 2 - 3 -------- 4
fn main_road() -> Network {
  corners = [
    corner(1, 0.0, 0.0),
    corner(2, 200.0, 0.0),
    corner(3, 260.0, 0.0),
    corner(4, 460.0, 0.0),
    corner(5, 200.0, 200.0),
    corner(6, 0.0, 60.0),
    corner(7, 140.0, 60.0),
  ]

  Network.new(corners, [street(1, 2), street(2, 3), street(3, 4), one_way(5, 2), street(6, 7)])
}

fn every_5_seconds(places: [(Int, Int)]) -> List<Message> {
  List.filled_by(places.size, i => :seen(5 * i, places[i].0, places[i].1))
}

// The bin is on block 12, where the truck stands from 10 s to 25 s.
test "a receiver that guesses its place doesn't serve the next block" {
  guesses: List<(Int, Int)> = [(205, 90), (240, 10), (200, 70)]
  reports =
    every_5_seconds([(100, 0), (140, 0), (160, 0)] + guesses + [(220, 0), (280, 0), (340, 0)])
  expect shift_in(main_road(), [:lift(20, 1)] + reports) == "1>2, 2>3, 3>4, unplaced 1"
}

test "a bin up a one-way side street doesn't serve the main road" {
  side: List<(Int, Int)> = [(200, 20), (200, 55), (200, 55), (200, 55), (200, 20)]
  reports = every_5_seconds(
    [(100, 0), (140, 0), (180, 0)] + side + [(230, 0), (280, 0), (320, 0), (360, 0)]
  )
  expect shift_in(main_road(), reports[..5] + [:lift(22, 1)] + reports[5..])
    == "1>2, 2>3, 3>4, unplaced 1"
}

test "a short block that's collected in a silence doesn't serve the blocks on both sides" {
  before: List<Message> = [:seen(0, 100, 0), :seen(5, 140, 0), :seen(10, 180, 0)]
  after: List<Message> = [:seen(40, 300, 0), :seen(45, 340, 0), :seen(50, 380, 0)]
  expect shift_in(main_road(), before + [:lift(20, 1), :lift(30, 2)] + after)
    == "1>2, 2>3, 3>4, unplaced 1, unplaced 2"
}

// The truck stands on block 12 and reports every 5 s for a minute, but at the `wild` times it says
// that it's this far north. Lifts arrive on time, and each one's id is its time.
fn standing(wild: [Int], north: Int, lifts: [Int]) -> List<Message> {
  var messages = List<Message>()
  for now in 0..=60 {
    if lifts.has(now) { messages.push(:lift(now, now)) }
    if now % 5 == 0 {
      messages.push(:seen(now, 70, if wild.has(now) { north } else { 0 }))
    }
  }

  messages
}

fn standing_shift(wild: [Int], north: Int, lifts: [Int]) -> Text {
  shift_in(main_road(), standing(wild, north, lifts))
}

test standing_shift {
  [25, 35], 60, [32]             => "1>2, unplaced 32"
  [30], 60, [32]                 => "1>2 served 1"
  [25, 35], 34, [32]             => "1>2 served 1"
  [25, 35], 36, [32]             => "1>2, unplaced 32"
  [25, 35], 60, [24, 25, 34, 35] => "1>2 served 2, unplaced 25, unplaced 34"
}

test "a late lift is judged by the reports around its own time, and its repeat is ignored" {
  expect shift_in(main_road(), standing([25, 35], 60, []) + [:lift(32, 1), :lift(32, 1)])
    == "1>2, unplaced 1"
}

// A report that's 60 m south of block 12 is near no street.
test "a refused report isn't one of those around a lift" {
  expect standing_shift([30, 35], -60, [32]) == "1>2 served 1"

  var messages = standing([20, 35], 60, [])
  messages[6] = :seen(30, 70, -60)
  expect shift_in(main_road(), messages + [:lift(32, 1)]) == "1>2, unplaced 1"
}

// The report at 300 s breaks the path, and so settles the pass. The one at 305 s comes too late.
test "a lift is judged by the report that settles its pass, and by no later one" {
  back: List<Message> = [:seen(300, 400, 0), :seen(305, 440, 0)]
  expect shift_in(main_road(), standing([], 60, [60]) + back)
    == "1>2 in_gap 1, signal_gap at 60, 3>4 in_gap"
  expect shift_in(main_road(), standing([55], 60, [60]) + back)
    == "1>2 in_gap, signal_gap at 60, 3>4 in_gap, unplaced 60"
}

test "a report that's dated ahead makes a gap, and the true ones after it are refused" {
  network = village()
  var tracker = Tracker(Settings {})
  _ = tracker.lift(Lift { id: 1, at: second(5) })
  for i in 0..2 {
    _ = tracker.report(network, report_at(10 * i, 50 + 70 * i, 0))
  }

  expect show(tracker.report(network, report_at(86_400, 150, 0)))
    == "1>2 in_gap 1, signal_gap at 10"
  expect tracker.report(network, report_at(20, 180, 0)) fails :out_of_order
  _ = tracker.lift(Lift { id: 2, at: second(20) })
  expect show(tracker.finish(second(20))) == "1>2 in_gap, unplaced 2"
}

test "a lift that's dated ahead counts where the truck is then, and can't be corrected" {
  expect shift([:lift(62, 1), :lift(12, 1)] + eastward()) == "1>2, 2>3, 3>7 served 1"
  expect shift([:lift(86_400, 1), :lift(12, 1)] + eastward()) == "1>2, 2>3, 3>7, unplaced 1"
}

test "a report can be near no street from 3.25 times the noise" {
  network = map_of(island())
  (east, north) = each((-32.0, 0.0), (100.0, 34.9))
  var tracker = Tracker(Settings {})
  expect tracker.report(network, trips.report_at(0, -33.0, 0.0)) fails :off_network
  expect tracker.report(network, trips.report_at(0, east, north)) succeeds
}
