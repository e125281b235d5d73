import ./src/ledger { Step }
import ./src/towns { place, village }
import ./tests/maps { island, main_road, map_of }
import ./tests/trips

// What the radio delivers: a report's time in seconds and its meters east and north, or a lift's
// time and id.
type Message = seen(Int, Int, Int) | lift(Int, Int)

fn second(n: Int) -> Moment { Moment.from_seconds(n) }

fn report_at(seconds: Int, east: Int, north: Int) -> Report {
  Report { at: second(seconds), position: place(F64(east), F64(north)) }
}

fn show_step(step: Step) -> Text {
  match step {
    :pass(pass) => {
      coverage = if pass.coverage == :driven { "" } else { " {pass.coverage}" }
      "{pass.from}>{pass.to}{coverage}{if pass.lifts == 0 { "" } else { " {pass.lifts}" }}"
    }
    :path_break(at) => "{at.cause} at {at.last_seen.seconds()}"
  }
}

fn show(settled: Settled) -> Text {
  unplaced = settled.unplaced.map(lift => "unplaced {lift.id}")
  (settled.steps.map(step => show_step(step)) + unplaced).join(", ")
}

fn Settled.add(edit self, more: Settled) {
  @steps += more.steps
  @unplaced += more.unplaced
}

fn shift(messages: [Message]) -> Text { shift_in(village(), messages) }

// Describes all that's settled in a shift, which ends with its last report.
fn shift_in(network: Network, messages: [Message]) -> Text {
  var tracker = Tracker(Settings {}), all = Settled {}, end = 0
  for message in messages {
    match message {
      :seen(seconds, east, north) => {
        all.add(tracker.report(network, report_at(seconds, east, north)) catch :off_network {
          Settled {}
        })

        end = seconds
      }
      :lift(seconds, id) => _ = tracker.lift(Lift { id, at: second(seconds) })
    }
  }

  all.add(tracker.finish(second(end)))
  show(all)
}

test "blocks are settled while the truck is still out" {
  network = village()
  var tracker = Tracker(Settings {})
  shown = [(0, 390, 4), (10, 310, -5), (20, 230, 7), (30, 150, 0), (40, 90, 2), (50, 30, 0)].map(
    ((seconds, east, north)) => show(tracker.report(network, report_at(seconds, east, north)))
  )

  expect shown[..3].all(text => text.is_empty()) and shown[3..].join("") == "3>2"
  [:pass(last)] = tracker.finish(second(50)).steps else panic("one pass is left")
  expect last.block == 12 and last.direction == :backward
  expect last.entered == second(25) and last.left == second(50)
}

test "a shift with no report near a street has no path" {
  expect shift([]) == ""
  expect shift([:seen(0, 100, 100), :seen(10, 100, 110)]) == ""
}

test "a refused report changes nothing" {
  network = village()
  var tracker = Tracker(Settings {})
  _ = tracker.report(network, report_at(10, 50, 0))
  expect tracker.report(network, report_at(10, 250, 0)) fails :out_of_order
  expect tracker.report(network, report_at(9, 250, 0)) fails :out_of_order
  expect tracker.report(network, report_at(99, 0, 11_000_000)) fails :bad_position
  expect tracker.report(network, report_at(99, 100, 100)) fails :off_network
  _ = tracker.report(network, report_at(20, 120, 0))
  expect show(tracker.finish(second(20))) == "1>2"
}

test "a setting that's out of range is refused" {
  expect Tracker(Settings { noise: each(0.9, 101.0, -5.0, 0.0 / 0.0) }) fails :bad_noise
  expect Tracker(Settings { longest_silence: each(0s, -1s) }) fails :bad_silence
  expect Tracker(Settings { longest_bridge: -1us }) fails :bad_bridge
}

// Drives from corner 1 to corner 7 at 8 m/s, and passes corners 2 and 3 at about 25 s and 50 s.
fn eastward() -> List<Message> { List.filled_by(8, i => :seen(10 * i, 5 + 82 * i, 0)) }

test "a block with lifts is served, and one without is only driven" {
  lifts: List<Message> = [:lift(62, 3), :lift(0, 1), :lift(12, 2), :lift(70, 4), :lift(62, 5)]
  at = each(0, 2)
  expect shift(eastward()[..at] + lifts + eastward()[at..]) == "1>2 served 2, 2>3, 3>7 served 3"
}

test "a repeated lift counts once, even if its block has been settled or its time differs" {
  first: List<Message> = [:lift(12, 1), :lift(12, 1), :lift(35, 1)]
  expect shift(first + eastward() + [:lift(12, 1), :lift(65, 1)]) == "1>2 served 1, 2>3, 3>7"

  var tracker = Tracker(Settings {})
  lift = Lift { id: 1, at: second(0) }
  expect tracker.lift(lift) and not tracker.lift(lift)
}

test "a lift just as the truck turns a corner counts on one block" {
  slowly = List.filled_by(8, i => Message.seen(10 * i, 75 + 50 * i, 0))
  expect shift([:lift(25, 1)] + slowly + [:seen(80, 500, 0)]) == "1>2 served 1, 2>3, 3>7"
}

// Two of the reports around it are far from block 12, and only one is far from block 23.
test "a lift at a corner doesn't move to the later block if the earlier is ruled out" {
  expect shift([:lift(25, 1)] + eastward()) == "1>2, 2>3, 3>7, unplaced 1"
}

test "a lift that comes after its block was settled doesn't revise it" {
  expect shift(eastward() + [:lift(12, 1)]) == "1>2, 2>3, 3>7, unplaced 1"
}

test "a block that had no report gets no lift" {
  expect shift([:lift(24, 1), :lift(26, 2), :seen(0, 90, 0), :seen(10, 150, 0), :seen(40, 450, 0)])
    == "1>2 served 1, 2>3, 3>7, unplaced 2"
}

test "a report is accepted up to 3.5 times the noise from a street" {
  var tracker = Tracker(Settings { noise: 20.0 })
  expect tracker.report(village(), report_at(0, 100, -71)) fails :off_network
  expect tracker.report(village(), report_at(0, 100, -69)) succeeds
}

fn every_5_seconds(places: [(Int, Int)]) -> List<Message> {
  List.filled_by(places.size, i => :seen(5 * i, places[i].0, places[i].1))
}

// The bin is on block 12, where the truck stands from 10 s to 25 s.
test "a receiver that guesses its place doesn't serve the next block" {
  guesses: List<(Int, Int)> = [(205, 90), (240, 10), (200, 70)]
  reports =
    every_5_seconds([(100, 0), (140, 0), (160, 0)] + guesses + [(220, 0), (280, 0), (340, 0)])
  expect shift_in(main_road(), [:lift(20, 1)] + reports) == "1>2, 2>3, 3>4, unplaced 1"
}

test "a short block that's collected in a silence doesn't serve the blocks on both sides" {
  before: List<Message> = [:seen(0, 100, 0), :seen(5, 140, 0), :seen(10, 180, 0)]
  after: List<Message> = [:seen(40, 300, 0), :seen(45, 340, 0), :seen(50, 380, 0)]
  expect shift_in(main_road(), before + [:lift(20, 1), :lift(30, 2)] + after)
    == "1>2, 2>3, 3>4, unplaced 1, unplaced 2"
}

// The truck stands on block 12 and reports every 5 s for a minute, but at the `wild` times it says
// that it's this far north. Lifts arrive on time, and each one's id is its time.
fn standing(wild: [Int], north: Int, lifts: [Int]) -> List<Message> {
  var messages = List<Message>()
  for now in 0..=60 {
    if lifts.has(now) { messages.push(:lift(now, now)) }
    if now % 5 == 0 {
      messages.push(:seen(now, 70, if wild.has(now) { north } else { 0 }))
    }
  }

  messages
}

fn standing_shift(wild: [Int], north: Int, lifts: [Int]) -> Text {
  shift_in(main_road(), standing(wild, north, lifts))
}

test standing_shift {
  [25, 35], 60, [32]             => "1>2, unplaced 32"
  [30], 60, [32]                 => "1>2 served 1"
  [25, 35], 34, [32]             => "1>2 served 1"
  [25, 35], 36, [32]             => "1>2, unplaced 32"
  [25, 35], 60, [24, 25, 34, 35] => "1>2 served 2, unplaced 25, unplaced 34"
}

test "a late lift is judged by the reports around its own time, and its repeat is ignored" {
  expect shift_in(main_road(), standing([25, 35], 60, []) + [:lift(32, 1), :lift(32, 1)])
    == "1>2, unplaced 1"
}

// A report that's 60 m south of block 12 is near no street.
test "a refused report isn't one of those around a lift" {
  expect standing_shift([30, 35], -60, [32]) == "1>2 served 1"

  var messages = standing([20, 35], 60, [])
  messages[6] = :seen(30, 70, -60)
  expect shift_in(main_road(), messages + [:lift(32, 1)]) == "1>2, unplaced 1"
}

// The report at 300 s breaks the path, and so settles the pass. The one at 305 s comes too late.
test "a lift is judged by the report that settles its pass, and by no later one" {
  back: List<Message> = [:seen(300, 400, 0), :seen(305, 440, 0)]
  expect shift_in(main_road(), standing([], 60, [60]) + back)
    == "1>2 in_gap 1, signal_gap at 60, 3>4 in_gap"
  expect shift_in(main_road(), standing([55], 60, [60]) + back)
    == "1>2 in_gap, signal_gap at 60, 3>4 in_gap, unplaced 60"
}

test "a lift that's dated ahead counts where the truck is then, and can't be corrected" {
  expect shift([:lift(62, 1), :lift(12, 1)] + eastward()) == "1>2, 2>3, 3>7 served 1"
  expect shift([:lift(86_400, 1), :lift(12, 1)] + eastward()) == "1>2, 2>3, 3>7, unplaced 1"
}

test "a report can be near no street from 3.25 times the noise" {
  network = map_of(island())
  (east, north) = each((-32.0, 0.0), (100.0, 34.9))
  var tracker = Tracker(Settings {})
  expect tracker.report(network, trips.report_at(0, -33.0, 0.0)) fails :off_network
  expect tracker.report(network, trips.report_at(0, east, north)) succeeds
}
