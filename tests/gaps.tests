// Signal gaps and breaks.

import /src/ledger { Lift }
import /src/towns { village }
import ./maps { east, island, map_of }
import ./trips { Trip, report_at, second, show }

// The reports on block 89 are ignored as strays for 30 s, and then begin a new path.
fn jump(lifts: [Int]) -> Trip {
  Trip { lifts, interval: 10 }.from(0, east([450, 550])).from(40, east([850, 900, 950]))
}

test "a jump to a street that isn't connected is a break" {
  expect jump([]).shown(village()) == "37 in_gap, no_fit at 10, 89 in_gap"
}

test "a lift before the path, in a break or after the path is unplaced" {
  expect jump([-1, 20, 61, 9_000_000_000]).shown(village())
    == "37 in_gap, no_fit at 10, 89 in_gap, unplaced -1, unplaced 20, unplaced 61, unplaced 9000000000"
}

// The signal is then lost on block 12, at 30 s.
fn before_gap(lifts: [Int]) -> Trip {
  Trip { lifts, interval: 10 }.from(0, [(0, 120), (0, 50), (50, 0), (120, 0)])
}

test "no block that a gap touches is served, and a lift during it is unplaced" {
  expect before_gap([5, 30, 31, 60, 95]).from(90, east([480, 560])).shown(village())
    == "14 back served 1, 12 in_gap, 23 in_gap, 37 in_gap 1, unplaced 30, unplaced 31, unplaced 60"
}

// The signal comes back on block 37 after this many seconds.
fn path_with_gap(seconds: Int) -> Text {
  before_gap([]).from(30 + seconds, east([480, 560])).shown(village())
}

test path_with_gap {
  30            => "14 back driven, 12 driven, 23 driven, 37 driven"
  31            => "14 back driven, 12 in_gap, 23 in_gap, 37 in_gap"
  120           => "14 back driven, 12 in_gap, 23 in_gap, 37 in_gap"
  121           => "14 back driven, 12 in_gap, signal_gap at 30, 37 in_gap"
  9_000_000_000 => "14 back driven, 12 in_gap, signal_gap at 30, 37 in_gap"
}

test "reports that are near no street count as silence" {
  trip = before_gap([]).off_map(List.filled(5, (5000, 5000))).from(90, east([480, 560]))
  expect trip.shown(village()) == path_with_gap(60)
}

test "the next block after a gap can be served" {
  trip = Trip { lifts: [85], interval: 10 }.from(0, east([50])).from(60, east([280, 350, 450, 520]))
  expect trip.shown(village()) == "12 in_gap, 23 in_gap, 37 served 1"
}

// The truck empties a bin on block 12, and is last heard there at 10 s.
fn one_bin() -> Trip { Trip { lifts: [5], interval: 10 }.from(0, east([50, 120])) }

test "the block where the radio died for good isn't served" {
  (end, expected) = each((0, "12 served 1"), (40, "12 served 1"), (41, "12 in_gap 1"))
  expect one_bin().until(end).shown(village()) == expected
}

test "a report that's dated ahead makes a gap, and the true ones after it are refused" {
  network = village()
  var (tracker, _) = one_bin().begin(network)
  expect show(tracker.report(network, report_at(86_400, 150, 0))) == "12 in_gap 1, signal_gap at 10"
  expect tracker.report(network, report_at(20, 180, 0)) fails :out_of_order
  _ = tracker.lift(Lift { id: 2, at: second(20) })
  expect show(tracker.finish(second(20))) == "12 in_gap, unplaced 2"
}

test "a truck that really is out of reach after a short gap still gets a break" {
  trip = Trip {}.from(0, east([140, 180])).from(40, [(440, 300), (480, 300), (520, 300)])
  expect trip.shown(map_of(island())) == "1 in_gap, signal_gap at 5, 30 in_gap"
}
