// Which pass a lift counts on, and when it's unplaced.

import /src/ledger { Lift }
import /src/towns { village }
import ./maps { east, eastward, main_road }
import ./trips { Trip, second }

fn driving_east(lifts: [Int]) -> Trip { Trip { lifts, interval: 10 }.then(eastward()) }

test "a block with lifts is served, and one without is only driven" {
  before = each(0, 2)
  var trip = Trip { interval: 10 }.then(eastward()[..before])
  for (at, id) in [(62, 3), (0, 1), (12, 2), (70, 4), (62, 5)] { trip = trip.lift(at, id) }
  expect trip.then(eastward()[before..]).shown(village()) == "12 served 2, 23 driven, 37 served 3"
}

test "a repeated lift counts once, even if its block has been settled or its time differs" {
  first = Trip { interval: 10 }.lift(12, id: 1).lift(12, id: 1).lift(35, id: 1)
  expect first.then(eastward()).lift(12, id: 1).lift(65, id: 1).shown(village())
    == "12 served 1, 23 driven, 37 driven"

  var (tracker, _) = Trip {}.begin(village())
  lift = Lift { id: 1, at: second(0) }
  expect tracker.lift(lift) and not tracker.lift(lift)
}

test "a lift just as the truck turns a corner counts on one block" {
  slowly = east([75, 125, 175, 225, 275, 325, 375, 425, 500])
  expect Trip { lifts: [25], interval: 10 }.then(slowly).shown(village())
    == "12 served 1, 23 driven, 37 driven"
}

// Two of the reports around it are far from block 12, and only one is far from block 23.
test "a lift at a corner doesn't move to the later block if the earlier is ruled out" {
  expect driving_east([25]).shown(village()) == "12 driven, 23 driven, 37 driven, unplaced 25"
}

test "a lift that comes after its block was settled doesn't revise it" {
  expect driving_east([]).lift(12, id: 1).shown(village())
    == "12 driven, 23 driven, 37 driven, unplaced 1"
}

test "a lift that's dated ahead counts where the truck is then, and can't be corrected" {
  (at, expected) = each((62, "37 served 1"), (86_400, "37 driven, unplaced 1"))
  trip = Trip { interval: 10 }.lift(at, id: 1).lift(12, id: 1).then(eastward())
  expect trip.shown(village()) == "12 driven, 23 driven, {expected}"
}

test "a block that had no report gets no lift" {
  trip = Trip { lifts: [24, 26], interval: 10 }.then(east([90, 150])).from(40, east([450]))
  expect trip.shown(village()) == "12 served 1, 23 driven, 37 driven, unplaced 26"
}

// The bin is on block 12, where the truck stands from 10 s to 25 s.
test "a receiver that guesses its place doesn't serve the next block" {
  trip = Trip { lifts: [20] }
    .then(east([100, 140, 160]))
    .then([(205, 90), (240, 10), (200, 70)])
    .then(east([220, 280, 340]))
  expect trip.shown(main_road()) == "12 driven, 23 driven, 34 driven, unplaced 20"
}

test "a short block that's collected in a silence doesn't serve the blocks on both sides" {
  before = Trip {}.then(east([100, 140, 180])).lift(20, id: 1).lift(30, id: 2)
  expect before.from(40, east([300, 340, 380])).shown(main_road())
    == "12 driven, 23 driven, 34 driven, unplaced 1, unplaced 2"
}

// The truck stands on block 12 and reports every 5 s for a minute. At the `wild` times it says that
// it's this far north, and at the `refused` ones 60 m south, which is near no street. Lifts arrive
// on time, and each one's id is its time.
fn standing(wild: [Int], north: Int, lifts: [Int], refused: [Int] = []) -> Trip {
  var trip = Trip {}
  for now in 0..=60 {
    if lifts.has(now) { trip = trip.lift(now, id: now) }
    if refused.has(now) {
      trip = trip.off_map([(70, -60)])
    } else if now % 5 == 0 {
      trip = trip.then([(70, if wild.has(now) { north } else { 0 })])
    }
  }

  trip
}

fn standing_shift(wild: [Int], north: Int, lifts: [Int]) -> Text {
  standing(wild, north, lifts).shown(main_road())
}

test standing_shift {
  [25, 35], 60, [32]             => "12 driven, unplaced 32"
  [30], 60, [32]                 => "12 served 1"
  [25, 35], 34, [32]             => "12 served 1"
  [25, 35], 36, [32]             => "12 driven, unplaced 32"
  [25, 35], 60, [24, 25, 34, 35] => "12 served 2, unplaced 25, unplaced 34"
}

test "a late lift is judged by the reports around its own time, and its repeat is ignored" {
  expect standing([25, 35], 60, []).lift(32, id: 1).lift(32, id: 1).shown(main_road())
    == "12 driven, unplaced 1"
}

test "a refused report isn't one of those around a lift" {
  expect standing([], 0, [32], refused: [30, 35]).shown(main_road()) == "12 served 1"
  expect standing([20, 35], 60, [], refused: [30]).lift(32, id: 1).shown(main_road())
    == "12 driven, unplaced 1"
}

// The report at 300 s breaks the path, and so settles the pass. The one at 305 s comes too late.
test "a lift is judged by the report that settles its pass, and by no later one" {
  expect standing([], 60, [60]).from(300, east([400, 440])).shown(main_road())
    == "12 in_gap 1, signal_gap at 60, 34 in_gap"
  expect standing([55], 60, [60]).from(300, east([400, 440])).shown(main_road())
    == "12 in_gap, signal_gap at 60, 34 in_gap, unplaced 60"
}
