// Turns, and the stops and drift that look like them, on their own and beside a signal gap.

import random
import /src/network { Direction }
import /src/plan { Side }
import /src/settings { Settings }
import ./maps { Place, Truck, avenue, dead_end, east, island, map_of, north, square }
import ./trips { Trip }

fn both_sides(block: Int) -> List<(Int, Side)> { [(block, :forward), (block, :backward)] }

test "a long stop doesn't collect the other side of the street" {
  (from, to, seconds, lifts) = each((310, 290, 600, 20), (315, 285, 240, 8))
  trip = Trip {}.from(0, east([220, 260])).drifting(from, to, seconds).then(east([340, 380]))
  shift = trip.play(map_of(avenue()))
  expect shift.shown() == "2 served {lifts}"
  expect shift.board(both_sides(2)) == "collected {lifts}, waiting 0"
}

test "a truck that turns twice in a block serves the side that it went back along" {
  places = east([220, 260, 300, 340, 380, 340, 340, 300, 300, 260, 300, 340, 380, 420, 460])
  expect Trip { lifts: [27, 37] }.from(0, places).shown(map_of(avenue()))
    == "2 driven, 2 back served 2, 2 driven, 3 driven"
}

// The reports wander evenly between any places in a stretch that's up to 3.5 times the noise long.
// That may be across a corner, and the shift may begin or end there.
test "a truck that stands still is only shown on its own side" (seed: u32) {
  set_time_limit(120s)
  var rng = random.new(seed)
  noise = [4, 10, 20][rng.below(3)]
  (heading, side) = if rng.chance(0.5) { (1, Direction.forward) } else { (-1, Direction.backward) }
  (low, width) = (rng.between(500, 700), 7 * noise / 2)
  places = [low, low + width, low + rng.below(width)]
  (begins, ends) = [(false, false), (true, false), (false, true)][rng.below(3)]

  var trip = Trip { settings: Settings { noise: F64(noise) } }, at = places[rng.below(3)]
  if not begins {
    trip = trip.then(east([3, 2, 1].map(n => at - 60 * n * heading)))
  }

  for _ in 0..rng.between(1, 3) {
    next = places[rng.below(3)]
    trip = trip.drifting(at, next, 30 * rng.between(1, 6))
    at = next
  }

  if not ends {
    trip = trip.then(east([1, 2, 3].map(n => at + 60 * n * heading)))
  }

  passes = trip.play(map_of(avenue())).passes()
  expect passes.all(pass => pass.direction == side and pass.coverage != :in_gap)
  expect passes.sum(pass => pass.lifts) == trip.lifts.size
}

// It stands at each end for long enough to leave no doubt of where it is.
test "a truck that goes farther back than that is shown turning twice" (seed: u32) {
  set_time_limit(120s)
  var rng = random.new(seed)
  (far, back) = (rng.between(340, 380), [37, 40, 50, 120][rng.below(4)])
  trip = Trip {}.from(0, east([220, 260, 300]))
    .then(east(List.filled(8, far)))
    .drifting(far - back, far - back, 60)
    .then(east([far, far + 50, far + 100]))
  expect trip.play(map_of(avenue())).passes().map(pass => (pass.block, pass.direction))
    == [(2, :forward), (2, :backward), (2, :forward), (3, :forward)]
}

// The truck stands at 310, and its receiver then drifts back to 280.
fn drift_back() -> List<Place> { east(List.filled(8, 310) + List.filled(8, 280)) }

test "drift leaves a whole pass whole" {
  shift = Trip { lifts: [32, 72] }.from(
    0,
    east([140, 180, 220, 260]) + drift_back() + east([340, 380, 420, 460]),
  ).play(map_of(island()))
  expect shift.shown() == "1 driven, 2 served 2, 3 driven"
  expect shift.times() == "1 from 0 to 7.5, 2 from 7.5 to 107.5, 3 from 107.5 to 115"
  expect not shift.passes()[1].is_partial
}

fn doubted_turn() -> Trip {
  Trip { lifts: [22, 62] }.from(0, east([220, 260]) + drift_back())
}

test "a turn that's in doubt at a break is no turn" {
  shift = doubted_turn().from(300, east([700, 740, 780])).play(map_of(island()))
  expect shift.shown() == "2 in_gap 2, signal_gap at 85, 4 in_gap"
  expect shift.times() == "2 from 0 to 85, 4 from 300 to 310"
}

test "a turn that's in doubt when a short gap begins is shown halfway through it" {
  shift = doubted_turn().from(145, east([100, 60, 20])).play(map_of(island()))
  expect shift.shown() == "2 in_gap 2, 2 back in_gap, 1 back in_gap"
  expect shift.times() == "2 from 0 to 115, 2 back from 115 to 115, 1 back from 115 to 155"
}

test "a dead end where the signal was lost isn't served, though the truck came back out" {
  shift = Trip { lifts: [17, 27] }
    .from(0, east([140, 180]) + north([20, 40, 40, 60, 60, 80]))
    .from(125, east([260, 300, 340]))
    .play(map_of(dead_end()))
  expect shift.shown() == "1 driven, 20 in_gap 2, 20 back in_gap, 2 in_gap"
  expect shift.board([(20, :forward)]) == "unsure 0"
}

test "a dead end where the signal came back isn't served on the way out" {
  shift = Trip { lifts: [107, 117] }
    .from(0, east([100, 140]))
    .from(95, north([100, 80, 60, 60, 40, 40, 20]) + east([220, 260, 300]))
    .play(map_of(dead_end()))
  expect shift.shown() == "1 in_gap, 20 in_gap, 20 back in_gap 2, 2 driven"
  expect shift.board([(20, :backward)]) == "unsure 0"
}

test "a block where the signal was lost isn't served, though the truck went around it" {
  shift = Trip { lifts: [17, 27] }
    .from(0, east([140, 180, 220, 240, 240, 260, 260, 280]))
    .from(105, north([-60, -100, -140]))
    .play(map_of(square()))
  expect shift.board([(2, :forward)]) == "unsure 0"
}

test "a turn that the reports show stays before a gap" {
  shift = Trip { lifts: [17, 27] }
    .from(0, east([140, 180]) + north([20, 40, 40, 60, 60, 100, 140, 180, 200, 180, 140, 100]))
    .from(125, east([260, 300, 340]))
    .play(map_of(dead_end()))
  expect shift.board(both_sides(20)) == "collected 2, unsure 0"
}

test "a turn that the reports show stays after a gap" {
  shift = Trip { lifts: [102, 112] }
    .from(0, east([100, 140]))
    .from(65, north([100, 140, 180, 200, 180, 140, 100, 60, 60, 40, 40, 20]))
    .then(east([220, 260, 300]))
    .play(map_of(dead_end()))
  expect shift.board(both_sides(20)) == "unsure 0, collected 2"
}

// The truck collects as it wanders, and may turn around anywhere in the gap. It's always at least
// 10 m from a corner when it reports.
test "no drive that reaches into a gap is served, whichever way the truck left" (seed: u32) {
  set_time_limit(120s)
  var rng = random.new(seed), trip = Trip {}, truth = List<Truck>()
  streets = if rng.chance(0.5) { dead_end() } else { square() }
  var truck = Truck { street: streets[0], is_forward: true, gone: 110 }
  lost = 5 * rng.between(4, 16)
  found = lost + 5 * rng.between(7, 28)
  for now in 0..=found + 80 by 5 {
    is_silent = lost < now < found
    if rng.chance(0.7) {
      truck = truck.moved(20 * rng.between(1, 2), streets, edit rng)
    } else if not is_silent {
      trip.lifts.push(now)
    } else if rng.chance(0.3) {
      truck = truck.turned()
    }

    truth.push(truck)
    if not is_silent { trip = trip.from(now, [truck.place()]) }
  }

  (before, after) = (truth[lost / 5], truth[found / 5])
  served = trip.play(map_of(streets)).passes().filter(pass => pass.coverage == :served)

  // As README.md says, a report at the gap's edge can be put on the other side of a close corner.
  at_corners = [before, after].filter(at => min(at.gone, at.street.length() - at.gone) <= 35)
  for pass in served.filter(pass => not at_corners.any(at => at.street.id == pass.block)) {
    during = truth[pass.entered.seconds() / 5..pass.left.seconds() / 5 + 1]
    own = during.filter(
      at => at.street.id == pass.block and at.is_forward == (pass.direction == :forward)
    )
    expect own.size > 0 and not own.any(at => before.drive <= at.drive <= after.drive)
  }

  // A short drive at the gap's edge can be missed, and then the block beyond it is withheld.
  withheld = truth.filter(at => before.drive - 1 <= at.drive <= after.drive + 1)
  for at in trip.lifts {
    is_served = served.any(pass => pass.entered <= Moment.from_seconds(at) <= pass.left)
    expect is_served or withheld.any(other => other.street == truth[at / 5].street)
  }
}
