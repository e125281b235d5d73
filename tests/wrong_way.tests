// Trucks that go the wrong way along a one-way block, and those that only seem to.

import random
import /src/towns { village }
import ./maps { Street, Truck, east, main_road, map_of, north }
import ./trips { Trip }

test "a truck that goes the wrong way down a one-way block gets a break, and no invented route" {
  trip = Trip { lifts: [50], interval: 10 }.from(0, [(50, 200), (130, 200), (195, 200)])
    .then(north([170, 140, 110, 80, 50, 20]))
    .then(east([250, 320, 390, 460]))
  expect trip.shown(village()) == "45 in_gap, no_fit at 30, 23 in_gap, 37 driven, unplaced 50"
}

test "a bin up a one-way side street doesn't serve the main road" {
  trip = Trip {}.from(0, east([100, 140, 180]) + north([20, 55]))
    .lift(22, id: 1)
    .then(north([55, 55, 20]) + east([230, 280, 320, 360]))
  expect trip.shown(main_road()) == "12 driven, 23 driven, 34 driven, unplaced 1"
}

// Block 2 is one-way, to the west, and blocks 4, 5 and 6 go around it.
fn one_way_street(length: Int = 50, depth: Int = 50) -> List<Street> {
  end = 200 + length
  [
    Street { id: 1, from: (0, 0), to: (200, 0) },
    Street { id: 2, from: (end, 0), to: (200, 0), is_one_way: true },
    Street { id: 3, from: (end, 0), to: (900, 0) },
    Street { id: 4, from: (200, 0), to: (200, depth) },
    Street { id: 5, from: (200, depth), to: (end, depth) },
    Street { id: 6, from: (end, depth), to: (end, 0) },
  ]
}

test "the wrong way along a short one-way block doesn't collect the streets around it" {
  shift = Trip { lifts: [12, 17, 27, 32] }.from(
    0,
    east([140, 180, 217, 217, 217, 233, 233, 233] + List.filled_by(8, i => 270 + 40 * i)),
  ).play(map_of(one_way_street()))
  expect shift.passes().all(pass => pass.coverage != :served) and shift.settled.unplaced.size == 4
  expect shift.board([(4, :forward), (6, :forward)]) == "passed 0, passed 0"
}

test "a truck that really goes around a one-way block serves those streets" {
  shift = Trip { lifts: [12, 22, 42, 52] }.from(0, east([140, 180]) + north([17, 17, 33, 33]))
    .then([(215, 50), (235, 50), (250, 33), (250, 33), (250, 17), (250, 17)])
    .then(east([270, 310, 350, 390]))
    .play(map_of(one_way_street()))
  expect shift.shown() == "1 driven, 4 served 2, 5 driven, 6 served 2, 3 driven"
  expect shift.board([(4, :forward), (6, :forward)]) == "collected 2, collected 2"
}

// The receiver is 9 m out, so every report is nearer to the other half of the road.
test "a divided road is served, though its reports are nearer to the other direction's half" {
  streets = [
    Street { id: 1, from: (0, 0), to: (200, 0), is_one_way: true },
    Street { id: 2, from: (200, 15), to: (0, 0), is_one_way: true },
  ]
  trip = Trip { lifts: [17, 27] }.from(0, [40, 80, 120, 160, 160, 180, 180].map(east => (east, 9)))
  expect trip.shown(map_of(streets)) == "1 served 2"
}

// The truck stops for each bin, at least 12 m from a corner.
test "a truck serves the streets around a one-way block just if it goes around" (seed: u32) {
  set_time_limit(120s)
  var rng = random.new(seed)
  streets = one_way_street(rng.between(30, 80), rng.between(40, 80))
  route = if rng.chance(0.7) { [2] } else { [4, 5, 6] }
  var trip = Trip {}.from(0, east([100, 140, 180])), emptied = List<Int>()
  for id in route {
    var truck = Truck { street: streets[id - 1], is_forward: id != 2, gone: rng.between(12, 18) }
    while truck.gone <= truck.street.length() - 12 {
      trip.lifts.push(trip.next() + 2)
      trip = trip.then(List.filled(rng.between(2, 4), truck.place()))
      truck.gone += rng.between(10, 40)
      emptied.push(id)
    }
  }

  trip = trip.then(east(List.filled_by(10, i => streets[2].from.0 + 20 + 40 * i)))
  passes = trip.play(map_of(streets)).passes()
  for id in 4..=6 {
    served = passes.filter(pass => pass.block == id and pass.coverage == :served)
    expect served.sum(pass => pass.lifts) == emptied.count(block => block == id)
  }
}
