// Reports that are near a street, but far from the truck.

import random
import /src/plan { Side }
import /src/towns { village }
import ./maps { Place, Truck, east, eastward, island, map_of, square }
import ./trips { Trip }

test "a wild report at the start of a shift doesn't serve a block that the truck was never on" {
  trip = Trip { lifts: [-6], interval: 10 }.from(-10, [(100, 200)] + eastward())
  expect trip.shown(village()) == "12 served 1, 23 driven, 37 driven"
}

test "a wild report just before the radio dies doesn't let the last block be served" {
  trip = Trip { lifts: [5], interval: 10 }.from(0, east([50, 120, 900]))
  (end, expected) = each((40, "12 served 1"), (41, "12 in_gap 1"), (3600, "12 in_gap 1"))
  expect trip.until(end).shown(village()) == expected
}

test "a wild report after a break doesn't serve the block where the signal came back" {
  lost = Trip { lifts: [3], interval: 10 }.from(-400, east([900, 950]))
  expect lost.from(-10, [(100, 200)] + eastward()).shown(village())
    == "89 in_gap, signal_gap at -390, 12 in_gap 1, 23 driven, 37 driven"
}

// The signal is lost on block 14 and comes back on block 23, but the first report is on block 14.
test "a wild report after a short gap doesn't serve the block where the signal came back" {
  lost = Trip { lifts: [95], interval: 10 }.from(0, [(0, 190), (0, 130)])
  expect lost.from(80, [(0, 70)] + east([280, 330, 380, 430, 480])).shown(village())
    == "14 back in_gap, 12 in_gap, 23 in_gap 1, 37 driven"
}

test "one wild report doesn't turn a short gap into a break" {
  shift = Trip { lifts: [67] }
    .from(0, east([140, 180]))
    .from(40, [each((1900, 0), (500, 300))] + east([500, 540, 580, 620, 660, 660, 700]))
    .play(map_of(island()))
  expect shift.shown() == "1 in_gap, 2 in_gap, 3 in_gap, 4 served 1"
  expect shift.board([1, 2, 3, 4].map(block => (block, Side.forward)), need: 1)
    == "unsure 0, unsure 0, unsure 0, collected 1"
}

test "a gap that's too long without its wild report is a break" {
  (wild_at, wild) = each((10, (1100, 0)), (125, (500, 300)))
  trip = Trip {}.from(0, east([60, 100])).from(wild_at, [wild]).from(130, east([700, 740, 780]))
  expect trip.shown(map_of(island())) == "1 in_gap, signal_gap at 5, 4 in_gap"
}

test "two wild reports that each end a gap are both taken as lost" {
  wild: List<Place> = each([(1900, 0)], [(500, 300)], [])
  shift = Trip { lifts: [132] }
    .from(0, east([140, 180]))
    .from(40, wild)
    .from(75, wild)
    .from(110, east([500, 540, 580, 620, 660, 660, 700]))
    .play(map_of(island()))
  expect shift.shown() == "1 in_gap, 2 in_gap, 3 in_gap, 4 served 1"
}

// README.md gives this and the next as limits.
test "a wild report that splits a silence in two is a break" {
  (before, after) = (Trip {}.from(0, east([140, 180])), east([500, 540, 580]))
  expect before.from(25, [(500, 300)]).from(45, after).shown(map_of(island()))
    == "1 in_gap, no_fit at 5, 3 in_gap"
  expect before.from(45, after).shown(map_of(island())) == "1 in_gap, 2 in_gap, 3 in_gap"
}

test "a wild report that's in reach ends the longest bridge, so the gap is filled in" {
  (before, after) = (Trip {}.from(0, east([60, 100])), east([700, 740, 780]))
  expect before.from(125, east([1100])).from(130, after).shown(map_of(island()))
    == "1 in_gap, 2 in_gap, 3 in_gap, 4 in_gap"
  expect before.from(130, after).shown(map_of(island())) == "1 in_gap, signal_gap at 5, 4 in_gap"
}

// The wild report is on any street, too far from the next one to be true. It comes as the gap ends,
// or at any time after 30 s if no route leads to it. The truck may have turned back or gone around
// the block.
test "a gap with one wild report is filled in as if that had been lost" (seed: u32) {
  set_time_limit(120s)
  var rng = random.new(seed), before = Trip {}, after = List<Place>()
  streets = square() + island()[10..]
  var truck = Truck { street: streets[0], is_forward: true, gone: 10 }, has_turned = false
  found = 20 + 5 * rng.between(8, 24)
  for now in 0..=found + 60 by 5 {
    next = truck.moved(40, streets, edit rng)
    if next.street == truck.street and next.drive > truck.drive { has_turned = true }
    truck = next
    if now <= 20 { before = before.then([truck.place()]) }
    if now >= found { after.push(truck.place()) }
  }

  street = streets[rng.below(streets.size)]
  wild = Truck { street, is_forward: true, gone: rng.below(street.length()) }.place()
  if max((wild.0 - after[0].0).abs(), (wild.1 - after[0].1).abs()) < 300 { return }
  wild_at = if street.id == 30 { rng.between(51, found - 5) } else { found - 5 }
  shift = before.from(wild_at, [wild]).from(found, after).play(map_of(streets))
  expect shift.passes().size == shift.settled.steps.size

  // Only one report after a gap is cheap to ignore. If the wild one is lost, a path may ignore a
  // true one to save itself a U-turn.
  expect has_turned or shift.shown() == before.from(found, after).shown(map_of(streets))
}
