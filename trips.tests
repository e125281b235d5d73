// Trips whose true routes are known, judged by the passes and the board that they give. Places are
// meters east and north, times are seconds, and reports are exact.

import random
import ./src/board { Board }
import ./src/ledger { Lift, Pass, Settled }
import ./src/network { Block, Direction, Network }
import ./src/plan { Entry, Route, Side }
import ./src/settings { Settings }
import ./src/tally { FleetPass }
import ./src/towns { corner, place }
import ./streetmatch { Report, Tracker }

type Place = (Int, Int)

// A straight block.
data Street { id: Int, from: Place, to: Place, is_one_way: Bool = false }

// Streets are joined where their ends are in the same place.
fn map_of(streets: [Street]) -> Network {
  var ids = Map<Place, Int>()
  for street in streets {
    for end in [street.from, street.to] {
      if not ids.has(end) { ids[end] = ids.size }
    }
  }

  Network.new(
    ids.map((end, id) => corner(id, F64(end.0), F64(end.1))),
    streets.map(street => Block {
      id: street.id,
      from: ids[street.from],
      to: ids[street.to],
      is_one_way: street.is_one_way,
    }),
  )
}

// Blocks 1 to 10 are 200 m long, and lie end to end going east.
fn avenue() -> List<Street> {
  List.filled_by(10, i => Street { id: i + 1, from: (200 * i, 0), to: (200 * i + 200, 0) })
}

fn east(meters: [Int]) -> List<Place> { meters.map(east => (east, 0)) }

data Trip {
  reports: List<(Int, F64, F64)> = [],
  lifts: List<Int> = [],
  settings: Settings = Settings {},
}

// Adds a report every 5 s, from this time.
fn Trip.from(take self, start: Int, places: [Place]) -> Trip {
  for i, (east, north) in places { @reports.push((start + 5 * i, F64(east), F64(north))) }
  self
}

fn Trip.end(self) -> Int { @reports.last()?.0 else -5 }

fn Trip.then(take self, places: [Place]) -> Trip { @from(@end() + 5, places) }

// Adds reports that move evenly along the avenue, with a lift every 30 s from the fourth.
fn Trip.drifting(take self, from: Int, to: Int, seconds: Int) -> Trip {
  start = @end() + 5
  for at in 0..=seconds by 5 {
    @reports.push((start + at, F64(from) + F64((to - from) * at) / F64(seconds), 0.0))
    if at % 30 == 15 { @lifts.push(start + at) }
  }

  self
}

// The shift ends at its last report.
fn Trip.settled(self, streets: [Street]) -> Settled {
  network = map_of(streets)
  var tracker = Tracker(@settings), all = Settled {}
  for id, at in @lifts { _ = tracker.lift(Lift { id, at: Moment.from_seconds(at) }) }
  for (at, east, north) in @reports {
    report = Report { at: Moment.from_seconds(at), position: place(east, north) }
    all.add(tracker.report(network, report))
  }

  all.add(tracker.finish(Moment.from_seconds(@end())))
  all
}

fn Settled.add(edit self, more: Settled) {
  @steps += more.steps
  @unplaced += more.unplaced
}

fn Settled.passes(self) -> List<Pass> {
  @steps.filter_map(step => if step is :pass(pass) { pass } else { none })
}

// Describes the steps, as in "1> driven, 2< served 3". Forward is >, and backward is <.
fn Settled.shown(self) -> Text {
  @steps
    .map(step => match step {
      :pass(pass) => {
        arrow = if pass.direction == :forward { ">" } else { "<" }
        "{pass.block}{arrow} {pass.coverage}{if pass.lifts == 0 { "" } else { " {pass.lifts}" }}"
      }
      :path_break(at) => "{at.cause} at {at.last_seen.seconds()}"
    })
    .join(", ")
}

// Describes each entry's state, lifts and flag, on a board that has just this route.
fn Settled.board(self, streets: [Street], entries: [(Int, Side)], need: Int = 2) -> Text {
  network = map_of(streets)
  route = Route { id: 1, entries: entries.map(((block, side)) => Entry { block, side, need }) }
  var board = Board(network, [route])
  for pass in @passes() {
    _ = board.record(network, FleetPass {
      shift: 1,
      number: pass.number,
      block: pass.block,
      direction: pass.direction,
      left: pass.left,
      lifts: pass.lifts,
      coverage: pass.coverage,
    })
  }

  board.route(1)
    .map(line => "{line.state} {line.lifts}{if line.is_skipped { " skipped" } else { "" }}")
    .join(", ")
}

fn both_sides(block: Int) -> List<(Int, Side)> { [(block, :forward), (block, :backward)] }

test "a long stop doesn't collect the other side of the street" {
  (from, to, seconds, lifts) = each((310, 290, 600, 20), (315, 285, 240, 8))
  trip = Trip {}.from(0, east([220, 260])).drifting(from, to, seconds).then(east([340, 380]))
  settled = trip.settled(avenue())
  expect settled.shown() == "2> served {lifts}"
  expect settled.board(avenue(), both_sides(2)) == "collected {lifts}, waiting 0"
}

test "a truck that turns twice in a block serves the side that it went back along" {
  places = east([220, 260, 300, 340, 380, 340, 340, 300, 300, 260, 300, 340, 380, 420, 460])
  expect Trip { lifts: [27, 37] }.from(0, places).settled(avenue()).shown()
    == "2> driven, 2< served 2, 2> driven, 3> driven"
}

// The reports wander evenly between any places in a stretch that's up to 3.5 times the noise long.
// That may be across a corner, and the shift may begin or end there.
test "a truck that stands still is only shown on its own side" (seed: u32) {
  set_time_limit(120s)
  var rng = random.new(seed)
  noise = [4, 10, 20][rng.below(3)]
  (heading, side) = if rng.chance(0.5) { (1, Direction.forward) } else { (-1, Direction.backward) }
  (low, width) = (rng.between(500, 700), 7 * noise / 2)
  places = [low, low + width, low + rng.below(width)]
  (begins, ends) = [(false, false), (true, false), (false, true)][rng.below(3)]

  var trip = Trip { settings: Settings { noise: F64(noise) } }, at = places[rng.below(3)]
  if not begins {
    trip = trip.then(east([3, 2, 1].map(n => at - 60 * n * heading)))
  }

  for _ in 0..rng.between(1, 3) {
    next = places[rng.below(3)]
    trip = trip.drifting(at, next, 30 * rng.between(1, 6))
    at = next
  }

  if not ends {
    trip = trip.then(east([1, 2, 3].map(n => at + 60 * n * heading)))
  }

  passes = trip.settled(avenue()).passes()
  expect passes.all(pass => pass.direction == side and pass.coverage != :in_gap)
  expect passes.sum(pass => pass.lifts) == trip.lifts.size
}

// It stands at each end for long enough to leave no doubt of where it is.
test "a truck that goes farther back than that is shown turning twice" (seed: u32) {
  set_time_limit(120s)
  var rng = random.new(seed)
  (far, back) = (rng.between(340, 380), [37, 40, 50, 120][rng.below(4)])
  trip = Trip {}.from(0, east([220, 260, 300]))
    .then(east(List.filled(8, far)))
    .drifting(far - back, far - back, 60)
    .then(east([far, far + 50, far + 100]))
  expect trip.settled(avenue()).passes().map(pass => (pass.block, pass.direction))
    == [(2, :forward), (2, :backward), (2, :forward), (3, :forward)]
}

// Block 20 goes north from the end of block 1.
fn dead_end() -> List<Street> {
  avenue() + [Street { id: 20, from: (200, 0), to: (200, 200) }]
}

fn north(meters: [Int]) -> List<Place> { meters.map(north => (200, north)) }

// Blocks 21 to 23 go around block 2, and block 24 goes south from its start.
fn square() -> List<Street> {
  avenue() + [
    Street { id: 21, from: (400, 0), to: (400, 80) },
    Street { id: 22, from: (400, 80), to: (200, 80) },
    Street { id: 23, from: (200, 80), to: (200, 0) },
    Street { id: 24, from: (200, 0), to: (200, -300) },
  ]
}

test "a dead end where the signal was lost isn't served, though the truck came back out" {
  settled = Trip { lifts: [17, 27] }
    .from(0, east([140, 180]) + north([20, 40, 40, 60, 60, 80]))
    .from(125, east([260, 300, 340]))
    .settled(dead_end())
  expect settled.shown() == "1> driven, 20> in_gap 2, 20< in_gap, 2> in_gap"
  expect settled.board(dead_end(), [(20, :forward)]) == "unsure 0"
}

test "a dead end where the signal came back isn't served on the way out" {
  settled = Trip { lifts: [107, 117] }
    .from(0, east([100, 140]))
    .from(95, north([100, 80, 60, 60, 40, 40, 20]) + east([220, 260, 300]))
    .settled(dead_end())
  expect settled.shown() == "1> in_gap, 20> in_gap, 20< in_gap 2, 2> driven"
  expect settled.board(dead_end(), [(20, :backward)]) == "unsure 0"
}

test "a block where the signal was lost isn't served, though the truck went around it" {
  settled = Trip { lifts: [17, 27] }
    .from(0, east([140, 180, 220, 240, 240, 260, 260, 280]))
    .from(105, north([-60, -100, -140]))
    .settled(square())
  expect settled.board(square(), [(2, :forward)]) == "unsure 0"
}

test "a turn that the reports show stays before a gap" {
  settled = Trip { lifts: [17, 27] }
    .from(0, east([140, 180]) + north([20, 40, 40, 60, 60, 100, 140, 180, 200, 180, 140, 100]))
    .from(125, east([260, 300, 340]))
    .settled(dead_end())
  expect settled.board(dead_end(), both_sides(20)) == "collected 2, unsure 0"
}

test "a turn that the reports show stays after a gap" {
  settled = Trip { lifts: [102, 112] }
    .from(0, east([100, 140]))
    .from(65, north([100, 140, 180, 200, 180, 140, 100, 60, 60, 40, 40, 20]))
    .then(east([220, 260, 300]))
    .settled(dead_end())
  expect settled.board(dead_end(), both_sides(20)) == "unsure 0, collected 2"
}

// Where a truck really is, on its `drive`th drive along a block.
data Truck { street: Street, is_forward: Bool, gone: Int, drive: Int = 0 }

fn Street.length(self) -> Int { (@to.0 - @from.0).abs() + (@to.1 - @from.1).abs() }

fn Truck.place(self) -> Place {
  (from, to) = if @is_forward { (@street.from, @street.to) } else { (@street.to, @street.from) }
  (from.0 + @gone * (to.0 - from.0).sign(), from.1 + @gone * (to.1 - from.1).sign())
}

fn Truck.turned(self) -> Truck {
  Truck { ..self, is_forward: not @is_forward, gone: @street.length() - @gone, drive: @drive + 1 }
}

// It takes any other street at a corner, and turns around if there's none.
fn Truck.moved(self, meters: Int, streets: [Street], edit rng: random.Rng) -> Truck {
  gone = @gone + meters - @street.length()
  if gone < 0 { return Truck { ..self, gone: @gone + meters } }
  end = if @is_forward { @street.to } else { @street.from }
  exits = streets.filter(other => other != @street and (other.from == end or other.to == end))
  street = rng.choice(exits) else @street
  Truck { street, is_forward: street.from == end, gone, drive: @drive + 1 }
}

// The truck collects as it wanders, and may turn around anywhere in the gap. It's always at least
// 10 m from a corner when it reports.
test "no drive that reaches into a gap is served, whichever way the truck left" (seed: u32) {
  set_time_limit(120s)
  var rng = random.new(seed), trip = Trip {}, truth = List<Truck>()
  streets = if rng.chance(0.5) { dead_end() } else { square() }
  var truck = Truck { street: streets[0], is_forward: true, gone: 110 }
  lost = 5 * rng.between(4, 16)
  found = lost + 5 * rng.between(7, 28)
  for now in 0..=found + 80 by 5 {
    is_silent = lost < now < found
    if rng.chance(0.7) {
      truck = truck.moved(20 * rng.between(1, 2), streets, edit rng)
    } else if not is_silent {
      trip.lifts.push(now)
    } else if rng.chance(0.3) {
      truck = truck.turned()
    }

    truth.push(truck)
    if not is_silent { trip = trip.from(now, [truck.place()]) }
  }

  (before, after) = (truth[lost / 5], truth[found / 5])
  served = trip.settled(streets).passes().filter(pass => pass.coverage == :served)

  // As README.md says, a report at the gap's edge can be put on the other side of a close corner.
  at_corners = [before, after].filter(at => min(at.gone, at.street.length() - at.gone) <= 35)
  for pass in served.filter(pass => not at_corners.any(at => at.street.id == pass.block)) {
    during = truth[pass.entered.seconds() / 5..pass.left.seconds() / 5 + 1]
    own = during.filter(
      at => at.street.id == pass.block and at.is_forward == (pass.direction == :forward)
    )
    expect own.size > 0 and not own.any(at => before.drive <= at.drive <= after.drive)
  }

  // A short drive at the gap's edge can be missed, and then the block beyond it is withheld.
  withheld = truth.filter(at => before.drive - 1 <= at.drive <= after.drive + 1)
  for at in trip.lifts {
    is_served = served.any(pass => pass.entered <= Moment.from_seconds(at) <= pass.left)
    expect is_served or withheld.any(other => other.street == truth[at / 5].street)
  }
}

// Block 2 is one-way, to the west, and blocks 4, 5 and 6 go around it.
fn one_way_street(length: Int = 50, depth: Int = 50) -> List<Street> {
  end = 200 + length
  [
    Street { id: 1, from: (0, 0), to: (200, 0) },
    Street { id: 2, from: (end, 0), to: (200, 0), is_one_way: true },
    Street { id: 3, from: (end, 0), to: (900, 0) },
    Street { id: 4, from: (200, 0), to: (200, depth) },
    Street { id: 5, from: (200, depth), to: (end, depth) },
    Street { id: 6, from: (end, depth), to: (end, 0) },
  ]
}

test "the wrong way along a short one-way block doesn't collect the streets around it" {
  settled = Trip { lifts: [12, 17, 27, 32] }.from(
    0,
    east([140, 180, 217, 217, 217, 233, 233, 233] + List.filled_by(8, i => 270 + 40 * i)),
  ).settled(one_way_street())
  expect settled.passes().all(pass => pass.coverage != :served) and settled.unplaced.size == 4
  expect settled.board(one_way_street(), [(4, :forward), (6, :forward)]) == "passed 0, passed 0"
}

test "a truck that really goes around a one-way block serves those streets" {
  settled = Trip { lifts: [12, 22, 42, 52] }.from(0, east([140, 180]) + north([17, 17, 33, 33]))
    .then([(215, 50), (235, 50), (250, 33), (250, 33), (250, 17), (250, 17)])
    .then(east([270, 310, 350, 390]))
    .settled(one_way_street())
  expect settled.shown() == "1> driven, 4> served 2, 5> driven, 6> served 2, 3> driven"
  expect settled.board(one_way_street(), [(4, :forward), (6, :forward)])
    == "collected 2, collected 2"
}

// The receiver is 9 m out, so every report is nearer to the other half of the road.
test "a divided road is served, though its reports are nearer to the other direction's half" {
  streets = [
    Street { id: 1, from: (0, 0), to: (200, 0), is_one_way: true },
    Street { id: 2, from: (200, 15), to: (0, 0), is_one_way: true },
  ]
  trip = Trip { lifts: [17, 27] }.from(0, [40, 80, 120, 160, 160, 180, 180].map(east => (east, 9)))
  expect trip.settled(streets).shown() == "1> served 2"
}

// The truck stops for each bin, at least 12 m from a corner.
test "a truck serves the streets around a one-way block just if it goes around" (seed: u32) {
  set_time_limit(120s)
  var rng = random.new(seed)
  streets = one_way_street(rng.between(30, 80), rng.between(40, 80))
  route = if rng.chance(0.7) { [2] } else { [4, 5, 6] }
  var trip = Trip {}.from(0, east([100, 140, 180])), emptied = List<Int>()
  for id in route {
    var truck = Truck { street: streets[id - 1], is_forward: id != 2, gone: rng.between(12, 18) }
    while truck.gone <= truck.street.length() - 12 {
      trip.lifts.push(trip.end() + 7)
      trip = trip.then(List.filled(rng.between(2, 4), truck.place()))
      truck.gone += rng.between(10, 40)
      emptied.push(id)
    }
  }

  trip = trip.then(east(List.filled_by(10, i => streets[2].from.0 + 20 + 40 * i)))
  passes = trip.settled(streets).passes()
  for id in 4..=6 {
    served = passes.filter(pass => pass.block == id and pass.coverage == :served)
    expect served.sum(pass => pass.lifts) == emptied.count(block => block == id)
  }
}

// Block 30 is joined to no other.
fn island() -> List<Street> {
  avenue() + [Street { id: 30, from: (400, 300), to: (600, 300) }]
}

test "one wild report doesn't turn a short gap into a break" {
  settled = Trip { lifts: [67] }
    .from(0, east([140, 180]))
    .from(40, [each((1900, 0), (500, 300))] + east([500, 540, 580, 620, 660, 660, 700]))
    .settled(island())
  expect settled.shown() == "1> in_gap, 2> in_gap, 3> in_gap, 4> served 1"
  expect settled.board(island(), [1, 2, 3, 4].map(block => (block, Side.forward)), need: 1)
    == "unsure 0, unsure 0, unsure 0, collected 1"
}

test "a gap that's too long without its wild report is a break" {
  (wild_at, wild) = each((10, (1100, 0)), (125, (500, 300)))
  trip = Trip {}.from(0, east([60, 100])).from(wild_at, [wild]).from(130, east([700, 740, 780]))
  expect trip.settled(island()).shown() == "1> in_gap, signal_gap at 5, 4> in_gap"
}

test "a truck that really is out of reach after a short gap still gets a break" {
  trip = Trip {}.from(0, east([140, 180])).from(40, [(440, 300), (480, 300), (520, 300)])
  expect trip.settled(island()).shown() == "1> in_gap, signal_gap at 5, 30> in_gap"
}

// The wild report is on any street, too far from the next one to be true. It comes as the gap ends,
// or at any time after 30 s if no route leads to it. The truck may have turned back or gone around
// the block.
test "a gap with one wild report is filled in as if that had been lost" (seed: u32) {
  set_time_limit(120s)
  var rng = random.new(seed), before = Trip {}, after = List<Place>()
  streets = square() + island()[10..]
  var truck = Truck { street: streets[0], is_forward: true, gone: 10 }, has_turned = false
  found = 20 + 5 * rng.between(8, 24)
  for now in 0..=found + 60 by 5 {
    next = truck.moved(40, streets, edit rng)
    if next.street == truck.street and next.drive > truck.drive { has_turned = true }
    truck = next
    if now <= 20 { before = before.then([truck.place()]) }
    if now >= found { after.push(truck.place()) }
  }

  street = streets[rng.below(streets.size)]
  wild = Truck { street, is_forward: true, gone: rng.below(street.length()) }.place()
  if max((wild.0 - after[0].0).abs(), (wild.1 - after[0].1).abs()) < 300 { return }
  wild_at = if street.id == 30 { rng.between(51, found - 5) } else { found - 5 }
  settled = before.from(wild_at, [wild]).from(found, after).settled(streets)
  expect settled.passes().size == settled.steps.size

  // Only one report after a gap is cheap to ignore. If the wild one is lost, a path may ignore a
  // true one to save itself a U-turn.
  expect has_turned or settled.shown() == before.from(found, after).settled(streets).shown()
}

// Describes the passes by their times, as in "2> 7.5s to 40s".
fn Settled.times(self) -> Text {
  @passes()
    .map(pass => {
      arrow = if pass.direction == :forward { ">" } else { "<" }
      (entered, left) = (F64(pass.entered.ms()) / 1000.0, F64(pass.left.ms()) / 1000.0)
      "{pass.block}{arrow} {entered} to {left}"
    })
    .join(", ")
}

// The truck stands at 310, and its receiver then drifts back to 280.
fn drift_back() -> List<Place> { east(List.filled(8, 310) + List.filled(8, 280)) }

test "drift leaves a whole pass whole" {
  settled = Trip { lifts: [32, 72] }.from(
    0,
    east([140, 180, 220, 260]) + drift_back() + east([340, 380, 420, 460]),
  ).settled(island())
  expect settled.shown() == "1> driven, 2> served 2, 3> driven"
  expect settled.times() == "1> 0 to 7.5, 2> 7.5 to 107.5, 3> 107.5 to 115"
  expect not settled.passes()[1].is_partial
}

fn doubted_turn() -> Trip {
  Trip { lifts: [22, 62] }.from(0, east([220, 260]) + drift_back())
}

test "a turn that's in doubt at a break is no turn" {
  settled = doubted_turn().from(300, east([700, 740, 780])).settled(island())
  expect settled.shown() == "2> in_gap 2, signal_gap at 85, 4> in_gap"
  expect settled.times() == "2> 0 to 85, 4> 300 to 310"
}

test "a turn that's in doubt when a short gap begins is shown halfway through it" {
  settled = doubted_turn().from(145, east([100, 60, 20])).settled(island())
  expect settled.shown() == "2> in_gap 2, 2< in_gap, 1< in_gap"
  expect settled.times() == "2> 0 to 115, 2< 115 to 115, 1< 115 to 155"
}

test "two wild reports that each end a gap are both taken as lost" {
  wild: List<Place> = each([(1900, 0)], [(500, 300)], [])
  settled = Trip { lifts: [132] }
    .from(0, east([140, 180]))
    .from(40, wild)
    .from(75, wild)
    .from(110, east([500, 540, 580, 620, 660, 660, 700]))
    .settled(island())
  expect settled.shown() == "1> in_gap, 2> in_gap, 3> in_gap, 4> served 1"
}

// README.md gives this and the next as limits.
test "a wild report that splits a silence in two is a break" {
  (before, after) = (Trip {}.from(0, east([140, 180])), east([500, 540, 580]))
  expect before.from(25, [(500, 300)]).from(45, after).settled(island()).shown()
    == "1> in_gap, no_fit at 5, 3> in_gap"
  expect before.from(45, after).settled(island()).shown() == "1> in_gap, 2> in_gap, 3> in_gap"
}

test "a wild report that's in reach ends the longest bridge, so the gap is filled in" {
  (before, after) = (Trip {}.from(0, east([60, 100])), east([700, 740, 780]))
  expect before.from(125, east([1100])).from(130, after).settled(island()).shown()
    == "1> in_gap, 2> in_gap, 3> in_gap, 4> in_gap"
  expect before.from(130, after).settled(island()).shown()
    == "1> in_gap, signal_gap at 5, 4> in_gap"
}

test "a report can be near no street from 3.25 times the noise" {
  expect Trip { reports: [each((0, -32.0, 0.0), (0, 100.0, 34.9))] }.settled(island()) succeeds
  expect Trip {}.from(0, east([-33])).settled(island()) fails :off_network
}
