// Tries the rules in NOTES.md on disorderly feeds. It judges by the feed and the supplied blocks,
// and calls none of the matcher's own helpers.

import random
import /src/ledger { Lift, Pass, Settled, Step }
import /src/network { Block, Network }
import /src/settings { Settings }
import /src/towns { meters_from, odd_town, place, village, village_blocks, village_shapes }
import /streetmatch { Report, Tracker }

// What a call settled, and how many reports and lifts had been accepted when it returned.
data Call { settled: Settled, reports: Size, lifts: Size }

// `heard` has the times of the reports that were accepted, and then the end of the shift. `places`
// has where those reports were.
data Shift {
  blocks: List<Block>,
  shapes: List<List<(F64, F64)>>,
  settings: Settings,
  heard: List<Moment> = [],
  places: List<(F64, F64)> = [],
  lifts: List<Lift> = [],
  calls: List<Call> = [],
}

// The truck mostly drifts along the village's rows and columns, but it also jumps, falls silent
// and goes back in time. Its lifts are early, late and repeated.
fn disorderly_shift(seed: u32) -> Shift {
  network = village()
  var shift = Shift {
    blocks: village_blocks(),
    shapes: village_shapes(),
    settings: Settings { noise: 15.0 },
  }

  var rng = random.new(seed), tracker = Tracker(shift.settings)
  var now = Moment.epoch(), east = 200, north = 0, heading = (1, 0)
  for _ in 0..60 {
    now += any_interval(edit rng)
    if east % 200 == 0 and north % 200 == 0 {
      headings = [(1, 0), (-1, 0), (0, if north == 0 { 1 } else { -1 })]
      heading = headings[if east == 0 { 0 } else if east >= 600 { 1 } else { rng.below(3) }]
    }

    (east, north) = (east + 50 * heading.0, north + 50 * heading.1)
    if rng.chance(0.03) { (east, north) = (200 * rng.below(6), 0) }

    if rng.chance(0.5) { shift.add_lift(edit tracker, now, edit rng) }

    said = (F64(east) + 10.0 * rng.normal(), F64(north) + 10.0 * rng.normal())
    shift.add_report(edit tracker, network, now, said)
  }

  shift.heard.push(now + 10s * rng.below(8))
  shift.add_call(tracker.finish(shift.heard[shift.heard.size - 1]))
  shift
}

// The same, with any settings, in a town whose blocks are joined at random. The truck goes from
// bend to bend, takes no notice of one-way signs, and jumps if there's no block to go on to.
fn shift_in_odd_town(seed: u32) -> Shift {
  var rng = random.new(seed), now = Moment.epoch()
  town = odd_town(edit rng)
  settings = Settings {
    noise: [4.0, 15.0, 100.0][rng.below(3)],
    longest_silence: [10s, 30s, 5m][rng.below(3)],
    longest_bridge: [0s, 30s, 2m][rng.below(3)],
  }

  var tracker = Tracker(settings)
  var shift = Shift { blocks: town.blocks, shapes: town.shapes, settings }
  shapes = town.shapes + town.shapes.map(shape => shape.reversed())
  var places = copy shapes[0]
  while places.size < 15 {
    onward = shapes.filter(shape => shape[0] == places[places.size - 1] or rng.chance(0.05))
    places += onward[rng.below(onward.size)][1..]
  }

  for i in 0..28 {
    now += any_interval(edit rng)
    if rng.chance(0.5) { shift.add_lift(edit tracker, now, edit rng) }

    (a, b) = (places[i / 2], places[(i + 1) / 2])
    error = if rng.chance(0.1) { 100.0 } else { 3.0 }
    said = ((a.0 + b.0) / 2.0 + error * rng.normal(), (a.1 + b.1) / 2.0 + error * rng.normal())
    shift.add_report(edit tracker, town.network, now, said)
  }

  shift.heard.push(now + 10s * rng.below(8))
  shift.add_call(tracker.finish(shift.heard[shift.heard.size - 1]))
  shift
}

fn any_interval(edit rng: random.Rng) -> Duration {
  if rng.chance(0.8) { 10s } else { [-15s, 0s, 1us, 30s, 30s + 1us, 2m, 1h][rng.below(7)] }
}

fn Shift.add_lift(edit self, edit tracker: Tracker, now: Moment, edit rng: random.Rng) {
  lift = Lift { id: rng.below(40), at: now + 5s * rng.between(-8, 4) }
  is_new = not @lifts.any(earlier => earlier.id == lift.id)
  if tracker.lift(lift) != is_new { panic("a repeat was misjudged") }
  if is_new { @lifts.push(lift) }
}

fn Shift.add_report(
  edit self,
  edit tracker: Tracker,
  network: Network,
  at: Moment,
  said: (F64, F64),
) {
  settled = tracker.report(network, Report { at, position: place(said.0, said.1) }) catch _ {
    return
  }

  @heard.push(at)
  @places.push(said)
  @add_call(settled)
}

fn Shift.add_call(edit self, take settled: Settled) {
  @calls.push(Call { settled, reports: @places.size, lifts: @lifts.size })
}

fn Shift.steps(self) -> List<Step> { @calls.flat_map(call => call.settled.steps) }

fn Shift.passes(self) -> List<Pass> {
  @steps().filter_map(step => if step is :pass(pass) { pass } else { none })
}

// Returns each time between two accepted reports, or up to the shift's end, that's a signal gap.
fn Shift.gaps(self) -> List<(Moment, Moment)> {
  List
    .filled_by(@heard.size - 1, i => (@heard[i], @heard[i + 1]))
    .filter(((from, until)) => until - from > @settings.longest_silence)
}

fn Shift.expect_a_permitted_path(self) {
  steps = @steps()
  for i in 1..steps.size {
    match (steps[i - 1], steps[i]) {
      (:pass(before), :pass(after)) =>
        expect before.to == after.from and before.left == after.entered
      (:pass(before), :path_break(at)) =>
        expect before.left == at.last_seen and before.coverage == :in_gap
      (:path_break(at), :pass(after)) => expect after.entered - at.last_seen
          > @settings.longest_silence
        and after.coverage == :in_gap
      (:path_break(_), :path_break(_)) => panic("two breaks in a row")
    }
  }

  expect @passes().size > 0
  for i, pass in @passes() {
    expect pass.number == i + 1
    block = @blocks.first_where(block => block.id == pass.block) else panic("no such block")
    ends = if pass.direction == :forward { (pass.from, pass.to) } else { (pass.to, pass.from) }
    expect ends == (block.from, block.to) and pass.entered <= pass.left
    expect pass.direction == :forward or not block.is_one_way
  }
}

fn Shift.expect_each_lift_once(self) {
  unplaced = @calls.flat_map(call => call.settled.unplaced)
  counted = @lifts.filter(lift => not unplaced.has(lift))
  expect counted.size + unplaced.size == @lifts.size
  expect @passes().sum(pass => pass.lifts) == counted.size
  for pass in @passes() {
    expect pass.lifts <= counted.count(lift => pass.entered <= lift.at <= pass.left)
  }

  for (from, until) in @gaps() { expect not counted.any(lift => from < lift.at < until) }
}

fn Shift.expect_no_gap_served(self) {
  for pass in @passes().filter(pass => pass.coverage == :served) {
    expect pass.lifts > 0 and @heard.any(at => pass.entered <= at <= pass.left)
    for (from, until) in @gaps() { expect pass.left < from or until < pass.entered }
  }
}

// Returns the signal gaps, and the times between the passes on the two sides of each break.
fn Shift.gaps_and_breaks(self) -> List<(Moment, Moment)> {
  steps = @steps()
  var gaps = @gaps()
  for i in 1..steps.size {
    if steps[i - 1] is :path_break(at) and steps[i] is :pass(next) {
      gaps.push((at.last_seen, next.entered))
    }
  }

  gaps
}

// Counts the reports around a lift that are far from a pass's block, of those that a call knew of.
fn Shift.far_reports(self, lift: Lift, pass: Pass, call: Call) -> Int {
  shape = @shapes[@blocks.find_where(block => block.id == pass.block) else panic("no such block")]
  known = List.filled_by(call.reports, i => i)
  before = known.filter(i => @heard[i] <= lift.at)
  after = known.filter(i => @heard[i] > lift.at)
  around = before.last_items(2) + after.first_items(2)
  around.count(i => meters_from(shape, @places[i].0, @places[i].1) > 3.5 * @settings.noise)
}

// Returns the blocks that are near a place, and no more than the noise farther than the nearest.
fn Shift.blocks_at(self, at: (F64, F64)) -> List<Int> {
  distances = @shapes.map(shape => meters_from(shape, at.0, at.1))
  limit = min((distances.min() else 0.0) + @settings.noise, 3.5 * @settings.noise)
  List.filled_by(@blocks.size, i => i).filter(i => distances[i] <= limit).map(i => @blocks[i].id)
}

// Whether the reports in a pass's time show the truck on a one-way block that the pass goes around.
fn Shift.went_the_wrong_way(self, pass: Pass) -> Bool {
  reports = List
    .filled_by(@places.size, i => i)
    .filter(i => pass.entered <= @heard[i] <= pass.left)
    .map(i => @blocks_at(@places[i]))
  @blocks.any(block => {
    block.is_one_way
      and (block.to == pass.from or block.from == pass.to)
      and reports.any(on => on.has(block.id) and not on.has(pass.block))
      and not reports.any(on => on.has(pass.block) and not on.has(block.id))
  })
}

// Takes the passes and their times as given, and works out what each call has to do with each lift.
fn Shift.expect_each_lift_in_its_place(self) {
  gaps = @gaps_and_breaks()
  var decided = Set<Int>()
  for i, call in @calls {
    arrived = @lifts[..call.lifts]
    var unplaced = List<Lift>()
    for step in call.settled.steps {
      :pass(pass) = step else continue
      due = arrived.filter(lift => lift.at <= pass.left and not decided.has(lift.id))
      counted = due.filter(lift => {
        pass.entered < pass.left
          and pass.entered <= lift.at
          and not gaps.any(((from, until)) => from < lift.at < until)
          and @far_reports(lift, pass, call) < 2
          and not @went_the_wrong_way(pass)
      })

      expect pass.lifts == counted.size
      expect pass.coverage == :in_gap or (pass.coverage == :served) == (counted.size > 0)
      unplaced += due.filter(lift => not counted.has(lift))
      decided.extend(due.map(lift => lift.id))
    }

    if i == @calls.size - 1 { unplaced += arrived.filter(lift => not decided.has(lift.id)) }
    expect call.settled.unplaced == unplaced
  }
}

test "the path is connected or broken, goes forward in time and keeps to the map" (seed: u32) {
  disorderly_shift(seed).expect_a_permitted_path()
}

test "each lift comes out once, and only counts on a pass at its own time" (seed: u32) {
  disorderly_shift(seed).expect_each_lift_once()
}

test "a lift counts on the pass at its time, unless two reports around it are far away" (
  seed: u32,
) {
  disorderly_shift(seed).expect_each_lift_in_its_place()
}

test "a served pass has a lift, and was heard from throughout" (seed: u32) {
  disorderly_shift(seed).expect_no_gap_served()
}

// The proofs only cover calls that return, so this is also the search for one that panics.
test "every rule holds in an odd town, with any settings" (seed: u32) {
  set_time_limit(120s)
  shift = shift_in_odd_town(seed)
  shift.expect_a_permitted_path()
  shift.expect_each_lift_once()
  shift.expect_each_lift_in_its_place()
  shift.expect_no_gap_served()
}

test "the odd towns reach every kind of step" {
  set_time_limit(120s)
  var kinds = Set<Text>()
  for seed in 0..30 {
    for step in shift_in_odd_town(u32(seed)).steps() {
      kinds.add(match step {
        :pass(pass) => "{pass.direction} {pass.coverage}"
        :path_break(at) => "{at.cause}"
      })
    }
  }

  expect kinds.size == 8
}
