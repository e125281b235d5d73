// Tries the rules in NOTES.md on disorderly feeds. It judges by the feed and the village's map, and
// calls none of the matcher's own helpers.

import random
import ./src/ledger { Lift, Pass, Settled, Step }
import ./src/towns { place, village }
import ./streetmatch { Report, Settings, Tracker }

// `heard` has the times of the reports that were accepted, and then the end of the shift.
data Shift { heard: List<Moment> = [], lifts: List<Lift> = [], settled: List<Settled> = [] }

// The truck mostly drifts along the village's rows and columns, but it also jumps, falls silent
// and goes back in time. Its lifts are early, late and repeated.
fn disorderly_shift(seed: u32) -> Shift {
  network = village()
  var rng = random.new(seed), tracker = Tracker(Settings { noise: 15.0 }), shift = Shift {}
  var now = Moment.epoch(), east = 200, north = 0, heading = (1, 0)
  for _ in 0..60 {
    now += if rng.chance(0.8) { 10s } else { [-15s, 0s, 1us, 30s, 30s + 1us, 2m, 1h][rng.below(7)] }
    if east % 200 == 0 and north % 200 == 0 {
      headings = [(1, 0), (-1, 0), (0, if north == 0 { 1 } else { -1 })]
      heading = headings[if east == 0 { 0 } else if east >= 600 { 1 } else { rng.below(3) }]
    }

    (east, north) = (east + 50 * heading.0, north + 50 * heading.1)
    if rng.chance(0.03) { (east, north) = (200 * rng.below(6), 0) }

    if rng.chance(0.5) {
      lift = Lift { id: rng.below(40), at: now + 5s * rng.between(-8, 4) }
      is_new = not shift.lifts.any(earlier => earlier.id == lift.id)
      if tracker.lift(lift) != is_new { panic("a repeat was misjudged") }
      if is_new { shift.lifts.push(lift) }
    }

    position = place(F64(east) + 10.0 * rng.normal(), F64(north) + 10.0 * rng.normal())
    shift.settled.push(tracker.report(network, Report { at: now, position }) catch _ { continue })
    shift.heard.push(now)
  }

  shift.heard.push(now + 10s * rng.below(8))
  shift.settled.push(tracker.finish(shift.heard[shift.heard.size - 1]))
  shift
}

fn Shift.steps(self) -> List<Step> { @settled.flat_map(settled => settled.steps) }

fn Shift.passes(self) -> List<Pass> {
  @steps().filter_map(step => if step is :pass(pass) { pass } else { none })
}

test "the path is connected or broken, goes forward in time and keeps to the map" (seed: u32) {
  shift = disorderly_shift(seed)
  steps = shift.steps()
  for i in 1..steps.size {
    match (steps[i - 1], steps[i]) {
      (:pass(before), :pass(after)) =>
        expect before.to == after.from and before.left == after.entered
      (:pass(before), :path_break(at)) => expect before.left == at.last_seen
      (:path_break(at), :pass(after)) => expect at.last_seen < after.entered
      (:path_break(_), :path_break(_)) => panic("two breaks in a row")
    }
  }

  expect shift.passes().size > 0
  for pass in shift.passes() {
    ends = if pass.direction == :forward { (pass.from, pass.to) } else { (pass.to, pass.from) }
    expect pass.block == 10 * ends.0 + ends.1
      and [12, 23, 37, 45, 56, 14, 36, 89, 25].has(pass.block)
    expect (pass.from, pass.to) != (5, 2) and pass.entered <= pass.left
  }
}

test "each lift comes out once, and only counts on a pass at its own time" (seed: u32) {
  shift = disorderly_shift(seed)
  unplaced = shift.settled.flat_map(settled => settled.unplaced)
  counted = shift.lifts.filter(lift => not unplaced.has(lift))
  expect counted.size + unplaced.size == shift.lifts.size
  expect shift.passes().sum(pass => pass.lifts) == counted.size
  for pass in shift.passes() {
    expect pass.lifts <= counted.count(lift => pass.entered <= lift.at <= pass.left)
  }
}

test "a served pass has a lift, and was heard from throughout" (seed: u32) {
  shift = disorderly_shift(seed)
  for pass in shift.passes().filter(pass => pass.coverage == :served) {
    expect pass.lifts > 0 and shift.heard.any(at => pass.entered <= at <= pass.left)
    for i in 1..shift.heard.size {
      (from, until) = (shift.heard[i - 1], shift.heard[i])
      expect until - from <= 30s or pass.left < from or until < pass.entered
    }
  }
}
