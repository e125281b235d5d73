// The part of one plausible path that hasn't been settled yet.

import ./geometry { Point }
import ./network { Network, Way, leads_on }

// One drive along a way. The reports don't say just when a truck turned a corner, so each moment
// belongs to the way of the nearest report in time. A way that had no report takes no time.
pub data Leg { way: Way, entered: Moment, left: Moment, is_partial: Bool = false }

// Where a path has got to, and when it goes on from there. If it ended in a break, there's no
// intersection, and it resumes at a later time.
pub data End { intersection: Int?, at: Moment, resumes: Moment }

pub spec fn Leg.end(self) -> End { End { intersection: @way.to, at: @left, resumes: @left } }

// A leg begins when the path resumes, and just where it got to unless that was a break.
pub spec fn Leg.follows(self, before: End?) -> Bool {
  end = before else return true
  @entered == end.resumes and (end.intersection is none or end.intersection == @way.from)
}

pub spec fn is_chain(before: End?, legs: [Leg]) -> Bool {
  (legs.size == 0 or legs[0].follows(before))
    and (every i in 1..legs.size { legs[i].follows(legs[i - 1].end()) })
    and every leg in legs { leg.entered <= leg.left }
}

pub spec fn are_in(legs: [Leg], network: Network) -> Bool {
  every leg in legs { network.has(leg.way) }
}

pub spec fn end_after(before: End?, legs: [Leg]) -> End? {
  if legs.size == 0 { before } else { legs[legs.size - 1].end() }
}

pub spec fn is_before(before: End?, time: Moment) -> Bool {
  end = before else return true
  end.at < time
}

// A turn that the truck hasn't yet gone far from, so that it may only be the receiver's drift.
// `leg` is the index of the leg that it ends, and `was_partial` is what that leg was without it.
type Turn { place: Point, leg: Size, was_partial: Bool }

// Where the truck was next seen after a signal gap, and the time that's given to turns in that gap.
type Crossing { place: Point, halfway: Moment }

// The truck is still on the `current` leg, whose `left` is the time of the last report that fit.
// `start` is where the path began. It and `crossing` last until the truck has gone far from there.
pub type Trail {
  pub readonly finished: List<Leg>,
  pub readonly current: Leg,
  doubted: Turn?,
  start: Point?,
  crossing: Crossing?,
}
  claim is_chain(none, @finished) and @current.follows(end_after(none, @finished))
  claim @current.entered <= @current.left and every leg in @finished { leg.left < @current.left }
  claim if @doubted is some(turn) { turn.leg <= @finished.size }

// How many of the finished legs can't turn out to be drift.
pub fn Trail.sure(self) -> Size {
  if @start is not none { 0 } else { @doubted?.leg else @finished.size }
}

// Whether the trail goes on from where the settled path got to.
pub spec fn Trail.follows(self, before: End?) -> Bool {
  first = if @finished.size == 0 { @current } else { @finished[0] }
  first.follows(before)
    and is_before(before, @current.left)
    and (@start is none or before?.intersection is none)
}

pub spec fn Trail.keeps_to(self, network: Network) -> Bool {
  are_in(@finished, network) and network.has(@current.way)
}

pub spec fn Trail.begins_with(self, legs: [Leg]) -> Bool {
  legs.size <= @sure() and every i, leg in legs { @finished[i] == leg }
}

pub fn Trail.new(way: Way, start: Point, entered: Moment, now: Moment) -> Trail {
  proved require entered <= now

  Trail {
    finished: [],
    current: Leg { way, entered, left: now },
    doubted: none,
    start,
    crossing: none,
  }
}

pub fn Trail.begins_at(self, time: Moment) -> Bool {
  @finished.is_empty() and @current.entered == time
}

// Records that the truck has entered these ways, if any, since it was last seen.
pub fn Trail.extend(edit self, ways: [Way], now: Moment) {
  proved require leads_on(@current.way, ways) and @current.left < now
  claim @current.left == now
  claim every before: End? {
    if (old self).follows(before) { @follows(before) }
  }

  claim every network: Network {
    if (old self).keeps_to(network) and ways.all(way => network.has(way)) { @keeps_to(network) }
  }

  // If it's back on the way that a doubted turn ended, it has gone on again, and so never turned.
  var first = 0
  if @doubted is some(turn)
      and @finished.get(turn.leg) is some(leg)
      and ways.find(leg.way) is some(again) {
    @drop_doubted_turn()
    first = again + 1
  }

  halfway = @halfway_to(now)
  for way in ways[first..] {
    @finished.push(Leg { ..@current, left: halfway })
    @current = Leg { way, entered: halfway, left: halfway }
  }

  @current.left = now
}

fn Trail.halfway_to(self, now: Moment) -> Moment { @current.left + (now - @current.left) / 2 }

// Records that the latest move crossed a signal gap, from the end of `before` to this place. A turn
// that was still in doubt belongs in the gap.
pub fn Trail.cross_gap(edit self, before: Trail, place: Point) {
  claim @current.left == old @current.left
  claim every end: End? {
    if (old self).follows(end) { @follows(end) }
  }

  claim every network: Network {
    if (old self).keeps_to(network) { @keeps_to(network) }
  }

  halfway = before.halfway_to(@current.left)
  if before.doubted is some(turn) { @end_legs_at(turn.leg, halfway) }
  @crossing = Crossing { place, halfway }
}

// Has each finished leg from the `first` on end at this time, if that one had begun by then.
fn Trail.end_legs_at(edit self, first: Size, at: Moment) {
  if not (@finished.get(first) is some(leg) and leg.entered <= at < @current.left) { return }
  @finished[first].left = at
  for edit later in @finished[first + 1..] { (later.entered, later.left) = (at, at) }
  @current.entered = at
}

// Records that the current leg is about to end in a turn at this place.
pub fn Trail.doubt_turn(edit self, place: Point) {
  if @doubted is none {
    @doubted = Turn { place, leg: @finished.size, was_partial: @current.is_partial }
  }
}

// Records that the truck has turned around at this place on its block, since it was last seen.
pub fn Trail.turn_back(edit self, back: Way, place: Point, is_midway: Bool, now: Moment) {
  proved require back.from == @current.way.to and @current.left < now
  claim @current.left == now
  claim every before: End? {
    if (old self).follows(before) { @follows(before) }
  }

  claim every network: Network {
    if (old self).keeps_to(network) and network.has(back) { @keeps_to(network) }
  }

  if @start is some(start) {
    // Nothing has shown which way it faced before, so the path begins again.
    self = Trail(back, start, @finished.first()?.entered else @current.entered, now)
    if is_midway { @mark_partial() }
    return
  }

  leg = @finished.size
  @doubt_turn(place)
  if is_midway { @mark_partial() }
  @extend([back], now)
  if is_midway and @doubted is not none { @mark_partial() }

  // Nothing has shown which way it faced since the gap, so the turn belongs in the gap.
  if @crossing is some(gap) { @end_legs_at(leg, gap.halfway) }
}

// Records that the truck has been at this place. Farther than `drift` from another, it has moved.
pub fn Trail.reach(edit self, place: Point, drift: F64) {
  if @start is some(start) and start.distance(place) > drift { @start = none }
  if @crossing is some(gap) and gap.place.distance(place) > drift { @crossing = none }
  if @doubted is some(turn) and turn.place.distance(place) > drift { @doubted = none }
}

// Takes back a turn that's in doubt, and all that came after it.
pub fn Trail.drop_doubted_turn(edit self) {
  turn = @doubted else return
  if @finished.get(turn.leg) is some(leg) {
    @current = Leg { ..leg, left: @current.left, is_partial: turn.was_partial }
  }

  @finished.truncate(turn.leg)
  @doubted = none
}

// Records that the current leg begins or ends in the middle of its block.
pub fn Trail.mark_partial(edit self) { @current.is_partial = true }

// Returns how many sure legs the two trails begin with in common.
pub fn Trail.shared_with(self, other: Trail) -> Size {
  claim result <= @sure() and result <= other.sure()
  claim every i in 0..result { @finished[i] == other.finished[i] }
  claim result == min(@sure(), other.sure()) or @finished[result] != other.finished[result]

  most = min(@sure(), other.sure())
  for i in 0..most {
    if @finished[i] != other.finished[i] { return i }
  }

  most
}

pub fn Trail.drop_first(edit self, count: Size) {
  proved require count <= @sure()
  claim @sure() == (old self).sure() - count
  claim identical(@current, old @current) and identical(@finished, (old @finished)[count..])
  claim every before: End? {
    if (old self).follows(before) { @follows(end_after(before, (old @finished)[..count])) }
  }

  @finished.remove_range(0, count)
  if edit @doubted is some(turn) { turn.leg -= count }
}

// Returns all the legs of a path that ends here.
pub fn Trail.end(self) -> List<Leg> {
  claim every before: End? {
    if @follows(before) { is_chain(before, result) }
  }

  claim identical(result, @finished + [@current])
  claim result.size > 0 and result[result.size - 1].left == @current.left

  @finished + [@current]
}
