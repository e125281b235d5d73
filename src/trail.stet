// The part of one plausible path that hasn't been settled yet.

part turns

import ./connections { Connections }
import ./fix { Fix }
import ./geometry { Point }
import ./moves { Move }
import ./network { Network, Spot, Way, leads_on }
import ./stop { Stop }

// A place counts as a block's corner if it's within this many times the noise.
const corner_margin = 2.0

// One drive along a way. The reports don't say just when a truck turned a corner, so each moment
// belongs to the way of the nearest report in time. A way that had no report takes no time.
pub data Leg { way: Way, entered: Moment, left: Moment, is_partial: Bool = false }

// Where a path has got to, and when it goes on from there. If it ended in a break, there's no
// intersection, and it resumes at a later time.
pub data End { intersection: Int?, at: Moment, resumes: Moment }

pub spec fn Leg.end(self) -> End { End { intersection: @way.to, at: @left, resumes: @left } }

// A leg begins when the path resumes, and just where it got to unless that was a break.
pub spec fn Leg.follows(self, before: End?) -> Bool {
  end = before else return true
  @entered == end.resumes and (end.intersection is none or end.intersection == @way.from)
}

pub spec fn is_chain(before: End?, legs: [Leg]) -> Bool {
  (legs.size == 0 or legs[0].follows(before))
    and (every i in 1..legs.size { legs[i].follows(legs[i - 1].end()) })
    and every leg in legs { leg.entered <= leg.left }
}

pub spec fn are_in(legs: [Leg], network: Network) -> Bool {
  every leg in legs { network.has(leg.way) }
}

pub spec fn end_after(before: End?, legs: [Leg]) -> End? {
  if legs.size == 0 { before } else { legs[legs.size - 1].end() }
}

pub spec fn is_before(before: End?, time: Moment) -> Bool {
  end = before else return true
  end.at < time
}

// The truck is still on the `current` leg, whose `left` is the time of the last report that fit.
// That report put it at `spot`.
pub type Trail {
  pub readonly finished: List<Leg>,
  pub readonly current: Leg,
  pub readonly spot: Spot,
  doubts: Doubts,
}
  claim is_chain(none, @finished) and @current.follows(end_after(none, @finished))
  claim @current.entered <= @current.left and every leg in @finished { leg.left < @current.left }
  claim @doubts.are_about(@finished, @current)

// Whether the trail goes on from where the settled path got to.
pub spec fn Trail.follows(self, before: End?) -> Bool {
  first = if @finished.size == 0 { @current } else { @finished[0] }
  first.follows(before)
    and is_before(before, @current.left)
    and (@doubts.start is none or before?.intersection is none)
}

pub spec fn Trail.keeps_to(self, network: Network) -> Bool {
  are_in(@finished, network) and network.has(@current.way)
}

pub spec fn Trail.begins_with(self, legs: [Leg]) -> Bool {
  legs.size <= @sure() and every i, leg in legs { @finished[i] == leg }
}

// Returns a trail that's first seen at one of the fix's spots, and covers the time from `began`.
pub fn Trail.new(spot: Spot, fix: Fix, stop: Stop, began: Moment) -> Trail {
  proved require began <= fix.at

  is_partial = is_far_from_corner(spot.offset, fix.noise)
  Trail {
    finished: [],
    current: Leg { way: spot.way, entered: began, left: fix.at, is_partial },
    spot,
    doubts: Doubts(place_at(spot, fix, stop), began),
  }
}

pub fn Trail.begins_at(self, time: Moment) -> Bool {
  @finished.is_empty() and @current.entered == time
}

// How many of the finished legs can't turn out to be drift.
pub fn Trail.sure(self) -> Size { @doubts.first_leg() else @finished.size }

// Returns how many sure legs the two trails begin with in common.
pub fn Trail.shared_with(self, other: Trail) -> Size {
  claim result <= @sure() and result <= other.sure()
  claim every i in 0..result { @finished[i] == other.finished[i] }
  claim result == min(@sure(), other.sure()) or @finished[result] != other.finished[result]

  most = min(@sure(), other.sure())
  for i in 0..most {
    if @finished[i] != other.finished[i] { return i }
  }

  most
}

pub fn Trail.drop_first(edit self, count: Size) {
  proved require count <= @sure()
  claim @sure() == (old self).sure() - count
  claim identical(@current, old @current) and identical(@finished, (old @finished)[count..])
  claim every before: End? {
    if (old self).follows(before) { @follows(end_after(before, (old @finished)[..count])) }
  }

  @finished.remove_range(0, count)
  @doubts.drop_legs(count)
}

// Returns all the legs of a path that ends here. A turn that's still in doubt is no turn.
pub fn Trail.end(take self, noise: F64) -> List<Leg> {
  claim every before: End? {
    if (old self).follows(before) { is_chain(before, result) }
  }

  claim every network: Network {
    if (old self).keeps_to(network) { are_in(result, network) }
  }

  claim result.size > 0 and result[result.size - 1].left == old @current.left

  @take_back_turn()
  if is_far_from_corner(@spot.remaining(), noise) { @current.is_partial = true }
  @finished + [@current]
}

// Adds a leg for each of the ways that the truck has entered since it was last seen, if any.
fn Trail.extend(edit self, ways: [Way], now: Moment) {
  proved require leads_on(@current.way, ways) and @current.left < now
  claim @current.left == now
  claim every before: End? {
    if (old self).follows(before) { @follows(before) }
  }

  claim every network: Network {
    if (old self).keeps_to(network) and ways.all(way => network.has(way)) { @keeps_to(network) }
  }

  halfway = @halfway_to(now)
  for way in ways {
    @finished.push(Leg { ..@current, left: halfway })
    @current = Leg { way, entered: halfway, left: halfway }
  }

  @current.left = now
}

fn Trail.halfway_to(self, now: Moment) -> Moment { @current.left + (now - @current.left) / 2 }

// Has each finished leg from the `first` on end at this time, if that one had begun by then.
fn Trail.end_legs_at(edit self, first: Size, at: Moment) {
  if not (@finished.get(first) is some(leg) and leg.entered <= at < @current.left) { return }
  @finished[first].left = at
  for edit later in @finished[first + 1..] { (later.entered, later.left) = (at, at) }
  @current.entered = at
}

fn is_far_from_corner(distance: F64, noise: F64) -> Bool { distance > corner_margin * noise }
