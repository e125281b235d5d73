// The part of one plausible path that hasn't been settled yet.

import ./network { Network, Way, leads_on }

// One drive along a way. The reports don't say just when a truck turned a corner, so each moment
// belongs to the way of the nearest report in time. A way that had no report takes no time.
pub data Leg { way: Way, entered: Moment, left: Moment, is_partial: Bool = false }

// Where a path has got to, and when it goes on from there. If it ended in a break, there's no
// intersection, and it resumes at a later time.
pub data End { intersection: Int?, at: Moment, resumes: Moment }

pub spec fn Leg.end(self) -> End { End { intersection: @way.to, at: @left, resumes: @left } }

// A leg begins when the path resumes, and just where it got to unless that was a break.
pub spec fn Leg.follows(self, before: End?) -> Bool {
  end = before else return true
  @entered == end.resumes and (end.intersection is none or end.intersection == @way.from)
}

pub spec fn is_chain(before: End?, legs: [Leg]) -> Bool {
  (legs.size == 0 or legs[0].follows(before))
    and (every i in 1..legs.size { legs[i].follows(legs[i - 1].end()) })
    and every leg in legs { leg.entered <= leg.left }
}

pub spec fn are_in(legs: [Leg], network: Network) -> Bool {
  every leg in legs { network.has(leg.way) }
}

pub spec fn end_after(before: End?, legs: [Leg]) -> End? {
  if legs.size == 0 { before } else { legs[legs.size - 1].end() }
}

pub spec fn is_before(before: End?, time: Moment) -> Bool {
  end = before else return true
  end.at < time
}

// The truck is still on the `current` leg, whose `left` is the time of the last report that fit.
pub type Trail { pub readonly finished: List<Leg>, pub readonly current: Leg }
  claim is_chain(none, @finished) and @current.follows(end_after(none, @finished))
  claim @current.entered <= @current.left and every leg in @finished { leg.left < @current.left }

// Whether the trail goes on from where the settled path got to.
pub spec fn Trail.follows(self, before: End?) -> Bool {
  first = if @finished.size == 0 { @current } else { @finished[0] }
  first.follows(before) and is_before(before, @current.left)
}

pub spec fn Trail.keeps_to(self, network: Network) -> Bool {
  are_in(@finished, network) and network.has(@current.way)
}

pub spec fn Trail.begins_with(self, legs: [Leg]) -> Bool {
  legs.size <= @finished.size and every i, leg in legs { @finished[i] == leg }
}

pub fn Trail.new(way: Way, entered: Moment, now: Moment) -> Trail {
  proved require entered <= now

  Trail { finished: [], current: Leg { way, entered, left: now } }
}

pub fn Trail.begins_at(self, time: Moment) -> Bool {
  @finished.is_empty() and @current.entered == time
}

// Records that the truck has entered these ways, if any, since it was last seen.
pub fn Trail.extend(edit self, ways: [Way], now: Moment) {
  proved require leads_on(@current.way, ways) and @current.left < now
  claim @current.left == now
  claim every before: End? {
    if (old self).follows(before) { @follows(before) }
  }

  claim every network: Network {
    if (old self).keeps_to(network) and ways.all(way => network.has(way)) { @keeps_to(network) }
  }

  halfway = @current.left + (now - @current.left) / 2
  for way in ways {
    @finished.push(Leg { ..@current, left: halfway })
    @current = Leg { way, entered: halfway, left: halfway }
  }

  @current.left = now
}

// Records that the current leg begins or ends in the middle of its block.
pub fn Trail.mark_partial(edit self) { @current.is_partial = true }

// Returns how many finished legs the two trails begin with in common.
pub fn Trail.shared_with(self, other: Trail) -> Size {
  claim result <= @finished.size and result <= other.finished.size
  claim every i in 0..result { @finished[i] == other.finished[i] }
  claim result == min(@finished.size, other.finished.size)
    or @finished[result] != other.finished[result]

  most = min(@finished.size, other.finished.size)
  for i in 0..most {
    if @finished[i] != other.finished[i] { return i }
  }

  most
}

pub fn Trail.drop_first(edit self, count: Size) {
  claim identical(@current, old @current) and identical(@finished, (old @finished)[count..])
  claim every before: End? {
    if (old self).follows(before) { @follows(end_after(before, (old @finished)[..count])) }
  }

  @finished.remove_range(0, count)
}

// Returns all the legs of a path that ends here.
pub fn Trail.end(self) -> List<Leg> {
  claim every before: End? {
    if @follows(before) { is_chain(before, result) }
  }

  claim identical(result, @finished + [@current])
  claim result.size > 0 and result[result.size - 1].left == @current.left

  @finished + [@current]
}
