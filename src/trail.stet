// The part of one plausible path that hasn't been settled yet.

import ./network { Way }

// One drive along a way. The reports don't say just when a truck turned a corner, so each moment
// belongs to the way of the nearest report in time. A way that had no report takes no time.
pub data Leg { way: Way, entered: Moment, left: Moment, is_partial: Bool = false }

// The truck is still on the `current` leg, whose `left` is the time of the last report that fit.
pub type Trail { pub readonly finished: List<Leg>, pub readonly current: Leg }

pub fn Trail.new(way: Way, now: Moment) -> Trail {
  Trail { finished: [], current: Leg { way, entered: now, left: now } }
}

// Records that the truck has entered these ways, if any, since it was last seen.
pub fn Trail.extend(edit self, ways: [Way], now: Moment) {
  halfway = @current.left + (now - @current.left) / 2
  for way in ways {
    @finished.push(Leg { ..@current, left: halfway })
    @current = Leg { way, entered: halfway, left: halfway }
  }

  @current.left = now
}

// Records that the current leg begins or ends in the middle of its block.
pub fn Trail.mark_partial(edit self) { @current.is_partial = true }

// Returns how many finished legs the two trails begin with in common.
pub fn Trail.shared_with(self, other: Trail) -> Size {
  most = min(@finished.size, other.finished.size)
  for i in 0..most {
    if @finished[i] != other.finished[i] { return i }
  }

  most
}

pub fn Trail.drop_first(edit self, count: Size) { @finished.remove_range(0, count) }

// Returns all the legs of a path that ends here.
pub fn Trail.end(self) -> List<Leg> { @finished + [@current] }
