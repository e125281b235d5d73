// Turns a truck's settled legs into what the office is told.

import ./network { Direction }
import ./trail { Leg }

// One drive along a block. `from` and `to` are intersections, in the order of travel.
pub data Pass {
  block: Int,
  direction: Direction,
  from: Int,
  to: Int,
  entered: Moment,
  left: Moment,
}

// The path ends here, and whatever comes next needn't connect to it.
pub data Break { last_seen: Moment }

pub type Step = pass(Pass) | path_break(Break)

// What one call has settled. Its steps follow those of the call before.
pub data Settled { steps: List<Step> = [] }

pub fn pass_of(leg: Leg) -> Pass {
  Pass {
    block: leg.way.block,
    direction: leg.way.direction,
    from: leg.way.from,
    to: leg.way.to,
    entered: leg.entered,
    left: leg.left,
  }
}
