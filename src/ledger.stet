// Turns a truck's settled legs and its bin lifts into what the office is told.

import ./network { Direction }
import ./trail { Leg }

// The id tells a lift from a repeat of it, so it has to be unique within the truck's shift.
pub data Lift { id: Int, at: Moment }

pub type Coverage = served | driven

// One drive along a block. `from` and `to` are intersections, in the order of travel.
pub data Pass {
  block: Int,
  direction: Direction,
  from: Int,
  to: Int,
  entered: Moment,
  left: Moment,
  lifts: Size,
  coverage: Coverage,
}

// The path ends here, and whatever comes next needn't connect to it.
pub data Break { last_seen: Moment }

pub type Step = pass(Pass) | path_break(Break)

// What one call has settled. Its steps follow those of the call before. The `unplaced` lifts will
// never count, since the truck's place at the time isn't known, or was settled before they came.
pub data Settled { steps: List<Step> = [], unplaced: List<Lift> = [] }

// A lift waits until the path has been settled up to its time.
pub type Ledger { lift_ids: Set<Int>, waiting: List<Lift> }

pub fn Ledger.new() -> Ledger { Ledger { lift_ids: Set(), waiting: [] } }

// Returns false if the lift is a repeat.
pub fn Ledger.add_lift(edit self, lift: Lift) -> Bool {
  if @lift_ids.has(lift.id) { return false }
  @lift_ids.add(lift.id)
  @waiting.push(lift)
  true
}

pub fn Ledger.add_leg(edit self, leg: Leg, edit settled: Settled) {
  lifts = @waiting.count(lift => lift.at <= leg.left and belongs(lift, leg))
  settled.unplaced += @waiting.filter(lift => lift.at <= leg.left and not belongs(lift, leg))
  @waiting.retain(lift => lift.at > leg.left)

  settled.steps.push(:pass(Pass {
    block: leg.way.block,
    direction: leg.way.direction,
    from: leg.way.from,
    to: leg.way.to,
    entered: leg.entered,
    left: leg.left,
    lifts,
    coverage: if lifts > 0 { :served } else { :driven },
  }))
}

// Gives up on the lifts that are still waiting, since no more legs will come.
pub fn Ledger.close(edit self, edit settled: Settled) {
  settled.unplaced += @waiting
  @waiting.clear()
}

// A leg that takes no time was only filled in between two reports, so it gets no lifts.
fn belongs(lift: Lift, leg: Leg) -> Bool {
  leg.entered < leg.left and leg.entered <= lift.at <= leg.left
}
