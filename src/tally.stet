// What one entry's passes add up to. It takes the same room however many there are.

import ./ledger { Coverage }
import ./network { Direction }
import ./plan { Lane }

// What a board needs to know of a pass. It comes from the service's store, so it may be faulty.
// `shift` and `number` tell it from a repeat of it.
pub data FleetPass {
  shift: Int,
  number: Int,
  block: Int,
  direction: Direction,
  left: Moment,
  lifts: Int,
  coverage: Coverage,
}

pub fn FleetPass.lane(self) -> Lane { Lane { block: @block, direction: @direction } }

pub data Visit { shift: Int, left: Moment }

pub type State = collected | unsure | begun | passed | waiting

// `lifts` and `last_served` are of the served passes, and `last_seen` is of them all.
pub data Tally {
  lifts: Int = 0,
  has_gap: Bool = false,
  last_served: Visit? = none,
  last_seen: Visit? = none,
}

pub fn Tally.add(edit self, pass: FleetPass) {
  visit = Visit { shift: pass.shift, left: pass.left }
  @last_seen = later(@last_seen, visit)
  match pass.coverage {
    :served => {
      @lifts += pass.lifts
      @last_served = later(@last_served, visit)
    }
    :in_gap => @has_gap = true
    :driven => {}
  }
}

pub fn Tally.state(self, need: Int) -> State {
  if @lifts >= need { return :collected }
  if @has_gap { return :unsure }
  if @lifts > 0 { return :begun }
  if @last_seen is not none { :passed } else { :waiting }
}

pub fn Tally.last_visit(self) -> Visit? { @last_served else @last_seen }

// A tie goes to the lower shift, so that the order of the passes doesn't matter.
fn later(so_far: Visit?, visit: Visit) -> Visit {
  last = so_far else return visit
  if (visit.left, last.shift) > (last.left, visit.shift) { visit } else { last }
}
