// What one entry's passes add up to. It takes the same room however many there are.

import ./ledger { Coverage }
import ./network { Direction }
import ./plan { Entry, Lane }

// What a board needs to know of a pass. It comes from the service's store, so it may be faulty.
// `shift` and `number` tell it from a repeat of it.
pub data FleetPass {
  shift: Int,
  number: Int,
  block: Int,
  direction: Direction,
  left: Moment,
  lifts: Int,
  coverage: Coverage,
}

pub fn FleetPass.lane(self) -> Lane { Lane { block: @block, direction: @direction } }

pub spec fn FleetPass.served_lifts(self) -> Int {
  if @coverage == :served { @lifts } else { 0 }
}

pub spec fn FleetPass.belongs_to(self, entry: Entry) -> Bool {
  entry.takes(Lane { block: @block, direction: @direction })
}

pub data Visit { shift: Int, left: Moment }

pub type State = collected | unsure | begun | passed | waiting

// `lifts` and `last_served` are of the served passes, and `last_seen` is of them all.
pub data Tally {
  lifts: Int = 0,
  has_gap: Bool = false,
  last_served: Visit? = none,
  last_seen: Visit? = none,
}

// The sum over the entry's own served passes.
pub spec fn lifts_of(entry: Entry, passes: [FleetPass]) -> Int {
  passes.sum(pass => if pass.belongs_to(entry) { pass.served_lifts() } else { 0 })
}

pub spec fn has_pass(entry: Entry, passes: [FleetPass], coverage: Coverage?) -> Bool {
  any pass in passes { pass.is_among(entry, coverage) }
}

// With no coverage, any will do.
spec fn FleetPass.is_among(self, entry: Entry, coverage: Coverage?) -> Bool {
  @belongs_to(entry) and (coverage is none or coverage == @coverage)
}

// Whether the visit is that of the entry's pass that left latest, with a tie going to the lower
// shift.
pub spec fn is_last(visit: Visit?, entry: Entry, passes: [FleetPass], coverage: Coverage?) -> Bool {
  last = visit else return not has_pass(entry, passes, coverage)
  (any pass in passes {
    pass.is_among(entry, coverage) and pass.shift == last.shift and pass.left == last.left
  })
    and every pass in passes {
      if pass.is_among(entry, coverage) {
        pass.left < last.left or (pass.left == last.left and pass.shift >= last.shift)
      }
    }
}

// Whether the tally is of just those of these passes that belong to the entry.
pub spec fn Tally.is_of(self, entry: Entry, passes: [FleetPass]) -> Bool {
  @lifts == lifts_of(entry, passes)
    and @has_gap == has_pass(entry, passes, :in_gap)
    and is_last(@last_served, entry, passes, :served)
    and is_last(@last_seen, entry, passes, none)
}

pub fn Tally.add(edit self, pass: FleetPass) {
  claim @lifts == old @lifts + pass.served_lifts()
  claim every entry: Entry {
    every passes: List<FleetPass> {
      if (old self).is_of(entry, passes) and pass.belongs_to(entry) {
        @is_of(entry, passes + [pass])
      }
    }
  }

  visit = Visit { shift: pass.shift, left: pass.left }
  @last_seen = later(@last_seen, visit)
  match pass.coverage {
    :served => {
      @lifts += pass.lifts
      @last_served = later(@last_served, visit)
    }
    :in_gap => @has_gap = true
    :driven => {}
  }
}

pub fn Tally.state(self, need: Int) -> State {
  if @lifts >= need { return :collected }
  if @has_gap { return :unsure }
  if @lifts > 0 { return :begun }
  if @last_seen is not none { :passed } else { :waiting }
}

pub fn Tally.last_visit(self) -> Visit? { @last_served else @last_seen }

// A tie goes to the lower shift, so that the order of the passes doesn't matter.
fn later(so_far: Visit?, visit: Visit) -> Visit {
  last = so_far else return visit
  if (visit.left, last.shift) > (last.left, visit.shift) { visit } else { last }
}
