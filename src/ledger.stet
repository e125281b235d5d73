// Turns a truck's settled legs and its bin lifts into what the office is told.

import ./network { Direction }
import ./trail { Leg }

// The id tells a lift from a repeat of it, so it has to be unique within the truck's shift.
pub data Lift { id: Int, at: Moment }

// A time in which the truck's place isn't known: a signal gap, or a break in its path.
pub data Gap { from: Moment, until: Moment }

// A pass is `in_gap` if a gap touches any part of it, and then its lifts don't make it `served`.
pub type Coverage = served | driven | in_gap

// One drive along a block. `from` and `to` are intersections, in the order of travel. A pass is
// partial if the truck wasn't followed along the whole block, because its path began, ended or
// turned back midway.
pub data Pass {
  block: Int,
  direction: Direction,
  from: Int,
  to: Int,
  entered: Moment,
  left: Moment,
  is_partial: Bool,
  lifts: Size,
  coverage: Coverage,
}

// `no_fit` means that reports came, but no permitted route explains them.
pub type Cause = signal_gap | no_fit

// The path ends here, and whatever comes next needn't connect to it.
pub data Break { last_seen: Moment, cause: Cause }

pub type Step = pass(Pass) | path_break(Break)

// What one call has settled. Its steps follow those of the call before. The `unplaced` lifts will
// never count, since the truck's place at the time isn't known, or was settled before they came.
pub data Settled { steps: List<Step> = [], unplaced: List<Lift> = [] }

// A lift waits until the path has been settled up to its time.
pub type Ledger { lift_ids: Set<Int>, waiting: List<Lift>, gaps: List<Gap> }

pub fn Ledger.new() -> Ledger { Ledger { lift_ids: Set(), waiting: [], gaps: [] } }

// Returns false if the lift is a repeat.
pub fn Ledger.add_lift(edit self, lift: Lift) -> Bool {
  if @lift_ids.has(lift.id) { return false }
  @lift_ids.add(lift.id)
  @waiting.push(lift)
  true
}

pub fn Ledger.add_gap(edit self, gap: Gap) { @gaps.push(gap) }

pub fn Ledger.add_leg(edit self, leg: Leg, edit settled: Settled) {
  lifts = @waiting.count(lift => lift.at <= leg.left and belongs(lift, leg, @gaps))
  settled.unplaced += @waiting.filter(lift => lift.at <= leg.left and not belongs(lift, leg, @gaps))
  @waiting.retain(lift => lift.at > leg.left)

  settled.steps.push(:pass(Pass {
    block: leg.way.block,
    direction: leg.way.direction,
    from: leg.way.from,
    to: leg.way.to,
    entered: leg.entered,
    left: leg.left,
    is_partial: leg.is_partial,
    lifts,
    coverage: coverage(leg, lifts, @gaps),
  }))
}

// Gives up on the lifts that are still waiting, since no more legs will come.
pub fn Ledger.close(edit self, edit settled: Settled) {
  settled.unplaced += @waiting
  @waiting.clear()
}

// A leg that takes no time was only filled in between two reports, so it gets no lifts.
fn belongs(lift: Lift, leg: Leg, gaps: [Gap]) -> Bool {
  leg.entered < leg.left
    and leg.entered <= lift.at <= leg.left
    and not gaps.any(gap => gap.from < lift.at < gap.until)
}

fn coverage(leg: Leg, lifts: Size, gaps: [Gap]) -> Coverage {
  if gaps.any(gap => gap.from <= leg.left and leg.entered <= gap.until) { return :in_gap }
  if lifts > 0 { :served } else { :driven }
}
