// Turns a truck's settled legs and its bin lifts into what the office is told.

part proofs/ledger

import ./network { Block, Direction, Network }
import ./sightings { Sighting, Sightings, are_far, are_on_one_way }
import ./trail { End, Leg, are_in, end_after, is_before, is_chain }

// The id tells a lift from a repeat of it, so it has to be unique within the truck's shift.
pub data Lift { id: Int, at: Moment }

// A time in which the truck's place isn't known: a signal gap, or a break in its path.
pub data Gap { from: Moment, until: Moment }

// A pass is `in_gap` if a gap touches any part of it, and then its lifts don't make it `served`.
pub type Coverage = served | driven | in_gap

// One drive along a block. `from` and `to` are intersections, in the order of travel. A pass is
// partial if the truck wasn't followed along the whole block, because its path began, ended or
// turned back midway. A shift's passes are numbered from 1, and its breaks aren't.
pub data Pass {
  number: Int,
  block: Int,
  direction: Direction,
  from: Int,
  to: Int,
  entered: Moment,
  left: Moment,
  is_partial: Bool,
  lifts: Size,
  coverage: Coverage,
}

pub spec fn Pass.describes(self, leg: Leg) -> Bool {
  @block == leg.way.block
    and @direction == leg.way.direction
    and @from == leg.way.from
    and @to == leg.way.to
    and @entered == leg.entered
    and @left == leg.left
    and @is_partial == leg.is_partial
}

// `no_fit` means that reports came, but no permitted route explains them.
pub type Cause = signal_gap | no_fit

// The path ends here, and whatever comes next needn't connect to it.
pub data Break { last_seen: Moment, cause: Cause }

pub type Step = pass(Pass) | path_break(Break)

// What one call has settled. Its steps follow those of the call before. The `unplaced` lifts will
// never count, since the truck's place at the time isn't known, or was settled before they came,
// or since the reports around them are far from the pass's block, or on a one-way block beside it.
pub data Settled { steps: List<Step> = [], unplaced: List<Lift> = [] }

// A lift waits until the path has been settled up to its time. `history` is every step so far, and
// `resumed` is when the path began again after its latest break.
pub type Ledger {
  pub readonly lift_ids: Set<Int>,
  pub readonly waiting: List<Lift>,
  pub readonly gaps: List<Gap>,
  pub readonly sightings: Sightings,
  pub readonly history: ProofOnly<List<Step>>,
  pass_count: Int,
  resumed: ProofOnly<Moment>,
}
  claim is_connected(@history) and none_served_beside_breaks(@history)
  claim is_numbered(@history) and @pass_count == passes_in(@history)
  claim if @history.last() is some(:path_break(at)) {
    at.last_seen < @resumed and @gaps.has(Gap { from: at.last_seen, until: @resumed })
  }
  claim lifts_counted(@history) + @waiting.size <= @lift_ids.size
  claim every gap in @gaps { none_served(@history, gap.from, gap.until) }
  claim every step in @history {
    if step is :pass(pass) { @end() is some(end) and pass.left <= end.at }
  }
  claim every at: Moment {
    @sightings.are_kept_from(at) or (@end() is some(end) and at < end.at)
  }

// Each pass begins where and when the one before it ended, unless there's a break between them.
// Time never goes back, so no step is about a time that an earlier one has settled.
pub spec fn is_connected(steps: [Step]) -> Bool {
  (every i in 1..steps.size { may_follow(steps[i - 1], steps[i]) }) and every step in steps {
    if step is :pass(pass) { pass.entered <= pass.left }
  }
}

spec fn may_follow(before: Step, after: Step) -> Bool {
  match (before, after) {
    (:pass(first), :pass(second)) => first.to == second.from and first.left == second.entered
    (:pass(pass), :path_break(at)) => pass.left == at.last_seen
    (:path_break(at), :pass(pass)) => at.last_seen < pass.entered
    (:path_break(_), :path_break(_)) => false
  }
}

// Whether the passes are numbered 1, 2, 3 and so on, straight across any breaks.
pub spec fn is_numbered(steps: [Step]) -> Bool {
  every i, step in steps {
    if step is :pass(pass) { pass.number == passes_in(steps[..i]) + 1 }
  }
}

spec fn passes_in(steps: [Step]) -> Int { steps.count(step => step is :pass(_)) }

// Whether each pass is along one of these blocks, between its corners, in a permitted direction.
pub spec fn is_permitted(steps: [Step], blocks: [Block]) -> Bool {
  every step in steps {
    if step is :pass(pass) {
      any block in blocks {
        block.id == pass.block and block.allows(pass.direction, pass.from, pass.to)
      }
    }
  }
}

// Whether no served pass includes any moment from `from` to `until`.
pub spec fn none_served(steps: [Step], from: Moment, until: Moment) -> Bool {
  every step in steps {
    if step is :pass(pass) and pass.coverage == :served { pass.left < from or until < pass.entered }
  }
}

pub spec fn none_served_beside_breaks(steps: [Step]) -> Bool {
  every i in 1..steps.size {
    match (steps[i - 1], steps[i]) {
      (:pass(pass), :path_break(_)) | (:path_break(_), :pass(pass)) => pass.coverage != :served
      else => true
    }
  }
}

pub spec fn lifts_counted(steps: [Step]) -> Int {
  steps.sum(step => if step is :pass(pass) { pass.lifts } else { 0 })
}

// Whether these steps are passes along the first of these legs.
pub spec fn are_along(steps: [Step], legs: [Leg]) -> Bool {
  steps.size <= legs.size
    and every i, step in steps { step is :pass(pass) and pass.describes(legs[i]) }
}

// The break that a call ends with, if any.
pub spec fn Settled.path_break(self) -> Break? {
  if @steps.last() is some(:path_break(at)) { at } else { none }
}

pub spec fn Settled.lift_count(self) -> Int { lifts_counted(@steps) + @unplaced.size }

pub spec fn Lift.is_in(self, gaps: [Gap]) -> Bool {
  any gap in gaps { gap.from < @at < gap.until }
}

pub spec fn Lift.is_after(self, steps: [Step]) -> Bool {
  every step in steps {
    if step is :pass(pass) { pass.left < @at }
  }
}

// Whether a lift counts on this pass. One at the very moment of a corner goes to the earlier pass,
// unless that was settled by an earlier call, which makes this pass the first. `seen` has the
// reports that were accepted by the time that the pass was settled.
spec fn Pass.takes(self, lift: Lift, is_first: Bool, gaps: [Gap], seen: [Sighting]) -> Bool {
  @entered < @left
    and (@entered < lift.at or (is_first and @entered == lift.at))
    and lift.at <= @left
    and not lift.is_in(gaps)
    and not are_far(seen, @block, lift.at)
    and not are_on_one_way(seen, @block, @from, @to, @entered, @left)
}

spec fn Lift.is_counted(self, steps: [Step], gaps: [Gap], seen: [Sighting]) -> Bool {
  any i, step in steps { step is :pass(pass) and pass.takes(self, i == 0, gaps, seen) }
}

spec fn Pass.is_judged_by(self, gaps: [Gap]) -> Bool {
  is_clear = every gap in gaps { @left < gap.from or gap.until < @entered }
  match @coverage {
    :served => is_clear and @lifts > 0
    :driven => is_clear and @lifts == 0
    :in_gap => not is_clear
  }
}

// Whether each pass counts just the lifts that it takes, and its coverage follows from them and the
// gaps.
pub spec fn are_counted(steps: [Step], lifts: [Lift], gaps: [Gap], seen: [Sighting]) -> Bool {
  every i, step in steps {
    if step is :pass(pass) {
      pass.lifts == lifts.count(lift => pass.takes(lift, i == 0, gaps, seen))
        and pass.is_judged_by(gaps)
    }
  }
}

// Whether each served pass has one of these lifts between its own times.
pub spec fn served_have_lifts(steps: [Step], lifts: [Lift]) -> Bool {
  every step in steps {
    if step is :pass(pass) and pass.coverage == :served {
      any lift in lifts { pass.entered <= lift.at <= pass.left }
    }
  }
}

// Whether `rest` has just the lifts that no pass takes, in any order.
pub spec fn are_left_over(
  rest: [Lift],
  steps: [Step],
  lifts: [Lift],
  gaps: [Gap],
  seen: [Sighting],
) -> Bool {
  every lift: Lift {
    rest.count_of(lift) == if lift.is_counted(steps, gaps, seen) { 0 } else { lifts.count_of(lift) }
  }
}

pub spec fn Ledger.end(self) -> End? {
  match try @history.last() {
    :pass(pass) => End { intersection: pass.to, at: pass.left, resumes: pass.left }
    :path_break(at) => End { intersection: none, at: at.last_seen, resumes: @resumed }
  }
}

pub fn Ledger.new() -> Ledger {
  claim result.history.size == 0 and result.lift_ids.size == 0 and result.waiting.size == 0

  Ledger {
    lift_ids: Set(),
    waiting: [],
    gaps: [],
    sightings: Sightings(),
    history: proof_only([]),
    pass_count: 0,
    resumed: proof_only(Moment.epoch()),
  }
}

// Returns false if the lift is a repeat.
pub fn Ledger.add_lift(edit self, lift: Lift) -> Bool {
  if @lift_ids.has(lift.id) { return false }
  @lift_ids.add(lift.id)
  @waiting.push(lift)
  true
}

pub fn Ledger.add_sighting(edit self, take sighting: Sighting) {
  proved require if @sightings.all.last() is some(latest) { latest.at < sighting.at }
  claim @sightings.all == old @sightings.all + [sighting]
  claim identical(self, Ledger { ..old self, sightings: @sightings })

  @sightings.add(sighting)
}

pub fn Ledger.add_gap(edit self, gap: Gap) {
  // It would be too late to hear of a gap in a time that has been settled.
  proved require is_before(@end(), gap.from)

  @gaps.push(gap)
}

pub fn Ledger.add_legs(edit self, legs: [Leg]) -> Settled {
  proved require is_chain(@end(), legs)
  claim @history == old @history + result.steps and @end() == end_after((old self).end(), legs)
  claim @sightings.all == old @sightings.all
  claim result.steps.size == legs.size and are_along(result.steps, legs)
  claim result.lift_count() + @waiting.size == old @waiting.size
  claim are_counted(result.steps, old @waiting, @gaps, @sightings.all)
  claim served_have_lifts(result.steps, old @waiting)
  claim are_left_over(result.unplaced + @waiting, result.steps, old @waiting, @gaps, @sightings.all)
  claim every lift in old @waiting { @waiting.has(lift) == lift.is_after(result.steps) }
  claim every network: Network {
    if are_in(legs, network) { is_permitted(result.steps, network.supplied) }
  }

  var settled = Settled {}
  for i, leg in legs {
    invariant settled.steps.size == i and are_along(settled.steps, legs)
    invariant are_left_over(
      settled.unplaced + @waiting,
      settled.steps,
      old @waiting,
      @gaps,
      @sightings.all,
    )
    invariant @waiting == (old @waiting).filter(lift => lift.is_after(settled.steps))
    invariant every network: Network {
      if are_in(legs, network) { is_permitted(settled.steps, network.supplied) }
    }

    spec unplaced = settled.unplaced
    pass = @add_leg(leg, edit settled.unplaced)
    proof one_more_pass(settled.steps, pass, old @waiting, @gaps, @sightings.all, unplaced)
    settled.steps.push(:pass(pass))
  }

  if legs.last() is some(last) { @sightings.forget_before(last.left) }
  settled
}

pub fn Ledger.add_break(edit self, at: Break, resumes: Moment) -> Step {
  proved require at.last_seen < resumes and @gaps.has(Gap { from: at.last_seen, until: resumes })
  proved require @end() is some(end) and end.intersection is not none and end.at == at.last_seen
  claim @history == old @history + [result] and result == :path_break(at)
  claim @end() == End { intersection: none, at: at.last_seen, resumes }

  @history = proof_only(@history + [Step.path_break(at)])
  @resumed = proof_only(resumes)
  :path_break(at)
}

fn Ledger.add_leg(edit self, leg: Leg, edit unplaced: List<Lift>) -> Pass {
  proved require leg.follows(@end()) and leg.entered <= leg.left
  claim @history == old @history + [Step.pass(result)]
  claim result.describes(leg)

  // Each lift whose time has come is counted or unplaced, and then stops waiting.
  claim result.lifts + unplaced.size + @waiting.size == old unplaced.size + old @waiting.size
  claim @waiting == (old @waiting).filter(lift => lift.at > leg.left)
  claim result.lifts
    == (old @waiting).count(lift => result.takes(lift, true, @gaps, @sightings.all))
  claim unplaced
    == old unplaced + (old @waiting).filter(
      lift => lift.at <= leg.left and not result.takes(lift, true, @gaps, @sightings.all)
    )
  claim result.is_judged_by(@gaps)

  missed = missed_by(leg, @waiting, @gaps, @sightings)
  lifts = @waiting.count(lift => lift.at <= leg.left) - missed.size
  unplaced += missed
  @waiting.retain(lift => lift.at > leg.left)
  @pass_count += 1

  pass = Pass {
    number: @pass_count,
    block: leg.way.block,
    direction: leg.way.direction,
    from: leg.way.from,
    to: leg.way.to,
    entered: leg.entered,
    left: leg.left,
    is_partial: leg.is_partial,
    lifts,
    coverage: coverage(leg, lifts, @gaps),
  }

  @history = proof_only(@history + [Step.pass(pass)])
  pass
}

// Gives up on the lifts that are still waiting, since no more legs will come.
pub fn Ledger.close(edit self, edit settled: Settled) {
  settled.unplaced += @waiting
  @waiting.clear()
}

// Returns the lifts that were made by the time that a leg ended, but don't count on it.
fn missed_by(leg: Leg, lifts: [Lift], gaps: [Gap], sightings: Sightings) -> List<Lift> {
  proved require sightings.are_kept_from(leg.entered) and leg.entered <= leg.left
  claim every pass: Pass {
    if pass.describes(leg) {
      result == lifts.filter(
        lift => lift.at <= leg.left and not pass.takes(lift, true, gaps, sightings.all)
      )
    }
  }

  // A leg that takes no time was only filled in between two reports.
  counts_none = leg.entered == leg.left or sightings.rule_out_leg(leg)
  var missed = List<Lift>()
  for lift in lifts {
    if lift.at > leg.left { continue }
    if counts_none
        or lift.at < leg.entered
        or gaps.any(gap => gap.from < lift.at < gap.until)
        or sightings.rule_out(leg.way.block, lift.at) {
      missed.push(lift)
    }
  }

  missed
}

fn coverage(leg: Leg, lifts: Size, gaps: [Gap]) -> Coverage {
  if gaps.any(gap => gap.from <= leg.left and leg.entered <= gap.until) { return :in_gap }
  if lifts > 0 { :served } else { :driven }
}
