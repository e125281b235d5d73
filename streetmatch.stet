// Matches a garbage truck's noisy positions to connected streets as they arrive.
//
// Make one Network for the city, and a Tracker for each truck's shift. Push the truck's reports and
// bin lifts to its tracker, and each report returns the part of the path that has just been
// settled. A Board holds the whole fleet's settled passes against the day's plan.

import ./src/board
import ./src/fix { Fix }
import ./src/geometry { Position }
import ./src/ledger {
  Break, Cause, Gap, Ledger, Lift, Settled, Step, are_along, are_counted, are_left_over,
  is_connected, is_numbered, is_permitted, lifts_counted, none_served, none_served_beside_breaks,
  served_have_lifts,
}
import ./src/network { Network }
import ./src/paths { Paths }
import ./src/settings { Settings }
import ./src/sightings { Sighting }
import ./src/trail { Leg }

pub type Board = board.Board

pub type SettingsError = bad_noise | bad_silence | bad_bridge

pub data Report { at: Moment, position: Position }

// A report that's `off_network` is near no street. Receivers often send those when they have no
// signal, so like any refused report it counts as silence.
pub type ReportError = bad_position | out_of_order | off_network

// `latest` and `paths` are none until the first report. `heard` has the time of each report that
// was accepted.
pub type Tracker {
  settings: Settings,
  latest: Moment?,
  paths: Paths?,
  ledger: Ledger,
  heard: ProofOnly<List<Moment>>,
}
  claim @settings.longest_silence > 0s
  claim @latest == @heard.last() and @latest == @ledger.sightings.all.last()?.at
  claim every i in 1..@heard.size {
    if @heard[i] - @heard[i - 1] > @settings.longest_silence {
      @ledger.gaps.has(Gap { from: @heard[i - 1], until: @heard[i] })
    }
  }
  claim match @paths {
    some(paths) => @latest is some(latest)
      and paths.latest <= latest
      and paths.settled == @ledger.end()
      and not paths.can_settle()
    none => @latest is none and @ledger.history.size == 0
  }

// Whether all of the unsettled path is in the network. It's true of every network at first, and
// stays true of one for as long as each report passes it.
pub spec fn Tracker.keeps_to(self, network: Network) -> Bool {
  if @paths is some(paths) { paths.keep_to(network) } else { true }
}

// Whether the tracker has these settings, and has accepted reports at just these times.
pub spec fn Tracker.has_heard(self, times: [Moment], settings: Settings) -> Bool {
  @heard == times and identical(@settings, settings)
}

// Whether it has accepted a report, but none for longer than this.
spec fn Tracker.was_silent(self, now: Moment, longest: Duration) -> Bool {
  @latest is some(latest) and now - latest > longest
}

pub spec fn Tracker.records(self) -> Ledger { @ledger }

export fn Tracker.new(settings: Settings) -> Tracker fails SettingsError {
  claim if succeeds { identical(result.settings, settings) }
  claim if succeeds { result.ledger.sightings.all.size == 0 }
  claim if succeeds {
    every network: Network { result.keeps_to(network) }
  }

  if not 1.0 <= settings.noise <= 100.0 { fail :bad_noise }
  if settings.longest_silence <= 0s { fail :bad_silence }
  if settings.longest_bridge < 0s { fail :bad_bridge }
  Tracker { settings, latest: none, paths: none, ledger: Ledger(), heard: proof_only([]) }
}

// Each report has to be later than the one before, and every call has to pass the same network.
export fn Tracker.report(edit self, network: Network, report: Report) -> Settled fails ReportError {
  spec silence = (old @settings).longest_silence
  spec bridge = (old @settings).longest_bridge

  // Refusals. A report is refused for just three reasons, and then changes nothing.
  claim succeeds
    == (report.position.point() is some(place)
      and not (old @latest is some(before) and report.at <= before)
      and Fix(network, place, report.at, @settings.noise) is not none)
  claim if fails { identical(self, old self) }
  claim identical(@settings, old @settings)

  // The path. The history is just what the caller has been told, and it's only ever added to.
  claim if succeeds { @ledger.history == old @ledger.history + result.steps }
  claim is_connected(@ledger.history)
  claim is_numbered(@ledger.history)

  // Each pass is along a block that was supplied, in a direction that it permits.
  claim if (old self).keeps_to(network) {
    @keeps_to(network) and if succeeds { is_permitted(result.steps, network.supplied) }
  }

  // A report that isn't a break settles just what every path agrees on, once they've all seen it.
  claim if succeeds and result.path_break() is none and result.steps.size > 0 {
    Paths.advance returned :went_on
  }

  claim every Paths.advance(paths) returned outcome {
    if outcome == :went_on {
      succeeds and every trail in paths.trails() { are_along(result.steps, trail.finished) }
    }
  }

  claim if succeeds { @paths is some(paths) and not paths.can_settle() }

  // Breaks. The path only breaks if the truck has been unseen for too long on every path.
  claim if succeeds and result.path_break() is some(at) {
    old @paths is some(paths)
      and paths.are_unseen(report.at, silence)
      and report.at - at.last_seen > silence
      and (at.cause == :signal_gap) == (report.at - paths.latest > silence)
  }

  // It has to break then, unless that's in a signal gap that's short enough to be filled in.
  claim if succeeds and old @paths is some(paths) and paths.are_unseen(report.at, silence) {
    result.path_break() is not none or silence < report.at - paths.latest <= bridge
  }

  // A signal gap that's longer than the longest bridge is always a break.
  claim if succeeds and (old self).was_silent(report.at, max(silence, bridge)) {
    result.path_break() is some(at) and at.cause == :signal_gap
  }

  // Wherever one report is, it never breaks a gap that could still be filled in.
  claim if succeeds
      and (old self).was_silent(report.at, silence)
      and old @paths is some(paths)
      and not paths.are_unseen(report.at, bridge) {
    result.path_break() is none
  }

  // Only a report that ends a signal gap can be taken as lost. So the next one has to fit or break
  // the path, unless it ends another.
  claim if succeeds and @paths is some(paths) and paths.latest != report.at {
    (old self).was_silent(report.at, silence)
  }

  // Gaps. They're just the long silences and the breaks.
  claim if succeeds { @heard == old @heard + [report.at] }
  claim if succeeds {
    @ledger.gaps
      == old @ledger.gaps
        + @settings.silence(old @latest, report.at)
        + @settings.silence(result.path_break()?.last_seen, report.at)
  }

  // A new gap never begins in a time that has been settled.
  claim if (old @ledger).end() is some(end) {
    every gap in @ledger.gaps { (old @ledger.gaps).has(gap) or end.at <= gap.from }
  }

  // No pass of the whole shift is served if it touches a signal gap or a break.
  claim none_served_beside_breaks(@ledger.history)
  claim none_served_in_silence(@ledger.history, @heard, silence)

  // Lifts. One that stops waiting comes out once, and its id is never forgotten.
  spec lifts = old @ledger.waiting
  claim if succeeds { result.lift_count() + @ledger.waiting.size == lifts.size }
  claim @ledger.lift_ids == old @ledger.lift_ids
  claim lifts_counted(@ledger.history) <= @ledger.lift_ids.size

  // They're judged by every report that has been accepted, including this one.
  claim if succeeds {
    report.position.point() is some(place) and {
      near = network.blocks_near(place, 3.5 * @settings.noise, @settings.noise)
      @ledger.sightings.all == old @ledger.sightings.all + [Sighting { at: report.at, near }]
    }
  }

  // Each is counted on the pass at its time, or is unplaced, or still waits.
  claim if succeeds {
    are_counted(result.steps, lifts, @ledger.gaps, @ledger.sightings.all)
  }

  claim if succeeds {
    rest = result.unplaced + @ledger.waiting
    are_left_over(rest, result.steps, lifts, @ledger.gaps, @ledger.sightings.all)
  }

  claim if succeeds {
    every lift in lifts { @ledger.waiting.has(lift) == lift.is_after(result.steps) }
  }

  // So a served pass has a lift from its own time, and no lift that was made in a gap is counted.
  claim if succeeds { served_have_lifts(result.steps, lifts) }
  claim if succeeds {
    every lift in lifts {
      if lift.is_in(@ledger.gaps) { result.unplaced.has(lift) or @ledger.waiting.has(lift) }
    }
  }

  fix = @check(network, report)
  previous = @latest else fix.at  // The time before a shift's first report isn't a gap.
  @latest = fix.at
  @heard = proof_only(@heard + [fix.at])
  note_gap(edit @ledger, previous, fix.at, @settings)
  @ledger.add_sighting(Sighting(network, fix))

  // The silences are all on record by now, so the rest only has to keep them.
  spec silences = @ledger.gaps
  prove every i in 1..@heard.size {
    if @heard[i] - @heard[i - 1] > @settings.longest_silence {
      silences.has(Gap { from: @heard[i - 1], until: @heard[i] })
    }
  }

  var settled = Settled {}
  if edit @paths is some(paths) {
    match paths.advance(network, fix, previous, @settings) {
      :went_on => return @ledger.add_legs(paths.settle())
      :took_as_lost => return settled
      :ended(cause) => settled = break_off(edit @ledger, paths.end(), cause, fix.at)
    }
  }

  @paths = Paths(fix, proof_only(@ledger.end()))
  settled
}

fn Tracker.check(self, network: Network, report: Report) -> Fix fails ReportError {
  point = report.position.point() else fail :bad_position
  if @latest is some(latest) and report.at <= latest { fail :out_of_order }
  Fix(network, point, report.at, @settings.noise) else fail :off_network
}

// Records the time in between as a gap, if it's long enough to be one.
inline fn note_gap(edit ledger: Ledger, from: Moment, until: Moment, settings: Settings) {
  if settings.is_gap(from, until) { ledger.add_gap(Gap { from, until }) }
}

// Settles a path's last legs, and a break after them. No report has fit since the path was last
// seen, so that time is a gap even if reports came.
inline fn break_off(edit ledger: Ledger, legs: [Leg], cause: Cause, now: Moment) -> Settled {
  last_seen = legs[legs.size - 1].left
  ledger.add_gap(Gap { from: last_seen, until: now })
  var settled = ledger.add_legs(legs)
  settled.steps.push(ledger.add_break(Break { last_seen, cause }, now))
  settled
}

// Returns false if the lift is a repeat. Lifts may come in any order, and ahead of the reports.
export fn Tracker.lift(edit self, lift: Lift) -> Bool {
  claim result == not (old @ledger.lift_ids).has(lift.id)
  claim every id: Int {
    @ledger.lift_ids.has(id) == (id == lift.id or (old @ledger.lift_ids).has(id))
  }

  claim @ledger.waiting == if result { old @ledger.waiting + [lift] } else { old @ledger.waiting }
  claim @ledger.history == old @ledger.history
  claim @ledger.sightings.all == old @ledger.sightings.all
  claim @heard == old @heard and identical(@settings, old @settings)
  claim identical(@paths, old @paths)

  @ledger.add_lift(lift)
}

// Ends the shift, and settles the rest of the likeliest path. If the truck has been unseen for too
// long by `at`, that's a gap like any other.
export fn Tracker.finish(take self, at: Moment) -> Settled {
  claim is_connected(old @ledger.history + result.steps)
  claim is_numbered(old @ledger.history + result.steps)
  claim none_served_beside_breaks(old @ledger.history + result.steps)
  claim every network: Network {
    if (old self).keeps_to(network) { is_permitted(result.steps, network.supplied) }
  }

  claim result.lift_count() == old @ledger.waiting.size
  claim none_served_in_silence(
    old @ledger.history + result.steps,
    old @heard + [at],
    old @settings.longest_silence,
  )

  // The block where the truck was lost isn't served, even if stray reports came afterward.
  claim (result.steps.size == 0) == (old @heard.size == 0)
  claim if result.steps.last() is some(step) {
    step is :pass(last)
      and if at - last.left > old @settings.longest_silence { last.coverage != :served }
  }

  // Each waiting lift is counted on the pass at its time, or else is unplaced.
  spec last_seen = if result.steps.last() is some(:pass(last)) { some(last.left) } else { none }
  spec gaps = old @ledger.gaps + (old @settings).silence(last_seen, at)
  claim are_counted(result.steps, old @ledger.waiting, gaps, old @ledger.sightings.all)
  claim are_left_over(
    result.unplaced,
    result.steps,
    old @ledger.waiting,
    gaps,
    old @ledger.sightings.all,
  )
  claim served_have_lifts(result.steps, old @ledger.waiting)
  claim every lift in old @ledger.waiting {
    if lift.is_in(old @ledger.gaps) { result.unplaced.has(lift) }
  }

  var settled = Settled {}
  if @paths is some(paths) {
    // This goes by the last report that fit, since a receiver may send wild ones as it dies.
    legs = paths.end()
    note_gap(edit @ledger, legs[legs.size - 1].left, at, @settings)
    settled = @ledger.add_legs(legs)
  }

  @ledger.close(edit settled)
  settled
}

// Whether no served pass touches a time in which the radio was silent for too long.
pub spec fn none_served_in_silence(steps: [Step], heard: [Moment], longest: Duration) -> Bool {
  every i in 1..heard.size {
    if heard[i] - heard[i - 1] > longest { none_served(steps, heard[i - 1], heard[i]) }
  }
}
