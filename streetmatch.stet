// Matches a garbage truck's noisy positions to connected streets as they arrive.
//
// Make one Network for the city, and a Tracker for each truck's shift. Push the truck's reports and
// bin lifts to its tracker, and each report returns the part of the path that has just been
// settled.

import ./src/geometry { Position }
import ./src/ledger { Break, Ledger, Lift, Settled }
import ./src/network { Network }
import ./src/paths { Fix, Paths }

// `noise` is how far a report usually is from the middle of the street, in meters, as a standard
// deviation. The work for each report grows with it, which is why it has an upper limit.
pub data Settings { noise: F64 = 10.0 }

export fn Settings.standard() -> Settings { Settings {} }

pub type SettingsError = bad_noise

pub data Report { at: Moment, position: Position }

pub type ReportError = bad_position | out_of_order

// `paths` is none until a report is near a street, and again after a break.
pub type Tracker { settings: Settings, latest: Moment?, paths: Paths?, ledger: Ledger }

export fn Tracker.new(settings: Settings) -> Tracker fails SettingsError {
  if not 1.0 <= settings.noise <= 100.0 { fail :bad_noise }
  Tracker { settings, latest: none, paths: none, ledger: Ledger() }
}

// Each report has to be later than the one before, and every call has to pass the same network.
export fn Tracker.report(edit self, network: Network, report: Report) -> Settled fails ReportError {
  point = report.position.point() else fail :bad_position
  if @latest is some(latest) and report.at <= latest { fail :out_of_order }
  @latest = report.at

  fix = Fix { point, at: report.at, noise: @settings.noise }
  var settled = Settled {}
  if edit @paths is some(paths) {
    if paths.advance(network, fix) {
      for leg in paths.settle() { @ledger.add_leg(leg, edit settled) }
      return settled
    }

    legs = paths.end()
    for leg in legs { @ledger.add_leg(leg, edit settled) }
    settled.steps.push(:path_break(Break { last_seen: legs[legs.size - 1].left }))
  }

  @paths = Paths.start(network, fix)
  settled
}

// Returns false if the lift is a repeat. Lifts may come in any order, and ahead of the reports.
export fn Tracker.lift(edit self, lift: Lift) -> Bool { @ledger.add_lift(lift) }

// Ends the shift, and settles the rest of the likeliest path.
export fn Tracker.finish(take self) -> Settled {
  var settled = Settled {}
  if @paths is some(paths) {
    for leg in paths.end() { @ledger.add_leg(leg, edit settled) }
  }

  @ledger.close(edit settled)
  settled
}
