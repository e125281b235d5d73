// Matches a garbage truck's noisy positions to connected streets as they arrive.
//
// Make one Network for the city, and a Tracker for each truck's shift. Push the truck's reports to
// its tracker, and each call returns the part of the path that has just been settled.

import ./src/geometry { Position }
import ./src/ledger { Break, Settled, pass_of }
import ./src/network { Network }
import ./src/paths { Fix, Paths }

// `noise` is how far a report usually is from the middle of the street, in meters, as a standard
// deviation. The work for each report grows with it, which is why it has an upper limit.
pub data Settings { noise: F64 = 10.0 }

export fn Settings.standard() -> Settings { Settings {} }

pub type SettingsError = bad_noise

pub data Report { at: Moment, position: Position }

pub type ReportError = bad_position | out_of_order

// `paths` is none until a report is near a street, and again after a break.
pub type Tracker { settings: Settings, latest: Moment?, paths: Paths? }

export fn Tracker.new(settings: Settings) -> Tracker fails SettingsError {
  if not 1.0 <= settings.noise <= 100.0 { fail :bad_noise }
  Tracker { settings, latest: none, paths: none }
}

// Each report has to be later than the one before, and every call has to pass the same network.
export fn Tracker.report(edit self, network: Network, report: Report) -> Settled fails ReportError {
  point = report.position.point() else fail :bad_position
  if @latest is some(latest) and report.at <= latest { fail :out_of_order }
  @latest = report.at

  fix = Fix { point, at: report.at, noise: @settings.noise }
  var settled = Settled {}
  if edit @paths is some(paths) {
    if paths.advance(network, fix) {
      for leg in paths.settle() { settled.steps.push(:pass(pass_of(leg))) }
      return settled
    }

    legs = paths.end()
    for leg in legs { settled.steps.push(:pass(pass_of(leg))) }
    settled.steps.push(:path_break(Break { last_seen: legs[legs.size - 1].left }))
  }

  @paths = Paths.start(network, fix)
  settled
}

// Ends the shift, and settles the rest of the likeliest path.
export fn Tracker.finish(take self) -> Settled {
  var settled = Settled {}
  if @paths is some(paths) {
    for leg in paths.end() { settled.steps.push(:pass(pass_of(leg))) }
  }

  settled
}
