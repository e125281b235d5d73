// What a truck's radio is like, and so what counts as a gap.

import ./ledger { Gap }

pub data Settings {
  // How far a report usually is from the middle of the street, in meters, as a standard deviation.
  // The work for each report grows with it, which is why it has an upper limit.
  noise: F64 = 10.0,
  // Any longer time between two reports is a signal gap.
  longest_silence: Duration = 30s,
  // The route through a gap is filled in if the gap is no longer than this, and else it's a break.
  longest_bridge: Duration = 2m,
}

export fn Settings.standard() -> Settings { Settings {} }

// Whether hearing or seeing nothing of the truck between these times makes a gap.
pub fn Settings.is_gap(self, from: Moment, until: Moment) -> Bool {
  until - from > @longest_silence
}

// Whether a gap between these times is short enough to fill in.
pub fn Settings.can_bridge(self, from: Moment, until: Moment) -> Bool {
  until - from <= @longest_bridge
}

// The gap from a time until now, if that's long enough to be one.
pub spec fn Settings.silence(self, since: Moment?, now: Moment) -> [Gap] {
  if since is some(from) and now - from > @longest_silence {
    [Gap { from, until: now }]
  } else {
    []
  }
}
