// What the claims on each call add up to over a whole shift. It's stated in terms of just what a
// caller passes in and gets back. Nothing calls this file, which is only here to be proved.

import ./src/ledger {
  Gap, Ledger, Lift, Step, is_connected, is_numbered, is_permitted, lifts_counted,
  none_served_beside_breaks, served_have_lifts,
}
import ./src/network { Block, Intersection, Network }
import ./streetmatch { Report, Settings, Tracker, none_served_in_silence }

pub type Message = report(Report) | lift(Lift)

// `heard` has the times of the reports that were accepted, and `lifts` has the lifts that were.
pub data Shift {
  heard: List<Moment> = [],
  lifts: List<Lift> = [],
  steps: List<Step> = [],
  unplaced: List<Lift> = [],
}

pub fn whole_shift(
  intersections: [Intersection],
  blocks: [Block],
  settings: Settings,
  feed: [Message],
  end: Moment,
) -> Shift {
  claim if succeeds {
    is_connected(result.steps) and is_permitted(result.steps, blocks)
  }

  claim if succeeds { is_numbered(result.steps) }

  // A truck is never shown going the wrong way along a one-way block.
  claim if succeeds {
    every step in result.steps {
      every block in blocks {
        if step is :pass(pass) and pass.block == block.id and block.is_one_way {
          pass.direction == :forward and pass.from == block.from and pass.to == block.to
        }
      }
    }
  }

  // No lift counts twice, however often it's repeated, and none vanishes.
  claim if succeeds {
    every id: Int {
      result.lifts.count(lift => lift.id == id) == Int(has_lift(feed, id))
    }
  }

  claim if succeeds {
    lifts_counted(result.steps) + result.unplaced.size == result.lifts.size
  }

  claim if succeeds {
    every lift: Lift {
      result.unplaced.count_of(lift) <= result.lifts.count_of(lift)
    }
  }

  // Nothing that happened in a signal gap gets a block served.
  claim if succeeds { none_served_beside_breaks(result.steps) }
  claim if succeeds {
    none_served_in_silence(result.steps, result.heard + [end], settings.longest_silence)
  }

  claim if succeeds {
    every lift in result.lifts {
      every i in 1..result.heard.size {
        (from, until) = (result.heard[i - 1], result.heard[i])
        if until - from > settings.longest_silence and from < lift.at < until {
          result.unplaced.has(lift)
        }
      }
    }
  }

  // A pass is never served unless a bin was lifted in its own time.
  claim if succeeds { served_have_lifts(result.steps, result.lifts) }

  network = Network.new(intersections, blocks)
  var tracker = Tracker(settings), shift = Shift {}
  for i, message in feed {
    invariant tracker.keeps_to(network) and is_permitted(shift.steps, blocks)
    invariant tracker.has_heard(shift.heard, settings) and tracker.records().history == shift.steps
    invariant every id: Int {
      tracker.records().lift_ids.has(id) == has_lift(feed[..i], id)
    }

    invariant every id: Int {
      shift.lifts.count(lift => lift.id == id) == Int(tracker.records().lift_ids.has(id))
    }

    invariant lifts_counted(shift.steps) + shift.unplaced.size + tracker.records().waiting.size
      == shift.lifts.size
    invariant every lift: Lift {
      shift.unplaced.count_of(lift) + tracker.records().waiting.count_of(lift)
        <= shift.lifts.count_of(lift)
    }

    invariant every lift in shift.lifts {
      shift.unplaced.has(lift)
        or tracker.records().waiting.has(lift)
        or is_placed(lift, tracker.records())
    }

    invariant every lift in tracker.records().waiting { shift.lifts.has(lift) }
    invariant served_have_lifts(shift.steps, shift.lifts)

    match message {
      :report(report) => {
        settled = tracker.report(network, report) catch _ { continue }
        prove served_have_lifts(settled.steps, shift.lifts)
        shift.heard.push(report.at)
        shift.steps += settled.steps
        shift.unplaced += settled.unplaced
      }
      :lift(lift) => if tracker.lift(lift) { shift.lifts.push(lift) }
    }
  }

  spec records = tracker.records()
  prove every i in 1..shift.heard.size {
    if shift.heard[i] - shift.heard[i - 1] > settings.longest_silence {
      records.gaps.has(Gap { from: shift.heard[i - 1], until: shift.heard[i] })
    }
  }

  rest = tracker.finish(end)
  prove served_have_lifts(rest.steps, shift.lifts)
  shift.steps += rest.steps
  shift.unplaced += rest.unplaced
  prove every lift in shift.lifts {
    if lift.is_in(records.gaps) { shift.unplaced.has(lift) }
  }

  shift
}

spec fn has_lift(feed: [Message], id: Int) -> Bool {
  any message in feed { message is :lift(lift) and lift.id == id }
}

// Whether the lift's time has been settled, and wasn't in a gap.
spec fn is_placed(lift: Lift, ledger: Ledger) -> Bool {
  ledger.end() is some(end) and lift.at <= end.at and not lift.is_in(ledger.gaps)
}
