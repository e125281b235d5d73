// What the claims on each call add up to over a whole shift. It's stated in terms of just what a
// caller passes in and gets back. Nothing calls this file, which is only here to be proved.

import ./src/ledger { Lift, Step, is_permitted }
import ./src/network { Block, Intersection, Network }
import ./streetmatch { Report, Settings, Tracker }

pub type Message = report(Report) | lift(Lift)

// Returns every step that a tracker settles for a feed.
pub fn path_of_shift(
  intersections: [Intersection],
  blocks: [Block],
  settings: Settings,
  feed: [Message],
  end: Moment,
) -> List<Step> {
  claim if succeeds { is_permitted(result, blocks) }

  // A truck is never shown going the wrong way along a one-way block.
  claim if succeeds {
    every step in result {
      every block in blocks {
        if step is :pass(pass) and pass.block == block.id and block.is_one_way {
          pass.direction == :forward and pass.from == block.from and pass.to == block.to
        }
      }
    }
  }

  network = Network.new(intersections, blocks)
  var tracker = Tracker(settings), steps = List<Step>()
  for message in feed {
    invariant tracker.keeps_to(network) and is_permitted(steps, blocks)

    match message {
      :report(report) => {
        settled = tracker.report(network, report) catch _ { continue }
        steps += settled.steps
      }
      :lift(lift) => _ = tracker.lift(lift)
    }
  }

  steps + tracker.finish(end).steps
}
