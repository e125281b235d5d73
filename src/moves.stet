// How a truck could get from one spot to another between two reports, and how unlikely that is.

import ./network { Spot }
import ./connections { Connection }

// This is more than it costs to ignore a report, so that one wild report can't draw a truck into a
// side street and back.
const u_turn_cost = 9.0

// Showing a break is better than inventing a detour that costs more than this.
const max_detour_cost = 8.0

// In meters a second. These are 54 and 126 km/h.
const brisk_speed = 15.0
const top_speed = 35.0

// Reports that are closer together than this mostly repeat the same error and the same speed.
const independent_seconds = 5.0

// How much a report counts for, if it comes this long after another.
pub fn weight_of(interval: Duration) -> F64 {
  min(interval.float_seconds() / independent_seconds, 1.0)
}

pub type Kind = same_way | turn_back | by_connection

pub data Move { kind: Kind, distance: F64, u_turns: Int }

// `connection` leads from the first spot's way to the second's, if there is one. A truck never
// moves backward along a way, so noise can't make a standing one seem to shuttle. It has to turn
// around, which it may do anywhere on a two-way block.
pub fn move_between(from: Spot, to: Spot, connection: Connection?) -> Move? {
  if to.way.block == from.way.block {
    if to.way.direction != from.way.direction {
      return Move { kind: :turn_back, distance: (to.offset - from.remaining()).abs(), u_turns: 1 }
    }

    if to.offset >= from.offset {
      return Move { kind: :same_way, distance: to.offset - from.offset, u_turns: 0 }
    }
  }

  onward = try connection
  distance = from.remaining() + onward.length + to.offset
  Move { kind: :by_connection, distance, u_turns: onward.u_turns }
}

// What a truck could do in the time since it was last seen. `usual_detour` is how much farther than
// a straight line it's likely to have gone.
pub type Reach { distance: F64, brisk_distance: F64, usual_detour: F64, weight: F64 }

// The detour goes by the interval since the latest fix and not by the time unseen. Otherwise a path
// could ignore the reports that contradict it, and so earn the time to go around the block.
pub fn Reach.new(unseen: Duration, interval: Duration, noise: F64) -> Reach {
  Reach {
    distance: top_speed * unseen.float_seconds() + 2.0 * noise,
    brisk_distance: brisk_speed * unseen.float_seconds() + 2.0 * noise,
    usual_detour: 5.0 + 1.5 * interval.float_seconds(),
    weight: weight_of(unseen),
  }
}

// Returns the longest plausible drive between two places that are this far apart.
pub fn Reach.longest_drive(self, straight: F64) -> F64 {
  min(@distance, straight + max_detour_cost * @usual_detour)
}

// Returns none if the move isn't plausible.
pub fn Reach.cost(self, from: Spot, to: Spot, move: Move) -> F64? {
  straight = from.point.distance(to.point)
  if move.distance > @longest_drive(straight) { return none }
  haste = @weight * (move.distance / @brisk_distance).powi(2) / 2.0
  detour = (move.distance - straight) / @usual_detour
  haste + detour + u_turn_cost * F64(move.u_turns)
}
