// Where a truck's reports put it, whether or not its path believed them. They can rule out a block
// as the place of a lift.

part proofs/sightings

import ./fix { Fix }
import ./network { NearBlock, Network }
import ./trail { Leg }

// An accepted report. It's far from every block that isn't in `near`.
pub data Sighting { at: Moment, near: List<NearBlock> }

pub fn Sighting.new(network: Network, fix: Fix) -> Sighting {
  Sighting { at: fix.at, near: network.blocks_near(fix.point, fix.radius(), fix.noise) }
}

fn Sighting.is_near(self, block: Int) -> Bool { @near.any(other => other.id == block) }

// The claims have this in place of `is_near`, so that one slip can't change them and the code.
spec fn Sighting.is_far_from(self, block: Int) -> Bool {
  every other in @near { other.id != block }
}

fn Sighting.is_on(self, block: Int) -> Bool {
  @near.any(other => other.id == block and other.is_on)
}

// Whether a drive between these corners could be part of the way around a one-way block.
fn goes_around(from: Int, to: Int, block: NearBlock) -> Bool {
  block.one_way is some(ends) and (ends.to == from or ends.from == to)
}

// Whether the sightings in a pass's time put the truck on a one-way block that it goes around. One
// of them is on that block and not on the pass's, and none is the other way about.
pub spec fn are_on_one_way(
  sightings: [Sighting],
  block: Int,
  from: Int,
  to: Int,
  entered: Moment,
  left: Moment,
) -> Bool {
  opaque
  any sighting in sightings {
    entered <= sighting.at <= left and not sighting.is_on(block) and any near in sighting.near {
      near.is_on and goes_around(from, to, near) and every other in sightings {
        if entered <= other.at <= left and other.is_on(block) { other.is_on(near.id) }
      }
    }
  }
}

// Whether two or more of the last two sightings up to a time, and the first two after it, are far
// from a block.
pub spec fn are_far(sightings: [Sighting], block: Int, at: Moment) -> Bool {
  opaque
  before = sightings.filter(sighting => sighting.at <= at)
  after = sightings.filter(sighting => sighting.at > at)
  around = before[max(before.size - 2, 0)..] + after[..min(after.size, 2)]
  around.count(sighting => sighting.is_far_from(block)) >= 2
}

// `all` is every sighting of the shift, and `recent` is those that haven't been forgotten.
pub type Sightings { recent: List<Sighting>, pub readonly all: ProofOnly<List<Sighting>> }
  claim every i, later in @all {
    every earlier in @all[..i] { earlier.at < later.at }
  }
  claim @recent.size <= @all.size and @recent == @all[@all.size - @recent.size..]

// Whether none of the sightings around this time, or any later one, has been forgotten.
pub spec fn Sightings.are_kept_from(self, at: Moment) -> Bool {
  @recent.size == @all.size or (@recent.size >= 2 and @recent[1].at <= at)
}

pub fn Sightings.new() -> Sightings { Sightings { recent: [], all: proof_only([]) } }

pub fn Sightings.add(edit self, take sighting: Sighting) {
  proved require if @all.last() is some(latest) { latest.at < sighting.at }

  @all = proof_only(@all + [sighting])
  @recent.push(sighting)
}

// Whether the reports around this time rule out a block as the place of a lift.
pub fn Sightings.rule_out(self, block: Int, at: Moment) -> Bool {
  proved require @are_kept_from(at)
  claim result == are_far(@all, block, at)

  // A truck that was somewhere else both just before and just after a lift didn't make it here.
  claim every i in 1..@all.size {
    (before, after) = (@all[i - 1], @all[i])
    if before.at <= at < after.at {
      result or not (before.is_far_from(block) and after.is_far_from(block))
    }
  }

  // One wild report is never enough to lose a lift.
  claim if result { @all.count(sighting => sighting.is_far_from(block)) > 1 }

  next = @first_after(at)
  around = @recent[max(next - 2, 0)..min(next + 2, @recent.size)]
  proof far_around(@all, block, at, @all.size - @recent.size + next, around)
  around.count(sighting => not sighting.is_near(block)) >= 2
}

// Whether the reports rule out a leg as the place of any lift. A path can't go the wrong way along
// a one-way block, so it goes around one that's short enough, by legs that the truck never drove.
pub fn Sightings.rule_out_leg(self, leg: Leg) -> Bool {
  proved require @are_kept_from(leg.entered) and leg.entered <= leg.left
  claim result
    == are_on_one_way(@all, leg.way.block, leg.way.from, leg.way.to, leg.entered, leg.left)

  during = @between(leg.entered, leg.left)
  elsewhere =
    Set.of(during.filter(seen => not seen.is_on(leg.way.block)).flat_map(seen => seen.near))
  prove every near in elsewhere {
    any seen in during { not seen.is_on(leg.way.block) and seen.near.has(near) }
  }

  elsewhere.any(near => {
    near.is_on
      and goes_around(leg.way.from, leg.way.to, near)
      and during.all(seen => seen.is_on(near.id) or not seen.is_on(leg.way.block))
  })
}

fn Sightings.between(self, from: Moment, until: Moment) -> [Sighting] {
  proved require @are_kept_from(from) and from <= until
  claim every sighting in result { @all.has(sighting) and from <= sighting.at <= until }
  claim every sighting in @all {
    if from <= sighting.at <= until { result.has(sighting) }
  }

  @recent[@recent.partition_point(sighting => sighting.at < from)..@first_after(until)]
}

// Keeps just the sightings that a lift at this time or later could need.
pub fn Sightings.forget_before(edit self, at: Moment) {
  claim if (old self).are_kept_from(at) { @are_kept_from(at) }

  next = @first_after(at)
  if next > 2 { @recent.remove_range(0, next - 2) }
}

fn Sightings.first_after(self, at: Moment) -> Size {
  claim result <= @recent.size
    and every i, sighting in @recent { (sighting.at <= at) == (i < result) }

  @recent.partition_point(sighting => sighting.at <= at)
}
