// A lemma about which sightings are around a time.

part of sightings

// Since the sightings are in order, those around a time are next to the first one after it.
proof fn far_around(all: [Sighting], block: Int, at: Moment, next: Int, around: [Sighting]) {
  require 0 <= next <= all.size and every i, sighting in all { (sighting.at <= at) == (i < next) }
  require around == all[max(next - 2, 0)..min(next + 2, all.size)]
  claim are_far(all, block, at) == (around.count(sighting => sighting.is_far_from(block)) >= 2)

  (before, after) = (all[..next], all[next..])

  // Each filter keeps all of one half, and none of the other.
  filter_join(before, after, sighting => sighting.at <= at)
  filter_all(before, sighting => sighting.at <= at)
  filter_none(after, sighting => sighting.at <= at)
  filter_join(before, after, sighting => sighting.at > at)
  filter_none(before, sighting => sighting.at > at)
  filter_all(after, sighting => sighting.at > at)
  prove all.filter(sighting => sighting.at <= at) == before
  prove all.filter(sighting => sighting.at > at) == after
  prove around == before[max(before.size - 2, 0)..] + after[..min(after.size, 2)]
}
