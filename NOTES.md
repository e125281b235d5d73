# Notes

## Open questions about the spec
- **Is the block where a signal gap begins or ends "crossed during" it?** We say yes. It isn't
  served, even if bins were lifted on it before or after the gap, since a block that's wrongly shown
  as collected does more harm than one that's wrongly shown as waiting.
- **Should the passes next to those be withheld too?** We say no, so rule 6 goes by the matched times.
  Near a corner those can be wrong, and a block that the truck was really on during a gap is then
  served. README.md says how often. Withholding more would delay every pass, and hide served blocks.
- **How many lifts make a block served?** We say one, on any part of the block. Each pass gives its
  count and says whether it was partial, so the office can ask for more. A lift near a corner can be
  counted on the next or the previous block, which is then served against rule 7. README.md says how
  often. Asking for two lifts mostly cures that, but would never serve a block with one bin.
- **How long a silence is a signal gap?** We say more than 30 seconds. It's a setting.
- **Can the feed's times be trusted?** We say yes, since the library has no clock. After a report
  that's dated far in the future, the truck's true reports are refused as out of order until the
  service starts a new tracker. So the service should drop any report that's ahead of its own clock.

## Rules that must always hold
1. A truck's settled path never jumps. Each block begins where the one before it ended, or there's
   an explicit break between them.
2. A truck is never shown going the wrong way along a one-way block.
3. What has been settled is never revised.
4. While plausible paths disagree about a block, it isn't settled, unless the path breaks or the
   shift ends.
5. No bin lift counts twice, however often the radio repeats it, and none silently vanishes.
6. A block that was crossed during a signal gap is never marked as served.
7. A block where no bin was lifted is never marked as served.

## Other rules
- Coverage belongs to a pass, and not to a block. A block that was crossed in a gap can be served by
  another pass, and each direction is a pass of its own.
- A break is a gap too, so the passes on both sides of it aren't served.
- A report is near no street if it's more than 3.5 times the noise from every one. A refused report
  counts as silence, so a long visit to a depot that's off the map is a signal gap.
- A path may ignore reports that don't fit it, as wild ones. Once none has fit for the longest
  silence, it breaks. That's how a truck that goes the wrong way along a one-way block shows up.
- A gap's break is only emitted when the next report is accepted. A shift's end has no break.
- If no report has fit the path for more than the longest silence when the shift ends, that's a gap,
  even if wild reports came in that time. So the last pass isn't served.
- There's no limit on how long a decision waits for the paths to agree.
- A lift belongs to the block of the nearest report in time that the path used. A block that had no
  report gets no lift.
- A lift is unplaced if it happened during a gap or outside the path, or if it arrives after its
  time was settled. It's returned when the next pass is settled, or at the end of the shift.
- A lift at the very moment between two passes counts on the earlier one, or on the later one if it
  arrives when just the earlier has been settled.
- If two lifts have one ID, the first to arrive stands, even if their times differ.
- A truck may turn around anywhere on a two-way block. That shows as a pass in each direction, both
  partial unless it turned at the corner. Their `From` and `To` are still the block's corners.
- Any turn is permitted at an intersection. The network has no turn restrictions.
- No path is faster than 126 km/h.
