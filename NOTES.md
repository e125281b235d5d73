# Notes

## Open questions about the spec
- **Is it a signal gap when a receiver guesses its place?** We say no: only silence is, so the service
  has to drop the positions that have no fix. Otherwise a run of them is followed like any others, and
  many blocks are served against rule 7. README.md says how many. The library could instead call it
  a gap when reports keep fitting badly, which would need tuning on real feeds.
- **Is the block where a signal gap begins or ends "crossed during" it?** We say yes. It isn't
  served, even if bins were lifted on it before or after the gap, since a block that's wrongly shown
  as collected does more harm than one that's wrongly shown as waiting.
- **Should the passes next to those be withheld too?** We say no, so rule 6 goes by the matched times.
  Those can be wrong near a corner or after a believable wild report, and a block that the truck was
  really on during a gap is then served. README.md says how often. Withholding every pass within 15 s
  of a gap would cure over four in five of them. But it would delay passes, and with a gap every ten
  minutes would hide one served pass in ten.
- **How many lifts make a block served?** We say one, on any part of the block. Each pass gives its
  count and says whether it was partial, so the office can ask for more. A lift near a corner can be
  counted on the next or the previous block, which is then served against rule 7. README.md says how
  often. Asking for two lifts mostly cures that, but would never serve a block with one bin.
  A dead end of 20 to 30 m can be missed altogether, and its lifts then serve the street outside it.
- **How long a silence is a signal gap?** We say more than 30 seconds. It's a setting. A truck can
  collect a whole block in a shorter one, and those lifts then serve the blocks on either side,
  against rule 7. Leaving such lifts unplaced would cure that, but would lose some that are right.
- **Is the time before a shift's first report a gap?** We say no, even if reports were refused in it.
  So the first block can be served although the truck was only followed along the end of it.
- **Can the feed's times be trusted?** We say yes, since the library has no clock. After a report
  that's dated far in the future, the truck's true reports are refused as out of order until the
  service starts a new tracker. So the service should drop any report that's ahead of its own clock.

## Rules that must always hold
1. A truck's settled path never jumps. Each block begins where the one before it ended, or there's
   an explicit break between them.
2. A truck is never shown going the wrong way along a one-way block.
3. What has been settled is never revised.
4. While plausible paths disagree about a block, it isn't settled, unless the path breaks or the
   shift ends.
5. No bin lift counts twice, however often the radio repeats it, and none silently vanishes.
6. A block that was crossed during a signal gap is never marked as served.
7. A block where no bin was lifted is never marked as served.

## Other rules
- Coverage belongs to a pass, and not to a block. A block that was crossed in a gap can be served by
  another pass, and each direction is a pass of its own.
- A break is a gap too, so the passes on both sides of it aren't served.
- A report is near no street if it's more than 3.5 times the noise from every one. A refused report
  counts as silence, so a long visit to a depot that's off the map is a signal gap.
- A path may ignore reports that don't fit it, as wild ones. Once none has fit for the longest
  silence, it breaks. That's how a truck that goes the wrong way along a one-way block shows up.
- The first report of a path, or the first after a gap, may be ignored too, but then the second has to
  fit. A gap that's short enough to fill in is then filled in as far as the second.
- A gap's break is only emitted when the next report is accepted. A shift's end has no break.
- If no report has fit the path for more than the longest silence when the shift ends, that's a gap,
  even if wild reports came in that time. So the last pass isn't served.
- There's no limit on how long a decision waits for the paths to agree.
- A lift belongs to the block of the nearest report in time that the path used. A block that had no
  report gets no lift.
- A lift is unplaced if it happened during a gap or outside the path, or if it arrives after its
  time was settled. It's returned when the next pass is settled, or at the end of the shift.
- A lift at the very moment between two passes counts on the earlier one, or on the later one if it
  arrives when just the earlier has been settled.
- If two lifts have one ID, the first to arrive stands, even if their times differ.
- A truck may turn around anywhere on a two-way block. That shows as a pass in each direction, both
  partial unless it turned at the corner. Their `From` and `To` are still the block's corners.
- Any turn is permitted at an intersection. The network has no turn restrictions.
- Between two reports, no path goes farther than 126 km/h would take it, plus twice the noise.
