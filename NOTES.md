# Notes

## Rules that must always hold
1. A truck's settled path never jumps. Each block begins where the one before it ended, or there's
   an explicit break between them.
2. A truck is never shown going the wrong way along a one-way block.
3. What has been settled is never revised.
4. While plausible paths disagree about a block, it isn't settled, unless the path breaks or the
   shift ends.
5. No bin lift counts twice, however often the radio repeats it, and none silently vanishes.
6. A block that was crossed during a signal gap is never marked as served, whichever way the truck
   left it.
7. A block where no bin was lifted is never marked as served.
8. No lift counts on a block when two of the reports around it are far from that block. README.md
   says which reports, and how far. Nor does one count on a pass that goes around a one-way block
   that its reports are on. Every other lift counts where the rules below place it.
9. On a board, the entries' lifts and the extras add up to exactly the lifts of the served passes
   that were recorded, with each pass counted once.
10. An entry is collected only by lifts from its own served passes, and then stays collected. Raising
    its need never reopens it.
11. Repeats aside, the same passes give the same board in any order. That's for the passes that were
    recorded, and the needs as they now stand.
12. Changing a need changes no other entry's need or state, no entry's lifts or last visit, and no
    extra.
13. A refused change of need changes nothing.
14. A truck that stands still collects only the side that it's on. README.md gives the limit.

## Other rules
- Coverage belongs to a pass, and not to a block. A block that was crossed in a gap can be served by
  another pass, and each direction is a pass of its own.
- One lift serves a pass, on any part of the block. So lifts at a corner or in a very short dead end
  stay a limit on rule 7, which README.md gives.
- Only silence and breaks are gaps. A receiver that guesses its place makes none, so the service
  should drop the positions that have no fix.
- A silence is a signal gap if it's longer than the longest silence, a setting that's 30 s as standard.
- The time before a shift's first report isn't a gap, even if reports were refused in it.
- The passes where a gap begins and ends aren't served, even if bins were lifted on them before or
  after it. That includes both sides of a break. The passes next to those aren't withheld, so rule 6
  goes by the matched times.
- The feed's times are trusted, since the library has no clock. The service must drop any message
  that's dated ahead of its own.
- A report is near no street if it's more than 3.5 times the noise from every one, and can be from
  3.25 times. A refused report counts as silence, so a long visit to a depot that's off the map is a
  signal gap.
- A path may ignore reports that don't fit it, as wild ones. Once none has fit for the longest
  silence, it breaks. That's how a truck that goes the wrong way along a one-way block shows up,
  unless the block is short enough for the path to go around it. Those passes are still shown, but
  rule 8 leaves their lifts unplaced.
- The first report of a path, or the first after a gap, may be ignored too. A gap that's short enough
  to fill in is then filled in as far as the second. If no likely path reaches the first report after
  a gap, the path goes on as if it had been lost, though it still ends the silence, and is one of those
  around a lift.
- If that second report doesn't fit either, or is too late to fill in to, the break comes then, and the
  new path begins there. But if it ends another gap that can still be filled in, it's taken as lost too.
- A gap's break is only emitted when a later report is accepted. A shift's end has no break.
- If no report has fit the path for more than the longest silence when the shift ends, that's a gap,
  even if wild reports came in that time. So the last pass isn't served.
- There's no limit on how long a decision waits for the paths to agree.
- A lift belongs to the block of the nearest report in time that the path used. A block that had no
  report gets no lift.
- A lift is unplaced if it happened during a gap or outside the path, or if it arrives after its
  time was settled. It's returned when the next pass is settled, or at the end of the shift.
- A lift that rule 8 leaves unplaced never moves to another pass, even if it was made at the very
  moment between two. A repeat of its ID is still ignored.
- A lift at the very moment between two passes counts on the earlier one, or on the later one if it
  arrives when just the earlier has been settled.
- If two lifts have one ID, the first to arrive stands, even if their times differ.
- A truck may turn around anywhere on a two-way block. That shows as a pass in each direction, both
  partial unless it turned at the corner. Their `From` and `To` are still the block's corners.
- A turn is in doubt until the truck is more than 3.5 times the noise from it, and the pass that it
  ends isn't settled until then. Nor is a path's first pass, until it's that far from where it began.
- A turn that's still in doubt at a break or at the shift's end is no turn. Nor is one before the
  truck has gone that far from where its path began: the first pass is the one after the turn.
- A turn that's still in doubt when a gap begins, or that comes before the truck has gone that far
  from where the gap ended, is shown halfway through the gap.
- Any turn is permitted at an intersection. The network has no turn restrictions.
- Between two reports, no path goes farther than 126 km/h would take it, plus twice the noise.
- A break has no number, and the passes after it go on counting from those before it.
- A plan with several faults is refused for just one. If two entries could take the same pass, the
  later one's route is named.
- A faulty pass is refused even if its shift ID and number have been recorded.
- A board doesn't look at a pass's `From`, `To`, `Entered` or `Partial`. It keeps `Left` to the
  microsecond, even if it's unset, and refuses one that's more than about 18,000 years from 1970.
- A pass's lifts have no upper limit. But a new pass is refused if it would take its entry's or its
  extra's lifts past 2^63 - 1, since rule 9 couldn't hold otherwise.
- A change of need with several faults is refused for the first of these: its route, its entry, a
  need below 1, and rule 10. Go refuses an unknown side before any of them.
- An unsure entry is uncollected, so it counts toward the five of a skipped run.
- The sample caller logs a message with no truck, or without exactly one of a position and a lift, and
  takes nothing else from it. The time of a report that the library refuses still counts toward the
  end of every shift.
- The sample caller gives trucks their shift IDs in the order that well-formed messages first name them.
- The sample caller refuses a plan or a network that has anything but white space after it.
