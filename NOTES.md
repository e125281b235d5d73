# Notes

## Rules that must always hold
1. A truck's settled path never jumps. Each block begins where the one before it ended, or there's
   an explicit break between them.
2. A truck is never shown going the wrong way along a one-way block.
3. What has been settled is never revised.
4. While plausible paths disagree about a block, it isn't settled, however long that takes, unless the
   path breaks or the shift ends.
5. No bin lift counts twice, however often the radio repeats it, and none silently vanishes.
6. A block that was crossed during a signal gap is never marked as served, whichever way the truck
   left it. That goes by the matched times, so the passes next to those in the gap aren't withheld.
7. A block where no bin was lifted is never marked as served. README.md gives the limits.
8. No lift counts on a block when two of the reports around it are far from that block. README.md
   says which reports, and how far. Nor does one count on a pass that goes around a one-way block
   that its reports are on. Every other lift counts where the rules below place it.
9. On a board, the entries' lifts and the extras add up to exactly the lifts of the served passes
   that were recorded, with each pass counted once.
10. An entry is collected only by lifts from its own served passes, and then stays collected. Raising
    its need never reopens it.
11. Repeats aside, the same passes give the same board in any order. That's for the passes that were
    recorded, and the needs as they now stand.
12. Changing a need changes no other entry's need or state, no entry's lifts or last visit, and no
    extra. A change that's refused changes nothing.
13. A truck that stands still collects only the side that it's on. README.md gives the limit.

## Other rules

### Reports, gaps and breaks
- A report is near no street if it's more than 3.5 times the noise from every one, and can be from
  3.25 times. A refused report counts as silence, so a long visit to a depot that's off the map is a
  signal gap. But the time before a shift's first accepted report is never one.
- Between two reports, no path goes farther than 126 km/h would take it, plus twice the noise.
- A path may ignore reports that don't fit it, as wild ones, until it breaks. So the wrong way along a
  one-way block shows up as a break, unless the block is short enough for the path to go around it.
- The first report of a path, or the first after a gap, may be ignored too. A gap that's short enough
  to fill in is then filled in as far as the second. If no likely path reaches the first report after
  a gap, the path goes on as if it had been lost, though it's still one of those around a lift.
- If that second report doesn't fit either, or is too late to fill in to, the break comes then, and the
  new path begins there. But if it ends another gap that can still be filled in, it's taken as lost too.
- A gap's break is only emitted when a later report is accepted, so a shift's end has no break. A gap
  at the end is measured from the last report that fit the path, even if wild ones came after it.

### Passes and lifts
- Coverage belongs to a pass, and not to a block. A block that was crossed in a gap can be served by
  another pass, and each direction is a pass of its own. A lift on any part of the block serves it.
- A lift belongs to the block of the nearest report in time that the path used. A block that had no
  report gets no lift.
- A lift is unplaced if it was made outside the path's times, or arrives after its time was settled.
  It's returned when the next pass is settled, or at the end of the shift.
- A lift at the very moment between two passes goes to the earlier one, or to the later one if it
  arrives when just the earlier has been settled. If rule 8 leaves a lift unplaced, even that one, it
  never moves to another pass.
- If two lifts have one ID, the first to arrive stands, even if their times differ or it's unplaced.

### Turns
- A truck may make any turn at an intersection, and may turn around anywhere on a two-way block. That
  shows as a pass in each direction, both partial unless it turned at the corner. Their `From` and `To`
  are still the block's corners.
- A pass that ends in a turn isn't settled until the turn is believed. A turn that isn't believed by a
  break or the shift's end is no turn, and one that belongs in a gap is shown halfway through it.
- A path's first pass isn't settled until the truck is more than 3.5 times the noise from where the
  path began. A turn before then is no turn: the first pass is the one after it.

### Boards
- A plan with several faults is refused for just one. If two entries could take the same pass, the
  later one's route is named.
- A faulty pass is refused even if its shift ID and number have been recorded. Too many lifts for its
  entry's or its extra's sum, which stops at 2^63 - 1, only refuse a new pass.
- A board doesn't look at a pass's `From`, `To`, `Entered` or `Partial`. It keeps `Left` to the
  microsecond, even if it's unset, and refuses one that's more than about 18,000 years from 1970.
- A change of need that has an unknown side is refused for that, before any other fault.

### The sample caller
- It logs a message with no truck, or without exactly one of a position and a lift, and takes nothing
  else from it. The time of a report that the library refuses still counts toward the end of every
  shift.
- A message that it can't read ends it with exit code 1, and it then ends no shift and prints no board.
- It gives trucks their shift IDs in the order that well-formed messages first name them.
- It refuses a plan or a network that has anything but white space after it.
- It prints times in UTC.
