# Reviews

## 2027-01-08, at 27e6f73
I called a release build from Go, and ran the sample caller.

- **Trackers:** known routes with exact and noisy reports (long stops, U-turns, dead ends, loops,
  backing up, the wrong way), wild reports beside gaps, and 3,000 random shifts with extreme IDs,
  times, settings and places. No call stopped, and no lift was lost or counted twice.
- **Size:** 5,000 trackers at once, bends every 0.3 m, `Noise` up to 100 m, 10 reports a second, and
  80 km of tied parallel roads. None took more than about 6 ms a report.
- **Boards:** refused changes of need, 64-bit sums, and eight callers that repeat passes and change a
  need at once. I found no bug in the board.
- **The sample caller:** the same feed twice, an empty one, bad messages and odd files.

Below, places are meters east and north, times are seconds, and the settings are standard. Blocks 1
to 10 are straight, two-way and 200 m long, and lie end to end going east from (0, 0). A place with
one number is 0 north. Each shift ends at its last report.

### Bugs, worst first
**1. A long stop in the middle of a block collects the other side of the street.**
- Input: a truck going east stands at 300 for ten minutes, as at an apartment house, while its
  receiver drifts. It reports 220 at 0 and 260 at 5. It then reports every 5 s from 10 to 610, moving
  evenly from 310 to 290, so it's never more than one `Noise` out. It reports 340 at 615 and 380 at
  620. There are 20 lifts, every 30 s from 25. The plan has block 2 forward and block 2 backward, each
  with need 2.
- Right: one pass, forward, with 20 lifts, and the backward entry is waiting. The truck never turned
  or lifted a bin on that side (rule 7), and the office has to send a crew there.
- Seen: three served passes, forward with 5 lifts, **backward with 10**, and forward with 5. Both
  entries are collected, with no break, gap or unplaced lift, and a collected entry can't be reopened.
  Drifting from 315 to 285 does the same in a stop of four minutes.
- It isn't among README.md's causes of a wrongly served block, and neither a need of 2 nor
  `Lifts >= 2` stops it. With the tests' own `radio` and a lift every 30 s, the backward entry was
  collected in this many of 500 shifts:

  | A report every | Stop of 1 min | 5 min | 10 min | 15 min | 30 min |
  |-|-|-|-|-|-|
  | 1 s | 0 | 1 | 11 | 38 | 157 |
  | 5 s | 0 | 8 | 38 | 96 | 265 |
  | 10 s | 0 | 0 | 0 | 2 | 33 |

- A stop with no lifts invents passes too. A truck that parked for an hour 5 m from a side street,
  with 8 m of noise and a report every 5 s, got extra passes in 99 of 100 shifts.

**2. One wild report beside a short gap can turn it into a break.**
- Input: reports of 140 at 0, 180 at 5, a wild 1900 at 40, and then 500, 540, 580, 620, 660, 660 and
  700, every 5 s from 45. There's a lift at 67. The plan has blocks 1 to 4 forward, each with need 1.
- Right: blocks 1, 2 and 3 are in a gap, and their entries are unsure. NOTES.md says that when the
  first report after a gap is ignored, a short gap is filled in as far as the second. That's what
  happens if the wild report is left out, or says 1100.
- Seen: the wild report is ignored, but there's a `SignalGap` break between blocks 1 and 3, for a gap
  of 35 s. Block 2 has no pass, so it's waiting and **skipped,** which sends a crew back.
- A wild report on a street that isn't connected does the same. So does one just before a gap of
  120 s: 60 at 0, 100 at 5, a wild 1100 at 10, and then 700, 740 and 780, every 5 s from 130.

**3. A report that's just within reach of a street is refused.** This one is small.
- Input: a first report at (-33, 0), past block 1's dead end, or at (100, 34.95).
- Right: it's accepted. NOTES.md puts "near no street" at more than 3.5 times the noise, or 35 m.
- Seen: `ErrOffNetwork`, so it counts as silence. (-32, 0) and (100, 34.9) are accepted.

### For the owner to decide
These look deliberate, but I tried each, and each could hurt a user.
- **A collected entry's need can't be raised above its lifts,** which is NOTES.md's open question.
  With a need of 2 and 2 lifts, a change to 6 is refused, so the ticket's apartment house stays
  collected. With 1 lift, a change from 2 to 1 can't be undone. The ticket lists no such refusal.
- **A lift off the map can serve a street.** A truck leaves block 2 at 300 for a yard 60 m north, and
  is back in 25 s. Its four reports there are refused, so the rule on far reports doesn't see them.
  Its 2 lifts in the yard collect block 2.
- **A late lift is lost to its block.** One that was made at 10 and arrived at 40, after its pass was
  settled, is unplaced. The block is only driven.
- **A long `LongestBridge` is slow.** In a city of 475,000 blocks, each of the two reports after a gap
  took 6 ms for a gap of 2 minutes, 3.5 s for 30 minutes, and 9 s for an hour. The setting has no
  limit, and README.md doesn't warn of this.
- **In the sample caller, a refused message still moves the end of every shift.** Take T1's lines of
  the sample feed, and add `{"at": "2027-01-08T08:00:00Z"}`. It's logged as refused, but block 23 goes
  from collected to unsure. The caller also ignores a second plan in the same file, with no warning.

An earlier ticket accepted these limits, and they're still as README.md says:
- A receiver that's stuck on one place collects that block with the lifts made elsewhere.
- A lift in a dead end of 25 m serves the street outside, even with exact reports. With 8 m of noise
  and a report every 10 s, a dead end of 50 m was missed too, in about 4 shifts of 10.
- After one report that's dated a day ahead, the truck's true reports are refused.
