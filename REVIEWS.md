# Reviews

## 2027-01-08, at 27e6f73
I called a release build from Go, and ran the sample caller.

- **Trackers:** known routes with exact and noisy reports (long stops, U-turns, dead ends, loops,
  backing up, the wrong way), wild reports beside gaps, and 3,000 random shifts with extreme IDs,
  times, settings and places. No call stopped, and no lift was lost or counted twice.
- **Size:** 5,000 trackers at once, bends every 0.3 m, `Noise` up to 100 m, 10 reports a second, and
  80 km of tied parallel roads. None took more than about 6 ms a report.
- **Boards:** refused changes of need, 64-bit sums, and eight callers that repeat passes and change a
  need at once. I found no bug in the board.
- **The sample caller:** the same feed twice, an empty one, bad messages and odd files.

Below, places are meters east and north, times are seconds, and the settings are standard. Blocks 1
to 10 are straight, two-way and 200 m long, and lie end to end going east from (0, 0). A place with
one number is 0 north. Each shift ends at its last report.

### Bugs, worst first
**1. A long stop in the middle of a block collects the other side of the street.**
- Input: a truck going east stands at 300 for ten minutes, as at an apartment house, while its
  receiver drifts. It reports 220 at 0 and 260 at 5. It then reports every 5 s from 10 to 610, moving
  evenly from 310 to 290, so it's never more than one `Noise` out. It reports 340 at 615 and 380 at
  620. There are 20 lifts, every 30 s from 25. The plan has block 2 forward and block 2 backward, each
  with need 2.
- Right: one pass, forward, with 20 lifts, and the backward entry is waiting. The truck never turned
  or lifted a bin on that side (rule 7), and the office has to send a crew there.
- Seen: three served passes, forward with 5 lifts, **backward with 10**, and forward with 5. Both
  entries are collected, with no break, gap or unplaced lift, and a collected entry can't be reopened.
  Drifting from 315 to 285 does the same in a stop of four minutes.
- It isn't among README.md's causes of a wrongly served block, and neither a need of 2 nor
  `Lifts >= 2` stops it. With the tests' own `radio` and a lift every 30 s, the backward entry was
  collected in this many of 500 shifts:

  | A report every | Stop of 1 min | 5 min | 10 min | 15 min | 30 min |
  |-|-|-|-|-|-|
  | 1 s | 0 | 1 | 11 | 38 | 157 |
  | 5 s | 0 | 8 | 38 | 96 | 265 |
  | 10 s | 0 | 0 | 0 | 2 | 33 |

- A stop with no lifts invents passes too. A truck that parked for an hour 5 m from a side street,
  with 8 m of noise and a report every 5 s, got extra passes in 99 of 100 shifts.

**2. One wild report beside a short gap can turn it into a break.**
- Input: reports of 140 at 0, 180 at 5, a wild 1900 at 40, and then 500, 540, 580, 620, 660, 660 and
  700, every 5 s from 45. There's a lift at 67. The plan has blocks 1 to 4 forward, each with need 1.
- Right: blocks 1, 2 and 3 are in a gap, and their entries are unsure. NOTES.md says that when the
  first report after a gap is ignored, a short gap is filled in as far as the second. That's what
  happens if the wild report is left out, or says 1100.
- Seen: the wild report is ignored, but there's a `SignalGap` break between blocks 1 and 3, for a gap
  of 35 s. Block 2 has no pass, so it's waiting and **skipped,** which sends a crew back.
- A wild report on a street that isn't connected does the same. So does one just before a gap of
  120 s: 60 at 0, 100 at 5, a wild 1100 at 10, and then 700, 740 and 780, every 5 s from 130.

**3. A report that's just within reach of a street is refused.** This one is small.
- Input: a first report at (-33, 0), past block 1's dead end, or at (100, 34.95).
- Right: it's accepted. NOTES.md puts "near no street" at more than 3.5 times the noise, or 35 m.
- Seen: `ErrOffNetwork`, so it counts as silence. (-32, 0) and (100, 34.9) are accepted.

### For the owner to decide
These look deliberate, but I tried each, and each could hurt a user.
- **A collected entry's need can't be raised above its lifts,** which is NOTES.md's open question.
  With a need of 2 and 2 lifts, a change to 6 is refused, so the ticket's apartment house stays
  collected. With 1 lift, a change from 2 to 1 can't be undone. The ticket lists no such refusal.
- **A lift off the map can serve a street.** A truck leaves block 2 at 300 for a yard 60 m north, and
  is back in 25 s. Its four reports there are refused, so the rule on far reports doesn't see them.
  Its 2 lifts in the yard collect block 2.
- **A late lift is lost to its block.** One that was made at 10 and arrived at 40, after its pass was
  settled, is unplaced. The block is only driven.
- **A long `LongestBridge` is slow.** In a city of 475,000 blocks, each of the two reports after a gap
  took 6 ms for a gap of 2 minutes, 3.5 s for 30 minutes, and 9 s for an hour. The setting has no
  limit, and README.md doesn't warn of this.
- **In the sample caller, a refused message still moves the end of every shift.** Take T1's lines of
  the sample feed, and add `{"at": "2027-01-08T08:00:00Z"}`. It's logged as refused, but block 23 goes
  from collected to unsure. The caller also ignores a second plan in the same file, with no warning.

An earlier ticket accepted these limits, and they're still as README.md says:
- A receiver that's stuck on one place collects that block with the lifts made elsewhere.
- A lift in a dead end of 25 m serves the street outside, even with exact reports. With 8 m of noise
  and a report every 10 s, a dead end of 50 m was missed too, in about 4 shifts of 10.
- After one report that's dated a day ahead, the truck's true reports are refused.

## 2027-01-08, at 9ca092a
A second review of the same code, so the bugs above still stand. I called a release build from Go,
and ran the sample caller, looking where the first review didn't.

- **Gaps and turns together:** gaps that begin or end in a dead end, or hide a drive around the block.
- **Streets:** short one-way blocks taken the wrong way, and a street that the map lacks. I found no
  bug with roundabouts, hairpins, thin loops, an overpass, a block that's given twice, irregular
  towns, the 180th meridian or the far north.
- **Settings:** one shift with `Noise` from 1 to 50 m, silences and bridges from none to years, and
  a report every 1 to 60 s. I also tried close bends and a large `Noise` together.
- **The Go package:** eight callers under constant garbage collection, two boards from one plan, a
  week's shift, and 200,000 trackers that were never finished. I saw no wrong answer or leak.
- **The sample caller:** a feed that's cut short, sorted by truck, or has all of its lifts first.

Places, times, settings and blocks 1 to 10 are as in the review above. Other blocks are straight and
two-way, and run forward in the order given, unless it says otherwise. Every report is exact.

### Bugs, worst first
**1. A pass that was mostly driven in a signal gap is served, if the truck comes back the way it went.**
- Input: block 20 is a dead end from (200, 0) to (200, 200), and the plan has each side of it with
  need 2. The reports are 140 at 0 and 180 at 5, and then (200, 20), (200, 40), (200, 40), (200, 60),
  (200, 60) and (200, 80), every 5 s from 10. There are lifts at 17 and 27. The signal is then lost
  for 90 s, in which the truck drives on to the end, turns and comes out. It reports 260 at 125, 300
  at 130 and 340 at 135.
- Right: block 20 forward is in a gap, and its entry is unsure. The truck was still going forward when
  the gap began, and drove the last 120 m in it. SPEC.md and rule 6 say that such a block is never
  served, and NOTES.md says so of the pass where a gap begins.
- Seen: a U-turn at 32.5, before the gap, though no report shows one. Block 20 forward is **served and
  collected,** and only the backward pass is in the gap. With a gap of 125 s, it's rightly unsure.
- The end of a gap does the same. The reports are 100 at 0 and 140 at 5, then (200, 100), (200, 80),
  (200, 60), (200, 60), (200, 40), (200, 40) and (200, 20), every 5 s from 95, and then 220, 260 and
  300 from 130. There are lifts at 107 and 117. A U-turn is shown at 97.5, after the gap, and block 20
  backward is collected, though its first 100 m were driven in the gap.
- The truck needn't turn around at all. In place of block 20, add blocks from (400, 0) to (400, 80),
  on to (200, 80), on to (200, 0), and on to (200, -300). It reports 140, 180, 220, 240, 240, 260, 260
  and 280, every 5 s from 0, with lifts at 17 and 27. It goes around the block in a gap, and reports
  (200, -60), (200, -100) and (200, -140), every 5 s from 105. Block 2 forward is collected. If those
  last reports are 460, 500 and 540, it's rightly unsure.
- It isn't a rare tie. Trips like these three served that pass in 200 of 200 shifts each, with 8 m of
  noise and a report every 5 s. README.md only warns of a gap near a corner or beside a wild report.

**2. Going the wrong way along a short one-way block invents a route around it, and can collect it.**
- Input: a map of its own. Block 1 runs from 0 to 200, block 2 is one-way from 250 to 200, and block 3
  runs from 250 to 900. Blocks 4, 5 and 6 go around block 2, from (200, 0) to (200, 50), on to
  (250, 50), and on to (250, 0). The truck goes straight east, and empties four bins on block 2. It
  reports 140, 180, 217, 217, 217, 233, 233, 233 and 270, every 5 s from 0, and then goes on by 40 m
  every 5 s, to 550. The lifts are at 12, 17, 27 and 32. The plan has blocks 4 and 6 forward, each with
  need 2.
- Right: a `NoFit` break, which NOTES.md says is how the wrong way shows up. Blocks 4 and 6 aren't
  served, since the truck never entered them (rule 7).
- Seen: blocks 1, 4, 5, 6 and 3, with no break, gap or unplaced lift. Blocks 4 and 6 are **both served
  and collected,** with 2 lifts each. Every report is on the middle of the street, and the bins are
  17 m from a corner. Block 5 is shown as driven, though every report is 50 m or more from it.
- With that square 80 m on a side, and a truck that goes straight through at 8 m/s and reports every
  10 s, blocks 4, 5 and 6 are shown as driven too.
- In the tests' own plain city, with trucks that ignore the one-way signs, 41 of 356 wrong-way drives
  had no break near them with a report every 5 s, and 117 with one every 10 s. Those shifts wrongly
  served 5 and 44 passes. A map whose one-way sign is out of date gives the library the same input.

### For the owner to decide
I tried each of these, and each could hurt a user.
- **A radio that reports once a minute loses most of its lifts.** With `LongestSilence` at three
  intervals, as advised, a shift in the tests' plain city had 601 of its 824 lifts unplaced, and 73% of
  its served blocks missed. At 45 s, 29% were missed. README.md's figures stop at 30 s, with 7%.
- **Another truck's gap clears a skipped flag.** Blocks 1 and 3 are collected, and block 2 is skipped.
  A second truck drives through block 2 in a gap of 35 s, with no lifts. Block 2 is then unsure and
  not skipped, so README.md's loop no longer sends a crew back.
- **A dead end that's collected wholly in a short gap is skipped, and not unsure.** The filled-in route
  leaves it out, and its lifts are unplaced. Nothing on the board shows that the flag is in doubt.
- **One silence of 31 s loses a whole pass's lifts.** Four lifts were made on block 2 with good reports
  around them, and the silence came later on that block. Its entry is unsure, with 0 lifts.
- **A feed that's sent again after a restart counts its lifts twice.** The new tracker has a new shift
  ID, as README.md says it must, so one bin collected an entry with need 2. README.md doesn't warn
  against sending a new tracker the messages that the old one had settled.
- **A street that the map lacks can give invented passes, with no break.** A truck took one for 200 m,
  so four of its reports were refused, in 25 s. It was shown driving 400 m of other streets, and
  making a U-turn.
- **Close bends and a large `Noise` are slow together.** On a grid of 100 m blocks with a bend every
  meter, a report took 1 ms with `Noise` at 10 m, 0.1 s at 50 m and 1 s at 100 m. With a bend every
  0.3 m and `Noise` at 100 m, one took 13 s.
- **In the sample caller, one unreadable message ends the whole fleet's replay.** After a time of `""`
  or a last line that's cut short, it gives an error, ends no shift and prints no board. It also prints
  times in UTC without saying so, whatever the feed's zone.
