# streetmatch

This library tells a city's sanitation office which blocks have been collected, before the trucks
return. It matches each truck's noisy positions to connected streets as they arrive. It keeps several
plausible paths alive, and settles the part that they share. Each settled block comes with its
direction, its count of bin lifts, and whether it was served or only driven through. A board holds
the whole fleet's passes against the day's routes, and shows where to send a crew back.

It's written in Stet, and a Go program calls it through cgo. Before you rely on it, read
[what your service has to do](#what-your-service-has-to-do) and [its limits](#limits).

## Build it and try it
You need Stet, Go 1.24 or later, and a C compiler. The sample caller replays two trucks' radio feed.

    stet release streetmatch.stet --lib c -o hosts/go/lib
    cd hosts/go
    go run ./cmd/replay cmd/replay/testdata/network.json < cmd/replay/testdata/feed.jsonl

Its output begins with these lines:

    T1 07:00:45 block 12 forward: served, lifts 2
    T1 07:01:05 block 25 forward: driven, lifts 0
    T1 07:01:50 block 56 forward: in_gap, lifts 0
    T1 07:01:40 lift 3 is unplaced

It ends every shift when the feed ends. Give it a plan too, and it then prints the board:

    go run ./cmd/replay cmd/replay/testdata/network.json cmd/replay/testdata/plan.json < cmd/replay/testdata/feed.jsonl

The output now ends with these lines:

    route 1, block 12 forward: collected, lifts 2 of 2, last visit by T1 at 07:00:45
    route 1, block 25 forward: passed, lifts 0 of 1, last visit by T1 at 07:01:05 (skipped)
    route 1, block 56 forward: unsure, lifts 0 of 1, last visit by T1 at 07:01:50
    route 1, block 23 either: collected, lifts 1 of 1, last visit by T1 at 07:03:10
    route 1, block 14 backward: waiting, lifts 0 of 1
    route 1: 2 collected, 1 unsure, 0 begun, 1 passed, 1 waiting, 1 skipped
    no extras

## Call it from Go
Once the library is built, add it to your module with
`go mod edit -require streetmatch@v0.0.0 -replace streetmatch=PATH/hosts/go`, where PATH is this folder.
This program follows one truck north along two blocks. Its crew only empties bins on the second.

```go
package main

import (
	"fmt"
	"log"
	"time"

	"streetmatch"
)

func must[T any](value T, err error) T {
	if err != nil {
		log.Fatal(err) // A real service would log a refused report, and carry on.
	}
	return value
}

func avenue(latitude float64) streetmatch.Position {
	return streetmatch.Position{Latitude: latitude, Longitude: -93.25}
}

func main() {
	network := must(streetmatch.NewNetwork(
		[]streetmatch.Intersection{
			{ID: 1, Position: avenue(44.950)},
			{ID: 2, Position: avenue(44.951)},
			{ID: 3, Position: avenue(44.952)},
		},
		[]streetmatch.Block{{ID: 12, From: 1, To: 2}, {ID: 23, From: 2, To: 3}},
	))
	board := must(network.NewBoard([]streetmatch.Route{{ID: 7, Entries: []streetmatch.Entry{
		{Block: 12, Side: streetmatch.ForwardSide, Need: 2},
		{Block: 23, Side: streetmatch.EitherSide, Need: 2},
	}}}))

	const shiftID = 1
	tracker := must(network.NewTracker(streetmatch.StandardSettings()))
	record := func(settled streetmatch.Settled) {
		for _, step := range settled.Steps {
			if pass, ok := step.(streetmatch.Pass); ok {
				fmt.Println("block", pass.Block, "was", pass.Coverage, "with", pass.Lifts, "lifts")
				must(board.Record(shiftID, pass))
			}
		}
	}

	now := time.Date(2027, 1, 8, 7, 0, 0, 0, time.UTC)
	must(tracker.Lift(streetmatch.Lift{ID: 1, At: now.Add(35 * time.Second)}))
	must(tracker.Lift(streetmatch.Lift{ID: 2, At: now.Add(45 * time.Second)}))
	for _, latitude := range []float64{44.9500, 44.9504, 44.9508, 44.9514, 44.9514, 44.9516, 44.9520} {
		record(must(tracker.Report(now, avenue(latitude))))
		now = now.Add(10 * time.Second)
	}
	record(must(tracker.Finish(now)))

	for _, line := range must(board.Route(7)) {
		if line.Skipped {
			fmt.Println("send a crew back to block", line.Block)
		}
	}
}
```

It prints:

    block 12 was driven with 0 lifts
    block 23 was served with 2 lifts
    send a crew back to block 12

[example_test.go](hosts/go/example_test.go) has two more examples, one of which changes a need.

### A tracker follows one shift
| Call | What it does |
|-|-|
| `NewNetwork(intersections, blocks)` | Checks and indexes the streets. Every truck can share one. |
| `network.NewTracker(StandardSettings())` | Begins one truck's shift. Any goroutine may call a tracker. |
| `tracker.Report(at, position)` | Adds a position, and returns what that has settled. It refuses one that's invalid, near no street, or not later than the one before. |
| `tracker.Lift(Lift{ID, At})` | Adds a bin lift, unless its ID has been seen in this shift. |
| `tracker.Finish(at)` | Ends the shift, and settles the rest of the likeliest path. |

What's settled is a list of steps, each a `Pass` along a block or a `Break`, and a list of the lifts
that couldn't be placed on any block. A shift's passes have a `Number`, from 1. Each is one of these:

| Coverage | Meaning |
|-|-|
| `Served` | At least one lift was counted. |
| `Driven` | No lift was counted. |
| `InGap` | A signal gap or a break touches the pass, so it isn't served, whatever its lifts. |

| Setting | Standard | Meaning |
|-|-|-|
| `Noise` | 10 m | How far a report usually is from the middle of the street, from 1 to 100 m. |
| `LongestSilence` | 30 s | Any longer time between reports is a signal gap. Allow about three reporting intervals. |
| `LongestBridge` | 2 min | The route through a gap is filled in up to this long. A longer gap is a break. |

### A board holds the day's routes
A plan is a list of routes, each with its entries in working order. An entry has a block, a side and
a need, in lifts. A pass belongs to the entry with its block and direction, whichever truck made it,
and `EitherSide` takes both directions together.

| Call | What it does |
|-|-|
| `network.NewBoard(routes)` | Checks the plan. It names the fault and the route for a repeated route ID, an unknown block or side, backward on a one-way block, a need below 1, or two entries that could take the same pass. |
| `board.Record(shift, pass)` | Adds a pass, unless its shift ID and `Number` have been recorded, and says which. It refuses an unknown block, direction or coverage, a forbidden direction, a number below 1, negative lifts, and a pass that's served with no lifts or driven with some. |
| `board.ChangeNeed(route, block, side, need)` | Gives an entry a higher or lower need. The side is the one in the plan, so only `EitherSide` names an entry that takes both directions. It refuses an unknown route, a block and side that aren't an entry of that route, a need below 1, and a need above a collected entry's lifts. |
| `board.Route(id)` | Gives the route's entries in order, each with its state, lifts, last visit and flag. It refuses an unknown ID. |
| `board.Summary()` | Gives each route's count of entries in each state, and of those that are skipped, in the plan's order. |
| `board.Extras()` | Gives the lifts of served passes that belong to no entry, summed by block and direction. They're listed by block ID, forward first. |

Passes may come in any order, and any goroutine may call a board.

An entry's lifts are the sum over its served passes, partial or not. Its state is the first that fits:

| State | Meaning |
|-|-|
| `Collected` | Its lifts reach its need. |
| `Unsure` | It has a pass that's in a gap. |
| `Begun` | It has some lifts. |
| `Passed` | It has a pass. |
| `Waiting` | It has none. |

Its last visit is the shift ID and leaving time of the served pass that left latest, or with none
served, of the latest of all its passes. A tie goes to the lower shift ID.

Take a run of one to five uncollected entries, with a collected entry directly after it, and a
collected entry or the route's start directly before it. Those are flagged as skipped, except the
unsure ones. A flag can clear again. A longer run, or one at a route's end, is never flagged.

A change of need takes effect at once, and the lifts so far still count. A collected entry stays
collected, so raising its need above its lifts is refused with `ErrAlreadyCollected`, even if it
was only collected because its need was lowered.

## What's proved
These hold for the Stet library, for any network, settings, reports, lifts, plan and passes, in every
call that returns. A tracker or a board has to be given the same network each time, which the Go
package sees to. [proved.stet](proved.stet) states the main ones for a whole shift or day, and the
rest are claims in [streetmatch.stet](streetmatch.stet) and [src/board.stet](src/board.stet).

The proofs go by the block, direction and times that the library gives a pass. That those fit
where the truck really was is only tested, and the figures below show how often they don't. The
trucks behind the tables don't turn around or stand for more than a minute, so turns and stops have
tests of their own.

### The path
- Each pass is along a block that you supplied, between that block's corners, and never backward on
  one that you supplied as one-way.
- Each pass begins at the intersection and the time where the one before it ended, unless there's a
  break between them.
- A shift's passes are numbered 1, 2, 3 and so on, straight across any breaks.
- The path is only added to. No new step goes back before the time that has been settled.
- Unless it causes a break, a report settles exactly the finished passes that all the plausible paths
  begin with. A pass isn't finished while a path may still take it for drift, and when it may is only
  tested.
- A break only comes once no plausible path has fit a report for longer than `LongestSilence`. The
  next accepted report then always causes one, unless it ends a signal gap that's no longer than
  `LongestBridge`. If the first report after a gap is taken as lost, the second counts as ending it.
- The first report after a signal gap never causes a break, wherever it is, if some path has fit a
  report within `LongestBridge`. Filling in the gap is only tested.
- Which paths are plausible, which reports fit them, and that the likeliest is taken at a break or at
  the end of the shift, are only tested.

### Lifts
- A lift whose ID has been seen is ignored. Every other lift adds one to a pass's count or to the
  unplaced list, exactly once, by the end of the shift.
- A lift only counts on a pass whose `Entered` and `Left` times include it.
- A lift is unplaced if it was made during a signal gap or a break.
- A lift is unplaced if two of the [reports around it](#which-lifts-count) are far from its pass's
  block. The call that settles the pass returns it, if it has arrived by then. Which reports are looked
  at is proved, but measuring their distance from the block is only tested.
- A lift is unplaced if the reports in its pass's time are on a one-way block that the pass goes
  around. Which blocks a report is on, and which a pass goes around, are only tested.
- Any other lift that's strictly between a pass's times counts on it, if it arrives before the pass
  is settled. So one far report alone never rules a block out.

### Coverage
- A pass is served exactly when it counts a lift, and its times touch no signal gap and no break. So
  the passes on both sides of a break aren't served.
- A signal gap is more than `LongestSilence` between two accepted reports. An accepted report ends a
  silence, however wrong its position is.
- The last pass isn't served if the time that you give `Finish` is more than `LongestSilence` after it.

### Refusals
- A report is only refused if its position is invalid, it isn't later than the one before, or no
  street is found near it, and then it changes nothing. Finding the streets is only tested. It can
  miss one that's from 3.25 to 3.5 times `Noise` away.

### The board
- The entries' lifts and the extras add up to exactly the lifts of the served passes that were
  recorded, and no shift ID and number is recorded twice.
- An entry is collected only by lifts from its own served passes, and then stays collected, whatever
  passes and changes of need follow.
- Two boards with the same plan and the same current needs give the same routes, summary and extras
  if they've recorded the same passes, in any order.
- Each entry's state, lifts, last visit and flag, the summary and the extras are exactly what the
  rules above make of the recorded passes.
- A plan or a pass is refused exactly when it has a fault that's listed for `NewBoard` or `Record`, or
  lifts that would take a sum past 64 bits. A refused pass or a repeat changes nothing, and any other
  pass is recorded. Which fault and route are named is only tested.
- `ChangeNeed` sets the need of the entry that you name. It changes no other entry's need or state, no
  entry's lifts or last visit, and no extra.
- A change of need is refused exactly when it has one of the four faults that are listed for
  `ChangeNeed`. It gives the first that applies, and changes nothing.
- The Go code is what refuses an unknown side, direction or coverage, or a time that's out of range,
  and what lets several callers in at once. So those are only tested.

## What's only tested
These are only tested: that the path is the one that the truck took, the rules on turns and stops, that
the paths soon agree, which passes are partial, that no call panics, and all of the Go code.

- The search for streets and for routes, which lifts the reports rule out, and the board are compared
  with plain models, on generated towns and plans.
- Exact reports every 5 s have to give a shift's exact route and lifts.
- One far-off report at a shift's start or beside a gap mustn't serve a block that a lost one wouldn't.
  After a short gap, it has to give the same blocks and coverage as a lost one, unless the truck turned
  back.
- Drawn trips with long stops, turns in gaps and short one-way blocks are judged by their true routes.

`stet prove` checks the proofs. `stet test --scripts` runs the Stet tests and the Go tests, apart from
three long ones on accuracy, which `slow/accuracy.sh` includes. Once the library is built,
`go test ./...` in hosts/go runs all of the Go tests.

### How accurate it is
There has been no trial on real trucks. The tests simulate shifts on an uneven grid, with 8 m of noise
and one wild report in 50. Every figure is for the standard settings.

In the plain city, the blocks are straight, and bins are at least 15 m from a corner. The delay runs
from leaving a block to its being settled.

| A report every | Passes missed or invented | Blocks wrongly served | Served blocks missed | Usual delay |
|-|-|-|-|-|
| 1 s | 0.2% | 0.3% | none | 20 s |
| 5 s | 0.1% | 0.4% | none | 23 s |
| 10 s | 0.3% | 1.0% | none | 35 s |
| 30 s | 13.5% | 1.8% | 7.0% | 75 s |

Other cities are harder. These shifts have a report every 5 s. The figures for blocks are per 100 that
were truly served, of about 1,800.

| Streets | Bins from a corner | Passes missed or invented | Blocks wrongly served | Served blocks missed |
|-|-|-|-|-|
| Straight | 15 m | 0.1% | 0.4% | none |
| Straight | 8 m | 0.1% | 3.6% | none |
| Straight | 3 m | 0.3% | 7.3% | none |
| Curved | 15 m | 0.2% | 0.3% | none |
| Curved, with parallels 30 m apart | 15 m | 0.4% | 0.5% | none |
| Curved, with parallels 15 m apart | 15 m | 3.6% | 1.3% | 0.5% |
| Curved, with parallels 15 m apart | 3 m | 3.1% | 11.4% | 3.4% |

Most wrongly served passes have just one lift. An office that asks for `Lifts >= 2` would see at
most 0.6% wrongly served in any of these rows. It would miss every block that has just one bin, which
is rare in these cities: under 1% were missed, or 8.5% in the last row.

These radios are in the plain city, and go wrong without making a signal gap.

| The radio | Passes missed or invented | Blocks wrongly served | With `Lifts >= 2` | Served blocks missed |
|-|-|-|-|-|
| Leaves 30 s between two reports, every 2 minutes | 4.3% | 1.1% | under 0.1% | 1.5% |
| Is 100 m out at random, for 2 minutes in every 10 | 73% | 3.3% | under 0.1% | 12.1% |

### How fast it is
In a city of 475,000 blocks, the network takes under a second and about 300 MB to load, and a report
takes about 60 µs on a collection round, or 1 ms at highway speed.

A board of 300 routes of 500 entries records 500,000 passes in about a second. A route then takes
about 0.1 ms to ask for, the summary 6 ms, and 69,000 extras 10 ms. Those times go by the size of the
plan and of the answer, and not by the number of passes. A change of need takes under 1 µs.

## What your service has to do
- Drop the positions that a receiver marks as having no fix. The library follows a run of bad
  positions as long as they're near streets, and sees no gap. The rule on far reports keeps most lifts
  off the blocks that they invent, but not all, and the path is still wrong.
- Drop any message that's dated ahead of your own clock, since the library trusts the feed's times.
  - After such a report, the truck's true reports are refused with `ErrOutOfOrder`, until that time
    comes or you start a new tracker. If the jump is longer than `LongestSilence`, it's a signal gap
    too, so the truck's current pass isn't served, and the lifts made in that time are unplaced.
  - Such a lift can serve whichever block the truck is on at that time, or else is unplaced, and a
    corrected one with the same ID is ignored.
- Give each entry a need of at least 2, since a bin near a corner can stray onto the next block. With a
  need of 1, that one lift marks a street as collected though the crew left it out.
- Raise a need before the lifts reach the old one. After that, it takes a new board.
- Look at the states too once the shifts have ended, since not every uncollected entry is flagged.
- Store the passes and the accepted changes of need, since a board saves nothing. After a restart, make
  a new one whose plan has those changes, and hand it your stored passes.
- Give every new tracker a new shift ID, even if it takes over a truck's shift after a restart. It
  numbers its passes from 1, so under the old ID they'd be taken for repeats.
- Don't send a new tracker the messages that the old one had settled. It can't know them for repeats, so
  their lifts would count twice on the board, and one bin could collect an entry with a need of 2.
- Be ready for `ErrStopped`. Indexes and arithmetic are checked at run time. If a check fails, or memory
  runs out, the call returns that error, and only that tracker or board is lost.

## Limits
Some of these come from [the finer rules](#the-finer-rules), which follow.

### Corners, close streets and the map
- A block is wrongly served when a lift near a corner lands on the wrong side of it, or when a wild
  report or the wrong one of two close streets is believed.
- A dead end of 20 to 30 m can be missed altogether, and its lifts then serve the street outside it.
- The rule on far reports stops none of those while the reports stay within 3.5 times `Noise` of the
  wrong block.
- A short visit to a yard that's off the map gives its lifts to the block outside, since the reports
  from there are refused. A short street that the map lacks can be shown as a drive around it.

### Slow radios
- The rule on far reports loses some lifts that were right, most of all from a radio that reports
  seldom, since the reports around a lift are then often on other blocks. Without the rule, a report
  every 30 s would have 9.3% of blocks wrongly served and 1.9% missed.
- A radio that reports once a minute is too slow. Even with `LongestSilence` at three minutes, about
  three quarters of its lifts are unplaced, and 73% of its served blocks are missed.

### Gaps and wild reports
- A truck can be put on the wrong block just as a signal gap begins or ends. A report there that's
  within 3.5 times `Noise` of a corner can be put on the other side of it, so that the block beyond is
  served. A wild one that's close enough to be believed can do the same, or show a turn that never
  happened.
- With a gap every ten minutes, the true times of 1.1% of served passes reached into a gap in the plain
  city, and 2.7% in the hardest. There, one served pass in 1,859 lay wholly in a gap.
- A wild report isn't taken as lost if it splits a silence in two, and neither part is long enough to be
  a signal gap. The path then breaks, as when no report fits, where a lost report would have left a gap
  to fill in.
- Nor is it taken as lost if it ends a gap that's just short enough to fill in, and the truck could have
  got there. The gap is then filled in as far as the next report, where a lost one would have made it a
  break.
- A dead end that's collected wholly in a gap is left out of the path, so its entry can be flagged as
  skipped. And any truck that crosses a skipped entry in a gap makes it unsure, which clears its flag.

### Turns and stops
- A truck that really turns twice within 3.5 times `Noise` has the far side's lifts counted on the near
  side.
- A receiver that drifts farther than that can still collect the other side. With the tests' noisy
  radio, that happened in 2 of 200 stops of 30 minutes, and in none of 10 minutes.
- If the truck does turn around after a stop, drift can put the turn before the stop. If it stands
  that close to a corner, drift can put its lifts on another block there, in either direction.
- A real turn that's as close as that to a signal gap leaves its pass `InGap`, so the entry is unsure.

### The wrong way along a short one-way block
- There's no break. The streets around are still shown as driven, and the lifts are unplaced.
- Noise can hide it. With the tests' noisy radio and a block of 50 m, the two side streets were
  collected in 7 and 13 of 200 shifts. It's also hidden if the bins are within `Noise` of a corner,
  or the far street of the way around is within 3.5 times `Noise`.
- A street that's only about as long as the noise, and meets a one-way block, can lose its own lifts.

### Slow settings
- A very long `LongestBridge` is slow. In a city of 475,000 blocks, each of the two reports after a gap
  takes about 5 ms for a gap of 2 minutes, but seconds for one of 30 minutes or more.
- Close bends are slow with a large `Noise`. With a bend every meter, a report takes under 1 ms with
  `Noise` at 10 m, up to 0.1 s at 50 m, and up to 1 s at 100 m. Closer bends are slower still, so thin
  them out.

## The finer rules
[NOTES.md](NOTES.md) has the rules that must always hold, and the smaller ones that aren't here.

### Which lifts count
The rule on far reports is that a lift doesn't count on a block that the reports around it are far
from. Those are the last two accepted reports at or before its time, and the first two after it. If two
or more of them are farther than 3.5 times `Noise` from the pass's block, the call that settles the pass
returns the lift as unplaced. That's so for a pass in a gap too.
- The distance is to the nearest point of the block, along its bends and including its ends.
- It doesn't matter whether the path used or ignored a report, or which pass's time it falls in.
- Only the reports that were accepted by the time the pass is settled are looked at, including the one
  that settles it. So there may be fewer than four.

A pass also counts no lifts if its reports are on a one-way block that it goes around. That's how the
wrong way along a short block looks, since a path can't take it. The pass has to begin where the
one-way block ends, or end where it begins. Some report in its time has to be on that block and not on
the pass's, and none the other way about. A report is on the nearest block, and on any other that's no
more than `Noise` farther and within 3.5 times `Noise`.

### Which turns are believed
Going back by no more than 3.5 times `Noise`, and then on again, is no turn, since drift and backing up
look alike. It's one pass, with all of those lifts. A turn is only believed once the truck has got
farther than that from it, in a straight line. When it has stayed that close to one place for over two
minutes, it's taken to be at the middle of those reports, and it takes two far ones in a row to move it.

A turn beside a signal gap belongs in the gap, unless the reports show it. Then the passes on both
sides of the turn are `InGap`. The reports show it if they have the truck more than 3.5 times `Noise`
from the turn, between the turn and the gap.
