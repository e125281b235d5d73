package streetmatch

import (
	"fmt"
	"math/rand/v2"
	"slices"
	"testing"
)

// These tests judge by the city and by what the truck really did, and allow no mistake.

var curvedCity = layout{curves: true, parallel: 30, binsToCorner: 15}

// playExactly reports the truck's true place every 5 s, unless the radio is silent.
func playExactly(c *city, t trip, isSilent func(second int) bool) (all Settled) {
	tracker := must(c.network.NewTracker(StandardSettings()))
	for id, at := range t.lifts {
		must(tracker.Lift(Lift{int64(id), second(at)}))
	}
	for now := 0; now < len(t.places); now += 5 {
		if !isSilent(now) {
			all.add(must(tracker.Report(second(now), place(t.places[now].east, t.places[now].north))))
		}
	}
	all.add(must(tracker.Finish(second(len(t.places)))))
	return all
}

func TestExactReportsGiveTheTrueRouteAndLifts(t *testing.T) {
	rng := rand.New(rand.NewPCG(4, 4))
	c := newCity(30, curvedCity, rng)
	trip := c.wander(shiftSeconds, rng)
	all := playExactly(c, trip, neverSilent)

	found := passes(all)
	if len(found) != len(trip.drives) || len(found) != len(all.Steps) || len(all.Unplaced) > 0 {
		t.Fatalf("%d drives gave %d passes in %d steps, and %d unplaced lifts",
			len(trip.drives), len(found), len(all.Steps), len(all.Unplaced))
	}
	for i, d := range trip.drives {
		if pass := found[i]; !d.matches(pass) || pass.Lifts != d.lifts || (pass.Coverage == Served) != (d.lifts > 0) {
			t.Errorf("%+v came out as %+v", d, pass)
		}
	}
}

// The proofs say when a gap has to be a break, but would allow a short one to be a break too.
func TestAGapIsOnlyABreakIfItsTooLongToBridge(t *testing.T) {
	rng := rand.New(rand.NewPCG(5, 5))
	c := newCity(30, curvedCity, rng)
	trip := c.wander(shiftSeconds, rng)
	const gaps = shiftSeconds / 600
	for length, want := range map[int]int{35: 0, 60: 0, 120: 0, 125: gaps} {
		isSilent := func(now int) bool { return now < shiftSeconds && 300 < now%600 && now%600 < 300+length }
		all := playExactly(c, trip, isSilent)
		if breaks := len(all.Steps) - len(passes(all)); breaks != want {
			t.Errorf("%d gaps of %d s gave %d breaks", gaps, length, breaks)
		}
	}
}

// The proofs stop at the Stet library, so this looks at what reaches a Go caller. The truck ignores
// the one-way signs, since its route is planned in the same city without them.
func TestATruckThatBreaksTheRulesIsNeverShownBreakingThem(t *testing.T) {
	rng := rand.New(rand.NewPCG(6, 6))
	c := newCity(30, curvedCity, rng)
	for _, block := range c.blocks {
		if block.OneWay {
			c.exits[block.To] = append(c.exits[block.To], way{block.ID, block.To, block.From})
		}
	}
	all, _ := radio{5, neverSilent}.play(c, c.wander(shiftSeconds, rng), rng)
	if !slices.ContainsFunc(all.Steps, func(step Step) bool { at, ok := step.(Break); return ok && at.Cause == NoFit }) {
		t.Error("the path never broke")
	}

	for i, step := range all.Steps {
		pass, ok := step.(Pass)
		if !ok {
			continue
		}

		block := c.blocks[pass.Block]
		isForward := pass.Direction == Forward && pass.From == block.From && pass.To == block.To
		isBackward := pass.Direction == Backward && pass.From == block.To && pass.To == block.From
		if !isForward && (!isBackward || block.OneWay) {
			t.Errorf("%+v isn't permitted on %+v", pass, block)
		}
		if i+1 < len(all.Steps) {
			next, ok := all.Steps[i+1].(Pass)
			if ok && next.From != pass.To || !ok && pass.Coverage != InGap {
				t.Errorf("%+v is followed by %+v", pass, all.Steps[i+1])
			}
		}
	}
}

// The wild report is too far from the truck to be true, and is tried in the place of each of the
// first reports of the shift, and of each report around a gap.
func TestOneWildReportDoesNoMoreHarmThanALostOne(t *testing.T) {
	t.Parallel()
	rng := rand.New(rand.NewPCG(10, 10))
	c := newCity(30, curvedCity, rng)
	for range 40 {
		trip := c.wander(600, rng)
		for _, length := range []int{60, 300} {
			isSilent := func(now int) bool { return 200 < now && now < 200+length }
			for _, at := range []int{0, 5, 10, 190, 195, 200, 200 + length, 205 + length, 210 + length} {
				wild := trip
				wild.places = slices.Clone(trip.places)
				for wild.places[at].distance(trip.places[at]) < 300 || wild.places[at].distance(trip.places[at]) > 900 {
					wild.places[at] = c.corners[rng.IntN(len(c.corners))]
				}

				got := outsideGaps(playExactly(c, wild, isSilent))
				lost := playExactly(c, trip, func(now int) bool { return now == at || isSilent(now) })
				want := outsideGaps(lost)

				// If only one true report lies between the gap and a corner, the next block may be withheld.
				if at == 205+length && len(got) < len(want) {
					lost.Steps = slices.DeleteFunc(lost.Steps, func(step Step) bool {
						pass, ok := step.(Pass)
						return ok && pass.Entered.Equal(second(at))
					})
					want = outsideGaps(lost)
				}
				if !slices.Equal(got, want) {
					t.Fatalf("with a gap of %d s and a wild report at %d s, got %v\nwant %v", length, at, got, want)
				}
			}
		}
	}
}

// The wild report is anywhere in the city that's over 500 m away, so often out of the truck's reach.
func TestAGapIsFilledInAsIfAWildReportHadBeenLost(t *testing.T) {
	t.Parallel()
	rng := rand.New(rand.NewPCG(11, 11))
	c := newCity(30, curvedCity, rng)
	shown := func(all Settled) (steps []string) {
		for _, step := range all.Steps {
			pass, _ := step.(Pass)
			steps = append(steps, fmt.Sprint(pass.Number, " ", pass.Block, " ", pass.Direction, " ", pass.Coverage))
		}
		return steps
	}
	for range 200 {
		trip := c.wander(400, rng)
		at := 135 + 5*rng.IntN(17)
		wild := trip
		wild.places = slices.Clone(trip.places)
		for wild.places[at].distance(trip.places[at]) < 500 {
			wild.places[at] = c.corners[rng.IntN(len(c.corners))]
		}

		got := shown(playExactly(c, wild, func(now int) bool { return 100 < now && now < at }))
		want := shown(playExactly(c, trip, func(now int) bool { return 100 < now && now <= at }))
		if !slices.Equal(got, want) {
			t.Errorf("with a wild report at %d s, got %q\nwant %q", at, got, want)
		}
	}
}

// outsideGaps describes the passes that are served or driven.
func outsideGaps(all Settled) (shown []string) {
	for _, pass := range passes(all) {
		if pass.Coverage != InGap {
			shown = append(shown, fmt.Sprint(pass.Block, " ", pass.Direction, " ", pass.Coverage))
		}
	}
	return shown
}
