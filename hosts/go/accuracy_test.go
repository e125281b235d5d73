package streetmatch

import (
	"fmt"
	"math/rand/v2"
	"slices"
	"testing"
	"time"
)

const shiftSeconds = 8 * 60 * 60

func skipIfShort(t *testing.T) {
	if testing.Short() {
		t.Skip("slow/accuracy.sh runs this")
	}
}

// matches says whether a pass is of this drive, give or take half a minute.
func (d drive) matches(pass Pass) bool {
	return d.way == way{pass.Block, pass.From, pass.To} &&
		pass.Entered.Before(second(d.left+30)) && pass.Left.After(second(d.entered-30))
}

type score struct {
	drives, missed, invented, breaks     int
	served, servedMissed, servedInvented int
}

// Every limit on a share in this file is in percent.
type percent float64

func share(part, whole int) percent { return 100 * percent(part) / percent(whole) }

func expectAtMost(t *testing.T, what string, got, limit percent) {
	t.Helper()
	if got > limit {
		t.Errorf("%s: got %.2f%%, and the limit is %v%%", what, got, limit)
	}
}

func (s score) wrongPasses() percent   { return share(s.missed+s.invented, s.drives) }
func (s score) wronglyServed() percent { return share(s.servedInvented, s.served) }
func (s score) missedServed() percent  { return share(s.servedMissed, s.served) }

func (s score) String() string {
	return fmt.Sprintf("%.1f%% of %d passes wrong, %d breaks, and for %d served blocks %.1f%% wrongly served and %.1f%% missed",
		s.wrongPasses(), s.drives, s.breaks, s.served, s.wronglyServed(), s.missedServed())
}

func (s *score) add(t trip, all Settled) {
	found := passes(all)
	s.breaks += len(all.Steps) - len(found)
	for _, d := range t.drives {
		s.drives++
		if !slices.ContainsFunc(found, d.matches) {
			s.missed++
		}
		if d.lifts > 0 {
			s.served++
			if !slices.ContainsFunc(found, func(p Pass) bool { return d.matches(p) && p.Coverage == Served }) {
				s.servedMissed++
			}
		}
	}

	for _, p := range found {
		if !slices.ContainsFunc(t.drives, func(d drive) bool { return d.matches(p) }) {
			s.invented++
		}
		if p.Coverage == Served && !slices.ContainsFunc(t.drives, func(d drive) bool { return d.matches(p) && d.lifts > 0 }) {
			s.servedInvented++
		}
	}
}

// README.md gives these figures. Each row has the limits for one interval.
func TestSimulatedShiftsAreRecovered(t *testing.T) {
	t.Parallel()
	for _, row := range []struct {
		interval                                      int
		missedOrInvented, wronglyServed, missedServed percent
		delay                                         time.Duration
	}{
		{interval: 1, missedOrInvented: 1, wronglyServed: 2, missedServed: 1, delay: time.Minute},
		{interval: 5, missedOrInvented: 1, wronglyServed: 2, missedServed: 1, delay: time.Minute},
		{interval: 10, missedOrInvented: 1, wronglyServed: 2, missedServed: 1, delay: time.Minute},
		{interval: 30, missedOrInvented: 13, wronglyServed: 2.5, missedServed: 8, delay: 90 * time.Second},
	} {
		t.Run(fmt.Sprintf("a report every %d s", row.interval), func(t *testing.T) {
			t.Parallel()
			rng := rand.New(rand.NewPCG(1, 1))
			var s score
			var delays []time.Duration
			for range 8 {
				c := newCity(30, plainGrid, rng)
				trip := c.wander(shiftSeconds, rng)
				all, more := radio{row.interval, neverSilent}.play(c, trip, rng)
				s.add(trip, all)
				delays = append(delays, more...)
			}

			slices.Sort(delays)
			usual := delays[len(delays)/2]
			t.Logf("%+v, settled after %v as a rule and %v at most", s, usual, slices.Max(delays))
			expectAtMost(t, "passes missed", share(s.missed, s.drives), row.missedOrInvented)
			expectAtMost(t, "passes invented", share(s.invented, s.drives), row.missedOrInvented)
			expectAtMost(t, "breaks", share(s.breaks, s.drives), 0.2)
			expectAtMost(t, "blocks wrongly served", s.wronglyServed(), row.wronglyServed)
			expectAtMost(t, "served blocks missed", s.missedServed(), row.missedServed)
			if usual > row.delay {
				t.Error("blocks are settled too late")
			}
		})
	}
}

// README.md gives these figures. The limits are a little above them.
func TestBinsNearCornersAndCloseStreets(t *testing.T) {
	skipIfShort(t)
	t.Parallel()
	for _, row := range []struct {
		layout
		wrongPasses, wronglyServed, missedServed percent
	}{
		{layout: layout{binsToCorner: 8}, wrongPasses: 0.3, wronglyServed: 4.5, missedServed: 0.2},
		{layout: layout{binsToCorner: 3}, wrongPasses: 0.5, wronglyServed: 8.5, missedServed: 0.2},
		{layout: layout{curves: true, binsToCorner: 15}, wrongPasses: 0.4, wronglyServed: 0.6, missedServed: 0.2},
		{layout: layout{curves: true, parallel: 30, binsToCorner: 15}, wrongPasses: 0.7, wronglyServed: 0.8, missedServed: 0.2},
		{layout: layout{curves: true, parallel: 15, binsToCorner: 15}, wrongPasses: 4.5, wronglyServed: 1.8, missedServed: 0.9},
		{layout: layout{curves: true, parallel: 15, binsToCorner: 3}, wrongPasses: 4, wronglyServed: 13, missedServed: 4},
	} {
		t.Run(fmt.Sprintf("%+v", row.layout), func(t *testing.T) {
			t.Parallel()
			rng := rand.New(rand.NewPCG(1, 1))
			var s, strict score
			for range 8 {
				c := newCity(30, row.layout, rng)
				trip := c.wander(shiftSeconds, rng)
				all, _ := radio{5, neverSilent}.play(c, trip, rng)
				s.add(trip, all)
				strict.add(trip, askingForTwoLifts(all))
			}

			t.Logf("%v; asking for two lifts, %v", s, strict)
			expectAtMost(t, "passes missed or invented", s.wrongPasses(), row.wrongPasses)
			expectAtMost(t, "breaks", share(s.breaks, s.drives), 0.2)
			expectAtMost(t, "blocks wrongly served", s.wronglyServed(), row.wronglyServed)
			expectAtMost(t, "served blocks missed", s.missedServed(), row.missedServed)
			expectAtMost(t, "blocks wrongly served with two lifts", strict.wronglyServed(), 1)
		})
	}
}

// These radios go wrong without ever falling silent for long enough to make a signal gap.
// README.md gives these figures. The limits are a little above them.
func TestRadiosThatFailWithoutAGap(t *testing.T) {
	t.Parallel()
	for _, row := range []struct {
		name                        string
		isSilent                    func(second int) bool
		scatter                     float64 // The added error for 2 minutes in every 10, in meters.
		wronglyServed, missedServed percent
	}{
		{name: "30 s between two reports, every 2 minutes", isSilent: func(now int) bool { return now%120 >= 95 }, wronglyServed: 2, missedServed: 2},
		{name: "guessing its place", isSilent: neverSilent, scatter: 100, wronglyServed: 4, missedServed: 13},
	} {
		t.Run(row.name, func(t *testing.T) {
			t.Parallel()
			rng := rand.New(rand.NewPCG(1, 1))
			var s, strict score
			for range 8 {
				c := newCity(30, plainGrid, rng)
				trip := c.wander(shiftSeconds, rng)
				for now := range trip.places {
					if now%600 >= 480 {
						trip.places[now].east += row.scatter * rng.NormFloat64()
						trip.places[now].north += row.scatter * rng.NormFloat64()
					}
				}
				all, _ := radio{5, row.isSilent}.play(c, trip, rng)
				s.add(trip, all)
				strict.add(trip, askingForTwoLifts(all))
			}

			t.Logf("%v; asking for two lifts, %v", s, strict)
			expectAtMost(t, "blocks wrongly served", s.wronglyServed(), row.wronglyServed)
			expectAtMost(t, "served blocks missed", s.missedServed(), row.missedServed)
			expectAtMost(t, "blocks wrongly served with two lifts", strict.wronglyServed(), 0.2)
		})
	}
}

// askingForTwoLifts is what an office would see if it didn't believe a single lift.
func askingForTwoLifts(all Settled) (strict Settled) {
	for _, step := range all.Steps {
		if pass, ok := step.(Pass); ok && pass.Coverage == Served && pass.Lifts < 2 {
			pass.Coverage = Driven
			step = pass
		}
		strict.Steps = append(strict.Steps, step)
	}
	return strict
}

// This goes by where the truck really was, and not by the times that the library gives.
func TestBlocksReallyCrossedInAGapAreNotServed(t *testing.T) {
	t.Parallel()
	rng := rand.New(rand.NewPCG(2, 2))
	c := newCity(30, plainGrid, rng)
	for _, length := range []int{40, 100, 300} {
		isSilent := func(now int) bool { return now%600 >= 600-length }
		trip := c.wander(shiftSeconds, rng)
		all, _ := radio{5, isSilent}.play(c, trip, rng)

		served, lifts := 0, len(all.Unplaced)
		for _, pass := range passes(all) {
			lifts += pass.Lifts
			if pass.Coverage != Served {
				continue
			}
			served++
			for _, d := range trip.drives {
				if d.matches(pass) && isSilent(d.entered) && isSilent(d.left-1) && d.left-d.entered <= length {
					t.Errorf("%+v was crossed in a gap of %d s, but is served: %+v", d, length, pass)
				}
			}
		}
		if served < 40 || lifts != len(trip.lifts) {
			t.Errorf("with gaps of %d s, %d passes were served, and %d of %d lifts came out", length, served, lifts, len(trip.lifts))
		}
	}
}

// A truck that's near a corner as a gap begins or ends can be placed on the wrong side of it. Then
// a pass is served although its true times reach into the gap. README.md gives these figures.
func TestFewServedPassesReallyReachIntoAGap(t *testing.T) {
	skipIfShort(t)
	t.Parallel()
	for _, row := range []struct {
		layout
		reaching   percent
		mostInside int // This is a count of passes.
	}{
		{layout: plainGrid, reaching: 2, mostInside: 0},
		{layout: layout{curves: true, parallel: 15, binsToCorner: 3}, reaching: 4, mostInside: 2},
	} {
		t.Run(fmt.Sprintf("%+v", row.layout), func(t *testing.T) {
			t.Parallel()
			served, reaching, inside := 0, 0, 0
			for _, length := range []int{40, 300} {
				isSilent := func(now int) bool { return now%600 >= 600-length }
				for seed := range uint64(8) {
					rng := rand.New(rand.NewPCG(2, seed))
					c := newCity(30, row.layout, rng)
					trip := c.wander(shiftSeconds, rng)
					all, _ := radio{5, isSilent}.play(c, trip, rng)
					for _, pass := range passes(all) {
						if pass.Coverage != Served {
							continue
						}
						served++
						if i := slices.IndexFunc(trip.drives, func(d drive) bool { return d.matches(pass) }); i >= 0 {
							silent := trip.drives[i].silentSeconds(isSilent)
							reaching += min(silent, 1)
							if silent == trip.drives[i].left-trip.drives[i].entered {
								inside++
							}
						}
					}
				}
			}

			t.Logf("of %d served passes, %d reach into a gap, and %d lie wholly in one", served, reaching, inside)
			expectAtMost(t, "served passes that reach into a gap", share(reaching, served), row.reaching)
			if served < 1500 || inside > row.mostInside {
				t.Error("too few passes are served, or too many that lie wholly in a gap")
			}
		})
	}
}

func (d drive) silentSeconds(isSilent func(second int) bool) (count int) {
	for now := d.entered; now < d.left; now++ {
		if isSilent(now) {
			count++
		}
	}
	return count
}
