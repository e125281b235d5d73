package streetmatch

import (
	"fmt"
	"math/rand/v2"
	"slices"
	"testing"
	"time"
)

const shiftSeconds = 8 * 60 * 60

func skipIfShort(t *testing.T) {
	if testing.Short() {
		t.Skip("slow/accuracy.sh runs this")
	}
}

// matches says whether a pass is of this drive, give or take half a minute.
func (d drive) matches(pass Pass) bool {
	return d.way == way{pass.Block, pass.From, pass.To} &&
		pass.Entered.Before(second(d.left+30)) && pass.Left.After(second(d.entered-30))
}

type score struct {
	drives, missed, invented, breaks     int
	served, servedMissed, servedInvented int
}

func (s score) String() string {
	percent := func(part, whole int) float64 { return 100 * float64(part) / float64(whole) }
	return fmt.Sprintf("%.1f%% of %d passes wrong, %d breaks, and for %d served blocks %.1f%% wrongly served and %.1f%% missed",
		percent(s.missed+s.invented, s.drives), s.drives, s.breaks,
		s.served, percent(s.servedInvented, s.served), percent(s.servedMissed, s.served))
}

func (s *score) add(t trip, all Settled) {
	found := passes(all)
	s.breaks += len(all.Steps) - len(found)
	for _, d := range t.drives {
		s.drives++
		if !slices.ContainsFunc(found, d.matches) {
			s.missed++
		}
		if d.lifts > 0 {
			s.served++
			if !slices.ContainsFunc(found, func(p Pass) bool { return d.matches(p) && p.Coverage == Served }) {
				s.servedMissed++
			}
		}
	}

	for _, p := range found {
		if !slices.ContainsFunc(t.drives, func(d drive) bool { return d.matches(p) }) {
			s.invented++
		}
		if p.Coverage == Served && !slices.ContainsFunc(t.drives, func(d drive) bool { return d.matches(p) && d.lifts > 0 }) {
			s.servedInvented++
		}
	}
}

// README.md gives these figures. The limits are in tenths of a percent.
func TestSimulatedShiftsAreRecovered(t *testing.T) {
	t.Parallel()
	for _, row := range []struct {
		interval                                         int
		wrongPasses, breaks, wronglyServed, servedMissed int
		delay                                            time.Duration
	}{
		{1, 10, 2, 20, 10, time.Minute},
		{5, 10, 2, 20, 10, time.Minute},
		{10, 10, 2, 20, 10, time.Minute},
		{30, 130, 2, 25, 80, 90 * time.Second},
	} {
		t.Run(fmt.Sprintf("a report every %d s", row.interval), func(t *testing.T) {
			t.Parallel()
			rng := rand.New(rand.NewPCG(1, 1))
			var s score
			var delays []time.Duration
			for range 8 {
				c := newCity(30, plainGrid, rng)
				trip := c.wander(shiftSeconds, rng)
				all, more := radio{row.interval, neverSilent}.play(c, trip, rng)
				s.add(trip, all)
				delays = append(delays, more...)
			}

			slices.Sort(delays)
			usual := delays[len(delays)/2]
			t.Logf("%+v, settled after %v as a rule and %v at most", s, usual, slices.Max(delays))
			if 1000*max(s.missed, s.invented) > row.wrongPasses*s.drives || 1000*s.breaks > row.breaks*s.drives {
				t.Error("too much of the route is wrong")
			}
			if 1000*s.servedInvented > row.wronglyServed*s.served || 1000*s.servedMissed > row.servedMissed*s.served {
				t.Error("too many blocks are wrongly served, or wrongly not")
			}
			if usual > row.delay {
				t.Error("blocks are settled too late")
			}
		})
	}
}

// README.md gives these figures. The limits are in tenths of a percent, and a little above them.
func TestBinsNearCornersAndCloseStreets(t *testing.T) {
	skipIfShort(t)
	t.Parallel()
	for _, row := range []struct {
		layout
		wrongPasses, wronglyServed, servedMissed int
	}{
		{layout{binsToCorner: 8}, 3, 45, 2},
		{layout{binsToCorner: 3}, 5, 85, 2},
		{layout{curves: true, binsToCorner: 15}, 4, 6, 2},
		{layout{curves: true, parallel: 30, binsToCorner: 15}, 7, 8, 2},
		{layout{curves: true, parallel: 15, binsToCorner: 15}, 45, 18, 9},
		{layout{curves: true, parallel: 15, binsToCorner: 3}, 40, 130, 40},
	} {
		t.Run(fmt.Sprintf("%+v", row.layout), func(t *testing.T) {
			t.Parallel()
			rng := rand.New(rand.NewPCG(1, 1))
			var s, strict score
			for range 8 {
				c := newCity(30, row.layout, rng)
				trip := c.wander(shiftSeconds, rng)
				all, _ := radio{5, neverSilent}.play(c, trip, rng)
				s.add(trip, all)
				strict.add(trip, askingForTwoLifts(all))
			}

			t.Logf("%v; asking for two lifts, %v", s, strict)
			if 1000*(s.missed+s.invented) > row.wrongPasses*s.drives || s.breaks > s.drives/500 {
				t.Error("too much of the route is wrong")
			}
			if 1000*s.servedInvented > row.wronglyServed*s.served || 1000*s.servedMissed > row.servedMissed*s.served {
				t.Error("too many blocks are wrongly served, or wrongly not")
			}
			if strict.servedInvented > strict.served/100 {
				t.Error("too many blocks are wrongly served with two lifts")
			}
		})
	}
}

// These radios go wrong without ever falling silent for long enough to make a signal gap.
// README.md gives these figures. The limits are in percent, and a little above them.
func TestRadiosThatFailWithoutAGap(t *testing.T) {
	t.Parallel()
	for _, row := range []struct {
		name                        string
		isSilent                    func(second int) bool
		scatter                     float64 // The added error for 2 minutes in every 10, in meters.
		wronglyServed, servedMissed int
	}{
		{"30 s between two reports, every 2 minutes", func(now int) bool { return now%120 >= 95 }, 0, 2, 2},
		{"guessing its place", neverSilent, 100, 4, 13},
	} {
		t.Run(row.name, func(t *testing.T) {
			t.Parallel()
			rng := rand.New(rand.NewPCG(1, 1))
			var s, strict score
			for range 8 {
				c := newCity(30, plainGrid, rng)
				trip := c.wander(shiftSeconds, rng)
				for now := range trip.places {
					if now%600 >= 480 {
						trip.places[now].east += row.scatter * rng.NormFloat64()
						trip.places[now].north += row.scatter * rng.NormFloat64()
					}
				}
				all, _ := radio{5, row.isSilent}.play(c, trip, rng)
				s.add(trip, all)
				strict.add(trip, askingForTwoLifts(all))
			}

			t.Logf("%v; asking for two lifts, %v", s, strict)
			if 100*s.servedInvented > row.wronglyServed*s.served || strict.servedInvented > s.served/500 {
				t.Error("too many blocks are wrongly served")
			}
			if 100*s.servedMissed > row.servedMissed*s.served {
				t.Error("too many served blocks are missed")
			}
		})
	}
}

// askingForTwoLifts is what an office would see if it didn't believe a single lift.
func askingForTwoLifts(all Settled) (strict Settled) {
	for _, step := range all.Steps {
		if pass, ok := step.(Pass); ok && pass.Coverage == Served && pass.Lifts < 2 {
			pass.Coverage = Driven
			step = pass
		}
		strict.Steps = append(strict.Steps, step)
	}
	return strict
}

// This goes by where the truck really was, and not by the times that the library gives.
func TestBlocksReallyCrossedInAGapAreNotServed(t *testing.T) {
	t.Parallel()
	rng := rand.New(rand.NewPCG(2, 2))
	c := newCity(30, plainGrid, rng)
	for _, length := range []int{40, 100, 300} {
		isSilent := func(now int) bool { return now%600 >= 600-length }
		trip := c.wander(shiftSeconds, rng)
		all, _ := radio{5, isSilent}.play(c, trip, rng)

		served, lifts := 0, len(all.Unplaced)
		for _, pass := range passes(all) {
			lifts += pass.Lifts
			if pass.Coverage != Served {
				continue
			}
			served++
			for _, d := range trip.drives {
				if d.matches(pass) && isSilent(d.entered) && isSilent(d.left-1) && d.left-d.entered <= length {
					t.Errorf("%+v was crossed in a gap of %d s, but is served: %+v", d, length, pass)
				}
			}
		}
		if served < 40 || lifts != len(trip.lifts) {
			t.Errorf("with gaps of %d s, %d passes were served, and %d of %d lifts came out", length, served, lifts, len(trip.lifts))
		}
	}
}

// A truck that's near a corner as a gap begins or ends can be placed on the wrong side of it. Then
// a pass is served although its true times reach into the gap. README.md gives these figures.
func TestFewServedPassesReallyReachIntoAGap(t *testing.T) {
	skipIfShort(t)
	t.Parallel()
	for _, row := range []struct {
		layout
		mostPercent, mostInside int
	}{
		{plainGrid, 2, 0},
		{layout{curves: true, parallel: 15, binsToCorner: 3}, 4, 2},
	} {
		t.Run(fmt.Sprintf("%+v", row.layout), func(t *testing.T) {
			t.Parallel()
			served, reaching, inside := 0, 0, 0
			for _, length := range []int{40, 300} {
				isSilent := func(now int) bool { return now%600 >= 600-length }
				for seed := range uint64(8) {
					rng := rand.New(rand.NewPCG(2, seed))
					c := newCity(30, row.layout, rng)
					trip := c.wander(shiftSeconds, rng)
					all, _ := radio{5, isSilent}.play(c, trip, rng)
					for _, pass := range passes(all) {
						if pass.Coverage != Served {
							continue
						}
						served++
						if i := slices.IndexFunc(trip.drives, func(d drive) bool { return d.matches(pass) }); i >= 0 {
							silent := trip.drives[i].silentSeconds(isSilent)
							reaching += min(silent, 1)
							if silent == trip.drives[i].left-trip.drives[i].entered {
								inside++
							}
						}
					}
				}
			}

			t.Logf("of %d served passes, %d reach into a gap, and %d lie wholly in one", served, reaching, inside)
			if served < 1500 || 100*reaching > row.mostPercent*served || inside > row.mostInside {
				t.Error("too few passes are served, or too many that a gap touches")
			}
		})
	}
}

func (d drive) silentSeconds(isSilent func(second int) bool) (count int) {
	for now := d.entered; now < d.left; now++ {
		if isSilent(now) {
			count++
		}
	}
	return count
}
