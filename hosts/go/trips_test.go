package streetmatch

import (
	"fmt"
	"math/rand/v2"
	"slices"
	"testing"
	"time"
)

// Short trips that the simulated rounds don't make, each played many times through a noisy radio.
// README.md gives the figures.

const plays = 200

// A street is a straight block.
type street struct {
	from, to point
	oneWay   bool
}

// town numbers its blocks from 1, and joins them where their ends are in the same place.
func town(streets ...street) *city {
	c := &city{}
	var intersections []Intersection
	corner := func(at point) int64 {
		if !slices.Contains(c.corners, at) {
			intersections = append(intersections, Intersection{int64(len(c.corners)), place(at.east, at.north)})
			c.corners = append(c.corners, at)
		}
		return int64(slices.Index(c.corners, at))
	}
	for i, s := range streets {
		c.blocks = append(c.blocks, Block{ID: int64(i + 1), From: corner(s.from), To: corner(s.to), OneWay: s.oneWay})
	}
	c.network = must(NewNetwork(intersections, c.blocks))
	return c
}

// Blocks 1 to 3 go east, and block 4 is a dead end to the north. Each is 200 m long.
func avenue() *city {
	return town(
		street{from: point{0, 0}, to: point{200, 0}},
		street{from: point{200, 0}, to: point{400, 0}},
		street{from: point{400, 0}, to: point{600, 0}},
		street{from: point{200, 0}, to: point{200, 200}},
	)
}

func startAt(east, north float64) *trip { return &trip{places: []point{{east, north}}} }

// driveTo goes in a straight line, at 8 m/s.
func (t *trip) driveTo(east, north float64) *trip {
	from, to := t.places[len(t.places)-1], point{east, north}
	for gone := 8.0; gone < from.distance(to); gone += 8 {
		t.places = append(t.places, from.toward(to, gone/from.distance(to)))
	}
	t.places = append(t.places, to)
	return t
}

// empty stands for 15 s for each bin.
func (t *trip) empty(bins int) *trip {
	for range bins {
		t.lifts = append(t.lifts, len(t.places)+7)
		t.places = append(t.places, slices.Repeat(t.places[len(t.places)-1:], 15)...)
	}
	return t
}

// timesCollected counts the plays that would collect this side of a block, with a need of 2.
func (r radio) timesCollected(c *city, t *trip, block int64, side Direction) (count int) {
	rng := rand.New(rand.NewPCG(7, 7))
	for range plays {
		all, _ := r.play(c, *t, rng)
		lifts := 0
		for _, pass := range passes(all) {
			if pass.Block == block && pass.Direction == side && pass.Coverage == Served {
				lifts += pass.Lifts
			}
		}
		if lifts >= 2 {
			count++
		}
	}
	return count
}

func TestALongStopSeldomCollectsTheOtherSide(t *testing.T) {
	skipIfShort(t)
	t.Parallel()
	for _, row := range []struct {
		interval int
		stop     time.Duration
		most     int
	}{
		{5, 10 * time.Minute, 2},
		{5, 30 * time.Minute, 4},
		{1, 10 * time.Minute, 2},
		{10, 30 * time.Minute, 2},
	} {
		t.Run(fmt.Sprintf("%v with a report every %d s", row.stop, row.interval), func(t *testing.T) {
			t.Parallel()
			trip := startAt(100, 0).driveTo(300, 0).empty(int(row.stop/(15*time.Second))).driveTo(500, 0)
			r := radio{row.interval, neverSilent}
			own, other := r.timesCollected(avenue(), trip, 2, Forward), r.timesCollected(avenue(), trip, 2, Backward)
			t.Logf("%d of %d collected the truck's side, and %d the other", own, plays, other)
			if own < plays || other > row.most {
				t.Fail()
			}
		})
	}
}

func TestRealTurnsAreFollowed(t *testing.T) {
	t.Parallel()
	for _, row := range []struct {
		name  string
		trip  *trip
		block int64
		least int
	}{
		{"at a dead end", startAt(100, 0).driveTo(200, 0).driveTo(200, 200).
			driveTo(200, 180).empty(1).driveTo(200, 150).empty(1).driveTo(200, 0).driveTo(300, 0), 4, 120},
		{"in the middle of a block", startAt(100, 0).driveTo(320, 0).
			driveTo(290, 0).empty(1).driveTo(260, 0).empty(1).driveTo(100, 0), 2, 185},
		{"twice, 100 m apart", startAt(100, 0).driveTo(350, 0).
			driveTo(320, 0).empty(1).driveTo(280, 0).empty(1).driveTo(250, 0).driveTo(500, 0), 2, 185},
		{"twice, 45 m apart", startAt(100, 0).driveTo(330, 0).empty(2).
			driveTo(305, 0).empty(2).driveTo(285, 0).empty(2).driveTo(500, 0), 2, 190},
	} {
		count := radio{5, neverSilent}.timesCollected(avenue(), row.trip, row.block, Backward)
		t.Logf("with a turn %s, %d of %d collected the way back", row.name, count, plays)
		if count < row.least {
			t.Fail()
		}
	}
}

// The truck drives the whole dead end, and empties two bins on one side. The signal is lost for the
// far half, or for some of the way in or out.
func TestATurnBesideAGapIsInItUnlessTheReportsShowIt(t *testing.T) {
	t.Parallel()
	goingIn := startAt(100, 0).driveTo(200, 0).driveTo(200, 40).empty(1).driveTo(200, 60).empty(1).
		driveTo(200, 200).driveTo(200, 0).driveTo(580, 0)
	comingOut := startAt(0, 0).driveTo(200, 0).driveTo(200, 200).
		driveTo(200, 60).empty(1).driveTo(200, 40).empty(1).driveTo(200, 0).driveTo(580, 0)
	for _, row := range []struct {
		name        string
		trip        *trip
		side        Direction
		lost, found int
		least, most int
	}{
		{"lost on the way in", goingIn, Forward, 55, 105, 0, 1},
		{"lost 100 m after the turn", goingIn, Forward, 80, 115, 190, plays},
		{"found on the way out", comingOut, Backward, 15, 65, 0, 1},
		{"found 100 m before the turn", comingOut, Backward, 0, 35, 190, plays},
	} {
		r := radio{5, func(now int) bool { return row.lost < now && now < row.found }}
		count := r.timesCollected(avenue(), row.trip, 4, row.side)
		t.Logf("with the signal %s, %d of %d were collected", row.name, count, plays)
		if count < row.least || count > row.most {
			t.Fail()
		}
	}
}

// Block 2 is one-way to the west, and blocks 4, 5 and 6 go around it.
func TestTheWrongWaySeldomCollectsASideStreet(t *testing.T) {
	t.Parallel()
	c := town(
		street{from: point{0, 0}, to: point{200, 0}},
		street{from: point{250, 0}, to: point{200, 0}, oneWay: true},
		street{from: point{250, 0}, to: point{900, 0}},
		street{from: point{200, 0}, to: point{200, 50}},
		street{from: point{200, 50}, to: point{250, 50}},
		street{from: point{250, 50}, to: point{250, 0}},
	)
	wrongWay := startAt(100, 0).driveTo(217, 0).empty(2).driveTo(233, 0).empty(2).driveTo(600, 0)
	around := startAt(100, 0).driveTo(200, 0).driveTo(200, 17).empty(1).driveTo(200, 33).empty(1).driveTo(200, 50).
		driveTo(250, 50).driveTo(250, 33).empty(1).driveTo(250, 17).empty(1).driveTo(250, 0).driveTo(600, 0)

	r := radio{5, neverSilent}
	for _, block := range []int64{4, 6} {
		wrongly, rightly := r.timesCollected(c, wrongWay, block, Forward), r.timesCollected(c, around, block, Forward)
		t.Logf("block %d was collected in %d of %d the wrong way, and %d going around", block, wrongly, plays, rightly)
		if wrongly > 30 || rightly < 190 {
			t.Fail()
		}
	}
}
