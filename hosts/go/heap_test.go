package streetmatch

import (
	"errors"
	"math/rand/v2"
	"reflect"
	"runtime"
	"testing"
	"time"
)

// collect lets Go free all that it can, and then fills the freed memory with another city.
func collect() {
	for range 3 {
		runtime.GC()
		time.Sleep(10 * time.Millisecond) // Cleanups run on another goroutine.
	}
	newCity(100, plainGrid, rand.New(rand.NewPCG(7, 7)))
}

func TestANetworkCanBeKeptByValue(t *testing.T) {
	c := newCity(100, plainGrid, rand.New(rand.NewPCG(8, 8)))
	network, corner := *c.network, c.corners[0]
	collect()

	tracker := must(network.NewTracker(StandardSettings()))
	if _, err := tracker.Report(second(0), place(corner.east, corner.north)); err != nil {
		t.Error(err)
	}
}

// Each bit of `copies` makes the caller keep one thing in another way that Go allows.
func TestAShiftIsTheSameHoweverTheCallerKeepsThings(t *testing.T) {
	const networkByValue, networkReplaced, trackerByValue = 1, 2, 4
	play := func(copies int) (all Settled) {
		rng := rand.New(rand.NewPCG(9, 9))
		c := newCity(30, plainGrid, rng)
		trip, network := c.wander(600, rng), c.network
		if copies&networkByValue != 0 {
			network = copyOf(network)
		}
		collect()

		tracker := must(network.NewTracker(StandardSettings()))
		if copies&networkReplaced != 0 {
			*network = *mainStreet()
		}
		if copies&trackerByValue != 0 {
			tracker = copyOf(tracker)
		}
		collect()

		for now := 0; now < len(trip.places); now += 5 {
			all.add(must(tracker.Report(second(now), place(trip.places[now].east, trip.places[now].north))))
		}
		all.add(must(tracker.Finish(second(len(trip.places)))))
		return all
	}

	want := play(0)
	for copies := 1; copies < 8; copies++ {
		if got := play(copies); len(got.Steps) == 0 || !reflect.DeepEqual(got, want) {
			t.Errorf("with copies %03b, got %+v\nwant %+v", copies, got, want)
		}
	}
}

func TestCopiesOfATrackerShareOneShift(t *testing.T) {
	tracker := must(mainStreet().NewTracker(StandardSettings()))
	other := copyOf(tracker)
	must(tracker.Finish(second(0)))
	if _, err := other.Lift(Lift{1, second(0)}); !errors.Is(err, ErrFinished) {
		t.Errorf("a lift after the end of the shift gave %v", err)
	}
}

func copyOf[T any](original *T) *T {
	copied := *original
	return &copied
}
