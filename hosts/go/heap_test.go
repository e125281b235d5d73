package streetmatch

import (
	"math/rand/v2"
	"runtime"
	"testing"
	"time"
)

// collect lets Go free all that it can, and then fills the freed memory with another city.
func collect() {
	for range 3 {
		runtime.GC()
		time.Sleep(10 * time.Millisecond) // Cleanups run on another goroutine.
	}
	newCity(100, plainGrid, rand.New(rand.NewPCG(7, 7)))
}

func TestANetworkCanBeKeptByValue(t *testing.T) {
	c := newCity(100, plainGrid, rand.New(rand.NewPCG(8, 8)))
	network, corner := *c.network, c.corners[0]
	collect()

	tracker := must(network.NewTracker(StandardSettings()))
	if _, err := tracker.Report(second(0), place(corner.east, corner.north)); err != nil {
		t.Error(err)
	}
}
