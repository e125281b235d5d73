package streetmatch

import (
	"math/rand/v2"
	"testing"
	"time"
)

// The city is 50 km across, and has about 475,000 blocks.
func TestAFleetInALargeCity(t *testing.T) {
	start := time.Now()
	c := newCity(500, plainGrid, rand.New(rand.NewPCG(3, 3)))
	t.Logf("the city was made in %v", time.Since(start))

	for truck := range uint64(8) {
		t.Run("a shift", func(t *testing.T) {
			t.Parallel()
			rng := rand.New(rand.NewPCG(3, truck))
			trip := c.wander(shiftSeconds, rng)
			start := time.Now()
			all, _ := radio{5, neverSilent}.play(c, trip, rng)
			t.Logf("a report took %v", time.Since(start)/(shiftSeconds/5))

			var s score
			s.add(trip, all)
			if s.missed > s.drives/100 || s.servedMissed > s.served/100 {
				t.Errorf("%+v", s)
			}
		})
	}
}
