package streetmatch

import (
	"testing"
	"time"
)

// driveEast reports exactly, for 2 km along a road of 100 m blocks. It starts 50 m along block 0.
func driveEast(noise float64, interval time.Duration, metersPerSecond float64) (all Settled) {
	intersections, blocks := []Intersection{{0, place(0, 0)}}, []Block{}
	for id := range int64(21) {
		intersections = append(intersections, Intersection{id + 1, place(100*float64(id+1), 0)})
		blocks = append(blocks, Block{ID: id, From: id, To: id + 1})
	}

	settings := StandardSettings()
	settings.Noise = noise
	tracker := must(must(NewNetwork(intersections, blocks)).NewTracker(settings))
	var now time.Duration
	for ; metersPerSecond*now.Seconds() <= 2030; now += interval {
		all.add(must(tracker.Report(second(0).Add(now), place(50+metersPerSecond*now.Seconds(), 0))))
	}
	all.add(must(tracker.Finish(second(0).Add(now))))
	return all
}

func TestAGoodReceiverIsFollowedOnTheHighway(t *testing.T) {
	if found := passes(driveEast(1, time.Second, 28)); len(found) != 21 {
		t.Errorf("21 blocks came out as %d passes", len(found))
	}
}
