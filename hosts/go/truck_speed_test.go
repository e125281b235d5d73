package streetmatch

import (
	"math"
	"testing"
	"time"
)

// driveEast reports exactly, for 2 km along a road of 100 m blocks. It starts 50 m along block 1.
func driveEast(noise float64, interval time.Duration, metersPerSecond float64) (all Settled) {
	settings := StandardSettings()
	settings.Noise = noise
	tracker := must(must(NewNetwork(straightRoad(21, 100))).NewTracker(settings))
	var now time.Duration
	for ; metersPerSecond*now.Seconds() <= 2030; now += interval {
		all.add(must(tracker.Report(second(0).Add(now), place(50+metersPerSecond*now.Seconds(), 0))))
	}
	all.add(must(tracker.Finish(second(0).Add(now))))
	return all
}

func TestAGoodReceiverIsFollowedOnTheHighway(t *testing.T) {
	if found := passes(driveEast(1, time.Second, 28)); len(found) != 21 {
		t.Errorf("21 blocks came out as %d passes", len(found))
	}
}

func TestExactReportsGiveTrueTimesAtAnySpeedRateAndNoise(t *testing.T) {
	t.Parallel()
	for _, noise := range []float64{1, 2, 4, 10} {
		for _, interval := range []time.Duration{time.Second / 10, time.Second / 2, time.Second, 2 * time.Second} {
			for _, speed := range []float64{5, 15, 25, 33} {
				found := passes(driveEast(noise, interval, speed))
				isRight := len(found) == 21
				for i := 1; isRight && i < len(found); i++ {
					// A corner is known to within one interval, and the distance that the noise hides.
					entered := found[i].Entered.Sub(second(0)).Seconds()
					mistake := math.Abs(entered - (100*float64(i)-50)/speed)
					isRight = found[i].Block == int64(i+1) && mistake <= interval.Seconds()+noise/speed
				}
				if !isRight {
					t.Errorf("at %v m/s, with a noise of %v m and a report every %v, got %+v", speed, noise, interval, found)
				}
			}
		}
	}
}
