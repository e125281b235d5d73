package streetmatch_test

import (
	"fmt"
	"log"
	"time"

	"streetmatch"
)

func Example() {
	avenue := func(latitude float64) streetmatch.Position {
		return streetmatch.Position{Latitude: latitude, Longitude: -93.25}
	}
	network, err := streetmatch.NewNetwork(
		[]streetmatch.Intersection{
			{ID: 1, Position: avenue(44.950)},
			{ID: 2, Position: avenue(44.951)},
			{ID: 3, Position: avenue(44.952)},
		},
		[]streetmatch.Block{{ID: 12, From: 1, To: 2}, {ID: 23, From: 2, To: 3, OneWay: true}},
	)
	if err != nil {
		log.Fatal(err)
	}

	tracker, err := network.NewTracker(streetmatch.StandardSettings())
	if err != nil {
		log.Fatal(err)
	}

	show := func(settled streetmatch.Settled, err error) {
		if err != nil {
			log.Print(err) // A tracker carries on after a report that it refuses.
		}
		for _, step := range settled.Steps {
			if pass, ok := step.(streetmatch.Pass); ok {
				fmt.Println(pass.Block, pass.Direction, pass.Coverage, pass.Lifts)
			}
		}
	}

	now := time.Date(2027, 1, 8, 7, 0, 0, 0, time.UTC)
	if _, err := tracker.Lift(streetmatch.Lift{ID: 1, At: now.Add(15 * time.Second)}); err != nil {
		log.Fatal(err)
	}
	for _, latitude := range []float64{44.9500, 44.9504, 44.9504, 44.9508, 44.9514, 44.9520} {
		show(tracker.Report(now, avenue(latitude)))
		now = now.Add(10 * time.Second)
	}
	show(tracker.Finish(now))

	// Output:
	// 12 forward served 1
	// 23 forward driven 0
}
