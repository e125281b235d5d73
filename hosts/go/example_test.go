package streetmatch_test

import (
	"fmt"
	"log"
	"time"

	"streetmatch"
)

func Example() {
	avenue := func(latitude float64) streetmatch.Position {
		return streetmatch.Position{Latitude: latitude, Longitude: -93.25}
	}
	network, err := streetmatch.NewNetwork(
		[]streetmatch.Intersection{
			{ID: 1, Position: avenue(44.950)},
			{ID: 2, Position: avenue(44.951)},
			{ID: 3, Position: avenue(44.952)},
		},
		[]streetmatch.Block{{ID: 12, From: 1, To: 2}, {ID: 23, From: 2, To: 3, OneWay: true}},
	)
	if err != nil {
		log.Fatal(err)
	}

	tracker, err := network.NewTracker(streetmatch.StandardSettings())
	if err != nil {
		log.Fatal(err)
	}

	show := func(settled streetmatch.Settled, err error) {
		if err != nil {
			log.Print(err) // A tracker carries on after a report that it refuses.
		}
		for _, step := range settled.Steps {
			if pass, ok := step.(streetmatch.Pass); ok {
				fmt.Println(pass.Block, pass.Direction, pass.Coverage, pass.Lifts)
			}
		}
	}

	now := time.Date(2027, 1, 8, 7, 0, 0, 0, time.UTC)
	if _, err := tracker.Lift(streetmatch.Lift{ID: 1, At: now.Add(15 * time.Second)}); err != nil {
		log.Fatal(err)
	}
	for _, latitude := range []float64{44.9500, 44.9504, 44.9504, 44.9508, 44.9514, 44.9520} {
		show(tracker.Report(now, avenue(latitude)))
		now = now.Add(10 * time.Second)
	}
	show(tracker.Finish(now))

	// Output:
	// 12 forward served 1
	// 23 forward driven 0
}

func ExampleBoard() {
	corner := func(id int64) streetmatch.Intersection {
		return streetmatch.Intersection{ID: id, Position: streetmatch.Position{Latitude: 44.95 + float64(id)/1000, Longitude: -93.25}}
	}
	network, err := streetmatch.NewNetwork(
		[]streetmatch.Intersection{corner(1), corner(2), corner(3)},
		[]streetmatch.Block{{ID: 12, From: 1, To: 2}, {ID: 23, From: 2, To: 3}},
	)
	if err != nil {
		log.Fatal(err)
	}

	board, err := network.NewBoard([]streetmatch.Route{{ID: 7, Entries: []streetmatch.Entry{
		{Block: 12, Side: streetmatch.ForwardSide, Need: 2},
		{Block: 23, Side: streetmatch.EitherSide, Need: 2},
	}}})
	if err != nil {
		log.Fatal(err)
	}

	// These come from a tracker, or from the service's store after a restart.
	const shift = 1
	now := time.Date(2027, 1, 8, 7, 0, 0, 0, time.UTC)
	for _, pass := range []streetmatch.Pass{
		{Number: 1, Block: 12, Direction: streetmatch.Forward, Coverage: streetmatch.Served, Lifts: 1, Left: now},
		{Number: 2, Block: 23, Direction: streetmatch.Forward, Coverage: streetmatch.Served, Lifts: 6, Left: now.Add(time.Minute)},
	} {
		if _, err := board.Record(shift, pass); err != nil {
			log.Print(err) // A board carries on after a pass that it refuses.
		}
	}

	lines, err := board.Route(7)
	if err != nil {
		log.Fatal(err)
	}
	for _, line := range lines {
		if line.Skipped {
			fmt.Println("send a crew back to block", line.Block, "which is", line.State)
		}
	}

	// The office learns that block 12 has just one bin.
	if err := board.ChangeNeed(7, 12, streetmatch.ForwardSide, 1); err != nil {
		log.Fatal(err)
	}
	if lines, err = board.Route(7); err != nil {
		log.Fatal(err)
	}
	fmt.Println("with a need of", lines[0].Need, "it's", lines[0].State)

	// Output:
	// send a crew back to block 12 which is begun
	// with a need of 1 it's collected
}
