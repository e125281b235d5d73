package main

import (
	"fmt"
	"io"
	"time"

	"streetmatch"
)

// printTo prints a line for each step and unplaced lift, after the truck's name.
func printTo(out io.Writer) listener {
	return func(truck *truck, settled streetmatch.Settled) error {
		for _, line := range describeSettled(settled) {
			if _, err := fmt.Fprintln(out, truck.name, line); err != nil {
				return err
			}
		}
		return nil
	}
}

func describeSettled(settled streetmatch.Settled) []string {
	var lines []string
	for _, step := range settled.Steps {
		switch step := step.(type) {
		case streetmatch.Pass:
			extent := ""
			if step.Partial {
				extent = " (partial)"
			}
			lines = append(lines, fmt.Sprintf("%s block %d %s: %s, lifts %d%s",
				step.Left.Format(time.TimeOnly), step.Block, step.Direction, step.Coverage, step.Lifts, extent))
		case streetmatch.Break:
			lines = append(lines, fmt.Sprintf("%s break: %s", step.LastSeen.Format(time.TimeOnly), step.Cause))
		}
	}
	for _, lift := range settled.Unplaced {
		lines = append(lines, fmt.Sprintf("%s lift %d is unplaced", lift.At.Format(time.TimeOnly), lift.ID))
	}
	return lines
}
