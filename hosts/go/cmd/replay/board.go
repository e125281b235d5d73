package main

import (
	"bufio"
	"fmt"
	"io"
	"time"

	"streetmatch"
)

// Each ID is a pointer, so that a missing one isn't read as 0. The board refuses a missing side or need.
type planFile struct {
	Routes []struct {
		ID      *int64
		Entries []struct {
			Block *int64
			Side  streetmatch.Side
			Need  int
		}
	}
}

func loadBoard(network *streetmatch.Network, path string) (*streetmatch.Board, error) {
	var plan planFile
	if err := readJSON(path, &plan); err != nil {
		return nil, err
	}

	var routes []streetmatch.Route
	for i, listed := range plan.Routes {
		if listed.ID == nil {
			return nil, fmt.Errorf("%s: routes[%d] needs an id", path, i)
		}
		route := streetmatch.Route{ID: *listed.ID}
		for _, entry := range listed.Entries {
			if entry.Block == nil {
				return nil, fmt.Errorf("%s: each entry of route %d needs a block", path, route.ID)
			}
			route.Entries = append(route.Entries, streetmatch.Entry{Block: *entry.Block, Side: entry.Side, Need: entry.Need})
		}
		routes = append(routes, route)
	}
	return network.NewBoard(routes)
}

// recordOn hands each pass to the board.
func recordOn(board *streetmatch.Board) listener {
	return func(truck *truck, settled streetmatch.Settled) error {
		for _, step := range settled.Steps {
			if pass, ok := step.(streetmatch.Pass); ok {
				if _, err := board.Record(truck.shift, pass); err != nil {
					return err
				}
			}
		}
		return nil
	}
}

// showBoard prints each route, the summary and the extras. The trucks' names are by shift ID.
func showBoard(out io.Writer, board *streetmatch.Board, names []string) error {
	summary, err := board.Summary()
	if err != nil {
		return err
	}
	extras, err := board.Extras()
	if err != nil {
		return err
	}

	buffer := bufio.NewWriter(out) // It keeps the first error for Flush.
	for _, progress := range summary {
		lines, err := board.Route(progress.Route)
		if err != nil {
			return err
		}
		for _, line := range lines {
			fmt.Fprintf(buffer, "route %d, %s\n", progress.Route, describeLine(line, names))
		}
	}
	for _, p := range summary {
		fmt.Fprintf(buffer, "route %d: %d collected, %d unsure, %d begun, %d passed, %d waiting, %d skipped\n",
			p.Route, p.Collected, p.Unsure, p.Begun, p.Passed, p.Waiting, p.Skipped)
	}
	for _, extra := range extras {
		fmt.Fprintf(buffer, "extra, block %d %s: lifts %d\n", extra.Block, extra.Direction, extra.Lifts)
	}
	if len(extras) == 0 {
		fmt.Fprintln(buffer, "no extras")
	}
	return buffer.Flush()
}

func describeLine(line streetmatch.Line, names []string) string {
	text := fmt.Sprintf("block %d %s: %s, lifts %d of %d", line.Block, line.Side, line.State, line.Lifts, line.Need)
	if visit := line.LastVisit; visit != nil {
		text += fmt.Sprintf(", last visit by %s at %s", names[visit.Shift], visit.Left.Format(time.TimeOnly))
	}
	if line.Skipped {
		text += " (skipped)"
	}
	return text
}
