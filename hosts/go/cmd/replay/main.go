// Replay stands in for the sanitation office's service. It reads a fleet's radio feed from standard
// input, and prints each truck's blocks as they're settled. Given a plan, it prints the day's board
// once every shift has ended.
//
//	replay NETWORK.json [PLAN.json] < FEED.jsonl
package main

import (
	"encoding/json"
	"errors"
	"fmt"
	"io"
	"maps"
	"os"
	"slices"
	"time"

	"streetmatch"
)

// A message has either a position or the ID of a lift.
type message struct {
	Truck    string
	At       time.Time
	Position *streetmatch.Position
	Lift     *int64
}

func (m message) check() error {
	if m.Truck == "" {
		return errors.New("it needs a truck")
	}
	if (m.Position == nil) == (m.Lift == nil) {
		return errors.New("it needs either a position or a lift")
	}
	return nil
}

type truck struct {
	tracker *streetmatch.Tracker
	shift   int64
}

func main() {
	if len(os.Args) != 2 && len(os.Args) != 3 {
		fmt.Fprintln(os.Stderr, "usage: replay NETWORK.json [PLAN.json] < FEED.jsonl")
		os.Exit(2)
	}

	network, err := loadNetwork(os.Args[1])
	var board *streetmatch.Board
	if err == nil && len(os.Args) == 3 {
		board, err = loadBoard(network, os.Args[2])
	}
	if err == nil {
		err = replay(network, board, os.Stdin, os.Stdout, os.Stderr)
	}
	if err != nil {
		fmt.Fprintln(os.Stderr, err)
		os.Exit(1)
	}
}

// replay logs the messages that are malformed or that the library refuses, and carries on without
// them. One that the library refuses is silence from its truck, so its time still counts. The board
// may be nil.
func replay(network *streetmatch.Network, board *streetmatch.Board, feed io.Reader, out, log io.Writer) error {
	trucks := map[string]*truck{}
	var names []string // By shift ID.
	deliver := func(name string, settled streetmatch.Settled) error {
		if err := show(out, name, settled); err != nil {
			return err
		}
		return record(board, trucks[name].shift, settled)
	}

	var end time.Time
	decoder := json.NewDecoder(feed)
	for number := 1; ; number++ {
		var m message
		if err := decoder.Decode(&m); err == io.EOF {
			break
		} else if err != nil {
			return fmt.Errorf("message %d: %w", number, err)
		}
		if err := m.check(); err != nil {
			fmt.Fprintf(log, "message %d: %v\n", number, err)
			continue
		}

		if trucks[m.Truck] == nil {
			tracker, err := network.NewTracker(streetmatch.StandardSettings())
			if err != nil {
				return err
			}
			trucks[m.Truck] = &truck{tracker, int64(len(names))}
			names = append(names, m.Truck)
		}

		if m.At.After(end) {
			end = m.At
		}

		settled, err := push(trucks[m.Truck].tracker, m)
		if errors.Is(err, streetmatch.ErrStopped) {
			return err
		} else if err != nil {
			fmt.Fprintf(log, "message %d: %v\n", number, err)
		}
		if err := deliver(m.Truck, settled); err != nil {
			return err
		}
	}

	if end.IsZero() {
		clear(trucks) // No message had a time, so none was accepted, and there's no shift to end.
	}

	// Every shift ends with the feed, so a truck that fell silent before then is in a signal gap.
	for _, name := range slices.Sorted(maps.Keys(trucks)) {
		settled, err := trucks[name].tracker.Finish(end)
		if err != nil {
			return err
		}
		if err := deliver(name, settled); err != nil {
			return err
		}
	}

	if board == nil {
		return nil
	}
	return showBoard(out, board, names)
}

// push takes a message that has passed its check.
func push(tracker *streetmatch.Tracker, m message) (streetmatch.Settled, error) {
	if m.Position != nil {
		return tracker.Report(m.At, *m.Position)
	}
	_, err := tracker.Lift(streetmatch.Lift{ID: *m.Lift, At: m.At})
	return streetmatch.Settled{}, err
}

func show(out io.Writer, truck string, settled streetmatch.Settled) error {
	var lines []string
	for _, step := range settled.Steps {
		switch step := step.(type) {
		case streetmatch.Pass:
			extent := ""
			if step.Partial {
				extent = " (partial)"
			}
			lines = append(lines, fmt.Sprintf("%s block %d %s: %s, lifts %d%s",
				step.Left.Format(time.TimeOnly), step.Block, step.Direction, step.Coverage, step.Lifts, extent))
		case streetmatch.Break:
			lines = append(lines, fmt.Sprintf("%s break: %s", step.LastSeen.Format(time.TimeOnly), step.Cause))
		}
	}
	for _, lift := range settled.Unplaced {
		lines = append(lines, fmt.Sprintf("%s lift %d is unplaced", lift.At.Format(time.TimeOnly), lift.ID))
	}

	for _, line := range lines {
		if _, err := fmt.Fprintln(out, truck, line); err != nil {
			return err
		}
	}
	return nil
}
