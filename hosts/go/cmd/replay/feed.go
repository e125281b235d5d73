package main

import (
	"encoding/json"
	"errors"
	"fmt"
	"io"
	"time"

	"streetmatch"
)

// A message has either a position or the ID of a lift.
type message struct {
	Truck    string
	At       time.Time
	Position *streetmatch.Position
	Lift     *int64
}

func (m message) check() error {
	if m.Truck == "" {
		return errors.New("it needs a truck")
	}
	if (m.Position == nil) == (m.Lift == nil) {
		return errors.New("it needs either a position or a lift")
	}
	return nil
}

// follow hands a feed's messages to a fleet, and then ends its shifts. It logs the messages that are
// malformed or that the library refuses, and carries on without them.
func follow(feed io.Reader, fleet *fleet, log io.Writer) error {
	decoder := json.NewDecoder(feed)
	for number := 1; ; number++ {
		var m message
		if err := decoder.Decode(&m); err == io.EOF {
			return fleet.endShifts()
		} else if err != nil {
			return fmt.Errorf("message %d: %w", number, err)
		}

		refusal, err := fleet.receive(m)
		if err != nil {
			return err
		}
		if refusal != nil {
			fmt.Fprintf(log, "message %d: %v\n", number, refusal)
		}
	}
}
