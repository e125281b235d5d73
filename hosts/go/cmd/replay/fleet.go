package main

import (
	"errors"
	"maps"
	"slices"
	"time"

	"streetmatch"
)

type truck struct {
	name    string
	shift   int64
	tracker *streetmatch.Tracker
}

// A listener is told of all that a truck's tracker settles.
type listener func(*truck, streetmatch.Settled) error

// A fleet has a truck for each name that a well-formed message has given.
type fleet struct {
	network   *streetmatch.Network
	listeners []listener
	trucks    map[string]*truck
	names     []string  // By shift ID.
	latest    time.Time // Of any well-formed message.
}

func newFleet(network *streetmatch.Network, listeners ...listener) *fleet {
	return &fleet{network: network, listeners: listeners, trucks: map[string]*truck{}}
}

// receive hands a message to its truck. The fleet can carry on after a refusal, but not after an error.
func (f *fleet) receive(m message) (refusal, err error) {
	if refusal := m.check(); refusal != nil {
		return refusal, nil
	}
	truck, err := f.truckNamed(m.Truck)
	if err != nil {
		return nil, err
	}

	// A message that the library refuses is silence from its truck, so its time still counts.
	if m.At.After(f.latest) {
		f.latest = m.At
	}

	settled, refusal := push(truck.tracker, m)
	if errors.Is(refusal, streetmatch.ErrStopped) {
		return nil, refusal
	}
	return refusal, f.deliver(truck, settled)
}

// truckNamed begins the truck's shift if it's new.
func (f *fleet) truckNamed(name string) (*truck, error) {
	if f.trucks[name] == nil {
		tracker, err := f.network.NewTracker(streetmatch.StandardSettings())
		if err != nil {
			return nil, err
		}
		f.trucks[name] = &truck{name: name, shift: int64(len(f.names)), tracker: tracker}
		f.names = append(f.names, name)
	}
	return f.trucks[name], nil
}

// endShifts ends them all at the latest time, so a truck that fell silent before then is in a signal gap.
func (f *fleet) endShifts() error {
	if f.latest.IsZero() {
		return nil // No message had a time, so none was accepted, and there's no shift to end.
	}

	for _, name := range slices.Sorted(maps.Keys(f.trucks)) {
		settled, err := f.trucks[name].tracker.Finish(f.latest)
		if err != nil {
			return err
		}
		if err := f.deliver(f.trucks[name], settled); err != nil {
			return err
		}
	}
	return nil
}

func (f *fleet) deliver(truck *truck, settled streetmatch.Settled) error {
	for _, tell := range f.listeners {
		if err := tell(truck, settled); err != nil {
			return err
		}
	}
	return nil
}

// push takes a message that has passed its check.
func push(tracker *streetmatch.Tracker, m message) (streetmatch.Settled, error) {
	if m.Position != nil {
		return tracker.Report(m.At, *m.Position)
	}
	_, err := tracker.Lift(streetmatch.Lift{ID: *m.Lift, At: m.At})
	return streetmatch.Settled{}, err
}
