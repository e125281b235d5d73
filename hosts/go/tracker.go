package streetmatch

// #include "lib/streetmatch.h"
import "C"

import (
	"errors"
	"runtime"
	"time"
)

// A call that returns one of these has changed nothing, so a refused report counts as silence.
var (
	ErrBadPosition = errors.New("streetmatch: the latitude or longitude is out of range")
	ErrBadTime     = errors.New("streetmatch: the time is unset, or too far from 1970")
	ErrOutOfOrder  = errors.New("streetmatch: the report isn't later than the one before")
	ErrOffNetwork  = errors.New("streetmatch: the report is near no street")
	ErrFinished    = errors.New("streetmatch: the tracker has finished")
)

var reportErrors = map[C.streetmatch_ReportError]error{
	C.streetmatch_ReportError_bad_position: ErrBadPosition,
	C.streetmatch_ReportError_out_of_order: ErrOutOfOrder,
	C.streetmatch_ReportError_off_network:  ErrOffNetwork,
}

var settingsErrors = map[C.streetmatch_SettingsError]error{
	C.streetmatch_SettingsError_bad_noise:   errors.New("streetmatch: Noise has to be from 1 to 100 meters"),
	C.streetmatch_SettingsError_bad_silence: errors.New("streetmatch: LongestSilence has to be positive"),
	C.streetmatch_SettingsError_bad_bridge:  errors.New("streetmatch: LongestBridge can't be negative"),
}

// Settings describe a truck's radio. Start from StandardSettings.
type Settings struct {
	// How far a report usually is from the middle of the street, in meters, as a standard deviation.
	Noise float64

	// Any longer time between two reports is a signal gap. Allow about three reporting intervals.
	LongestSilence time.Duration

	// The route through a gap is filled in if the gap is no longer than this, and else it's a Break.
	LongestBridge time.Duration
}

// StandardSettings suit an ordinary GPS receiver that reports every 1 to 10 seconds.
func StandardSettings() Settings {
	settings := C.streetmatch_Settings_standard()
	return Settings{
		Noise:          float64(settings.noise),
		LongestSilence: time.Duration(settings.longest_silence) * time.Microsecond,
		LongestBridge:  time.Duration(settings.longest_bridge) * time.Microsecond,
	}
}

// A Tracker follows one truck through one shift. Several goroutines may call it, and different
// trackers run in parallel.
type Tracker struct{ *owner[C.streetmatch_Tracker] }

// NewTracker begins a truck's shift.
func (network *Network) NewTracker(settings Settings) (*Tracker, error) {
	given := C.streetmatch_Settings{
		noise:           C.double(settings.Noise),
		longest_silence: C.streetmatch_Duration(settings.LongestSilence.Microseconds()),
		longest_bridge:  C.streetmatch_Duration(settings.LongestBridge.Microseconds()),
	}
	heap, result, err := inNewHeap(func(heap *C.streetmatch_Heap, result *C.streetmatch_TrackerOrSettingsError) C.streetmatch_TryStatus {
		return C.streetmatch_try_Tracker_new(heap, &given, result)
	}, settingsRefusal)
	if err != nil {
		return nil, err
	}

	return &Tracker{newOwner(network, heap, member[C.streetmatch_Tracker](&result.anon0))}, nil
}

func settingsRefusal(result *C.streetmatch_TrackerOrSettingsError) error {
	if result.kind == C.streetmatch_TrackerOrSettingsError_ok {
		return nil
	}
	return settingsErrors[member[C.streetmatch_SettingsError](&result.anon0)]
}

// Report adds a position, and returns what that has settled, which is often nothing. Each report
// has to be later than the one before.
func (t *Tracker) Report(at time.Time, position Position) (Settled, error) {
	moment, err := cMoment(at)
	if err != nil {
		return Settled{}, err
	}

	t.mutex.Lock()
	defer t.mutex.Unlock()
	report := C.streetmatch_Report{at: moment, position: cPosition(position)}
	var result C.streetmatch_SettledOrReportError
	if err := t.call(func() C.streetmatch_TryStatus {
		return C.streetmatch_try_Tracker_report(t.heap, t.handle, t.network.handle, &report, &result)
	}); err != nil {
		return Settled{}, err
	}
	if result.kind != C.streetmatch_SettledOrReportError_ok {
		return Settled{}, reportErrors[member[C.streetmatch_ReportError](&result.anon0)]
	}

	settled := member[C.streetmatch_Settled](&result.anon0)
	out := goSettled(settled)
	return out, t.call(func() C.streetmatch_TryStatus { return C.streetmatch_try_drop_Settled(t.heap, &settled) })
}

// Lift adds a bin lift, unless it's a repeat. Lifts may come in any order, and ahead of the reports.
// Each new one is later counted in one Pass, or else returned as unplaced.
func (t *Tracker) Lift(lift Lift) (isNew bool, err error) {
	moment, err := cMoment(lift.At)
	if err != nil {
		return false, err
	}

	t.mutex.Lock()
	defer t.mutex.Unlock()
	given := C.streetmatch_Lift{id: C.int64_t(lift.ID), at: moment}
	var result C.bool
	err = t.call(func() C.streetmatch_TryStatus {
		return C.streetmatch_try_Tracker_lift(t.heap, t.handle, &given, &result)
	})
	return bool(result), err
}

// Finish ends the shift, settles the rest of the likeliest path, and frees the tracker's memory.
// If no report has fit the path for longer than LongestSilence by this time, that's a gap.
func (t *Tracker) Finish(at time.Time) (Settled, error) {
	moment, err := cMoment(at)
	if err != nil {
		return Settled{}, err
	}

	t.mutex.Lock()
	defer t.mutex.Unlock()
	var pinner runtime.Pinner
	defer pinner.Unpin()
	pinner.Pin(t.handle)

	var settled C.streetmatch_Settled
	if err := t.call(func() C.streetmatch_TryStatus {
		return C.streetmatch_try_Tracker_finish(t.heap, C.streetmatch_TrackerTaken{value: t.handle}, moment, &settled)
	}); err != nil {
		return Settled{}, err
	}

	defer t.end(ErrFinished)
	return goSettled(settled), nil
}

// The library's times reach 2^59 microseconds, or about 18,000 years, on each side of 1970.
var earliest, latest = time.UnixMicro(-1 << 59), time.UnixMicro(1 << 59)

func isInRange(at time.Time) bool { return !at.Before(earliest) && !at.After(latest) }

func cMoment(at time.Time) (C.streetmatch_Moment, error) {
	if at.IsZero() || !isInRange(at) {
		return 0, ErrBadTime
	}
	return C.streetmatch_Moment(at.UnixMicro()), nil
}
