package streetmatch

// #include "lib/streetmatch.h"
import "C"

import (
	"time"
	"unsafe"
)

// Settled is what one call has decided. Its steps follow those of the call before, and are never
// revised.
type Settled struct {
	Steps []Step

	// These lifts will never count, since the truck's place at the time isn't known, or was settled
	// before they came, or since the reports around them are far from the pass's block, or on a
	// one-way block beside it.
	Unplaced []Lift
}

// A Lift is one bin being emptied. The ID tells it from a repeat of it, so it has to be unique
// within the truck's shift.
type Lift struct {
	ID int64
	At time.Time
}

// A Step is a Pass or a Break.
type Step interface{ isStep() }

// A Pass is one drive along a block.
type Pass struct {
	Number        int64 // A shift's passes are numbered from 1, and its breaks aren't.
	Block         int64
	Direction     Direction
	From, To      int64 // Intersections, in the order of travel.
	Entered, Left time.Time
	Partial       bool // The path began, ended or turned back in the middle of the block.
	Lifts         int
	Coverage      Coverage
}

// A Break ends a stretch of path. The next pass needn't connect to the one before.
type Break struct {
	LastSeen time.Time
	Cause    Cause
}

func (Pass) isStep()  {}
func (Break) isStep() {}

// A Direction is Forward if it's from the block's From to its To.
type Direction string

const (
	Forward  Direction = "forward"
	Backward Direction = "backward"
)

var directions = map[C.streetmatch_Direction]Direction{
	C.streetmatch_Direction_forward:  Forward,
	C.streetmatch_Direction_backward: Backward,
}

// Coverage says whether a pass collected the block.
type Coverage string

const (
	Served Coverage = "served" // At least one bin was lifted.
	Driven Coverage = "driven" // The truck only drove through.
	InGap  Coverage = "in_gap" // A signal gap or a break touches the pass, so it isn't served, whatever its lifts.
)

var coverages = map[C.streetmatch_Coverage]Coverage{
	C.streetmatch_Coverage_served: Served,
	C.streetmatch_Coverage_driven: Driven,
	C.streetmatch_Coverage_in_gap: InGap,
}

// A Cause says why a path broke.
type Cause string

const (
	SignalGap Cause = "signal_gap" // A gap was too long to fill in, or no route crosses it.
	NoFit     Cause = "no_fit"     // Reports came, but no permitted route explains them.
)

var causes = map[C.streetmatch_Cause]Cause{
	C.streetmatch_Cause_signal_gap: SignalGap,
	C.streetmatch_Cause_no_fit:     NoFit,
}

func goSettled(settled C.streetmatch_Settled) Settled {
	var out Settled
	for _, step := range unsafe.Slice(settled.steps.data, settled.steps.size) {
		out.Steps = append(out.Steps, goStep(step))
	}
	for _, lift := range unsafe.Slice(settled.unplaced.data, settled.unplaced.size) {
		out.Unplaced = append(out.Unplaced, Lift{ID: int64(lift.id), At: goTime(lift.at)})
	}
	return out
}

func goStep(step C.streetmatch_Step) Step {
	if step.kind == C.streetmatch_Step_path_break {
		at := member[C.streetmatch_Break](&step.anon0)
		return Break{LastSeen: goTime(at.last_seen), Cause: causes[at.cause]}
	}

	pass := member[C.streetmatch_Pass](&step.anon0)
	return Pass{
		Number:    int64(pass.number),
		Block:     int64(pass.block),
		Direction: directions[pass.direction],
		From:      int64(pass.from),
		To:        int64(pass.to),
		Entered:   goTime(pass.entered),
		Left:      goTime(pass.left),
		Partial:   bool(pass.is_partial),
		Lifts:     int(pass.lifts),
		Coverage:  coverages[pass.coverage],
	}
}

func goTime(moment C.streetmatch_Moment) time.Time {
	return time.UnixMicro(int64(moment)).UTC()
}
