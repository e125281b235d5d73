package streetmatch

// #include "lib/streetmatch.h"
import "C"

import (
	"errors"
	"time"
	"unsafe"
)

// A call that returns one of these has changed nothing.
var (
	ErrUnknownBlock = errors.New("streetmatch: the pass's block is unknown")
	ErrBadDirection = errors.New("streetmatch: the pass's direction is unknown")
	ErrBadCoverage  = errors.New("streetmatch: the pass's coverage is unknown")
	ErrWrongWay     = errors.New("streetmatch: the pass goes backward along a one-way block")
	ErrBadNumber    = errors.New("streetmatch: the pass's number is below 1")
	ErrBadLifts     = errors.New("streetmatch: the pass has negative lifts, or is served with none or driven with some")
	ErrTooManyLifts = errors.New("streetmatch: the pass's lifts would take their sum past 64 bits")
	ErrUnknownRoute = errors.New("streetmatch: the plan has no such route")

	ErrBadSide          = errors.New("streetmatch: the side is unknown")
	ErrUnknownEntry     = errors.New("streetmatch: the route has no entry with that block and side")
	ErrLowNeed          = errors.New("streetmatch: the need is below 1")
	ErrAlreadyCollected = errors.New("streetmatch: the entry is collected, so its need can't go above its lifts")
)

var passErrors = map[C.streetmatch_PassError]error{
	C.streetmatch_PassError_unknown_block:  ErrUnknownBlock,
	C.streetmatch_PassError_wrong_way:      ErrWrongWay,
	C.streetmatch_PassError_bad_number:     ErrBadNumber,
	C.streetmatch_PassError_bad_lifts:      ErrBadLifts,
	C.streetmatch_PassError_too_many_lifts: ErrTooManyLifts,
}

var needErrors = map[C.streetmatch_NeedError]error{
	C.streetmatch_NeedError_unknown_route:     ErrUnknownRoute,
	C.streetmatch_NeedError_unknown_entry:     ErrUnknownEntry,
	C.streetmatch_NeedError_low_need:          ErrLowNeed,
	C.streetmatch_NeedError_already_collected: ErrAlreadyCollected,
}

var cDirections, cCoverages = inverse(directions), inverse(coverages)

// A Board holds the fleet's passes against the day's plan. Several goroutines may call it. Its
// memory is freed once nothing refers to it.
type Board struct{ *owner[C.streetmatch_Board] }

// A Line says how an entry stands.
type Line struct {
	Entry
	State State
	Lifts int // The sum over its served passes.

	// The served pass that left latest, or with none served, the latest of all. It's nil with no pass.
	LastVisit *Visit

	// It isn't unsure, and it's in a run of one to five uncollected entries before a collected one.
	Skipped bool
}

// A Visit says which shift made a pass, and when it left the block.
type Visit struct {
	Shift int64
	Left  time.Time
}

// An entry's State is the first of these that fits.
type State string

const (
	Collected State = "collected" // Its lifts reach its need.
	Unsure    State = "unsure"    // It has a pass that's in a gap.
	Begun     State = "begun"     // It has some lifts.
	Passed    State = "passed"    // It has a pass.
	Waiting   State = "waiting"
)

var states = map[C.streetmatch_State]State{
	C.streetmatch_State_collected: Collected,
	C.streetmatch_State_unsure:    Unsure,
	C.streetmatch_State_begun:     Begun,
	C.streetmatch_State_passed:    Passed,
	C.streetmatch_State_waiting:   Waiting,
}

// Progress says how many of a route's entries are in each state.
type Progress struct {
	Route                                     int64
	Collected, Unsure, Begun, Passed, Waiting int
	Skipped                                   int // These are counted in their states too.
}

// An Extra is the sum of the lifts of served passes that belong to no entry.
type Extra struct {
	Block     int64
	Direction Direction
	Lifts     int
}

// Record adds a pass, unless one with its shift and Number has been recorded. Passes may come in
// any order. Each shift needs an ID of its own, since every tracker numbers its passes from 1.
func (b *Board) Record(shift int64, pass Pass) (isNew bool, err error) {
	direction, ok := cDirections[pass.Direction]
	if !ok {
		return false, ErrBadDirection
	}
	coverage, ok := cCoverages[pass.Coverage]
	if !ok {
		return false, ErrBadCoverage
	}
	if !isInRange(pass.Left) {
		return false, ErrBadTime
	}

	given := C.streetmatch_FleetPass{
		shift:     C.int64_t(shift),
		number:    C.int64_t(pass.Number),
		block:     C.int64_t(pass.Block),
		direction: direction,
		left:      C.streetmatch_Moment(pass.Left.UnixMicro()),
		lifts:     C.int64_t(pass.Lifts),
		coverage:  coverage,
	}

	b.mutex.Lock()
	defer b.mutex.Unlock()
	var result C.streetmatch_BoolOrPassError
	if err := b.call(func() C.streetmatch_TryStatus {
		return C.streetmatch_try_Board_record(b.heap, b.handle, b.network.handle, &given, &result)
	}); err != nil {
		return false, err
	}
	if result.kind != C.streetmatch_BoolOrPassError_ok {
		return false, passErrors[member[C.streetmatch_PassError](&result.anon0)]
	}
	return member[bool](&result.anon0), nil
}

// ChangeNeed gives an entry a new need. The side is the one in the plan, so only EitherSide names
// an entry that takes both directions. A collected entry stays collected, so a need above its lifts
// is refused with ErrAlreadyCollected.
func (b *Board) ChangeNeed(route, block int64, side Side, need int) error {
	cSide, ok := cSides[side]
	if !ok {
		return ErrBadSide
	}

	b.mutex.Lock()
	defer b.mutex.Unlock()
	var result C.streetmatch_NothingOrNeedError
	if err := b.call(func() C.streetmatch_TryStatus {
		return C.streetmatch_try_Board_change_need(b.heap, b.handle, C.int64_t(route), C.int64_t(block), cSide, C.int64_t(need), &result)
	}); err != nil {
		return err
	}
	if result.kind != C.streetmatch_NothingOrNeedError_ok {
		return needErrors[member[C.streetmatch_NeedError](&result.anon0)]
	}
	return nil
}

// Route returns a route's entries, in working order.
func (b *Board) Route(id int64) ([]Line, error) {
	b.mutex.Lock()
	defer b.mutex.Unlock()
	var result C.streetmatch_LineListOrRouteError
	if err := b.call(func() C.streetmatch_TryStatus {
		return C.streetmatch_try_Board_route(b.heap, b.handle, C.int64_t(id), &result)
	}); err != nil {
		return nil, err
	}
	if result.kind != C.streetmatch_LineListOrRouteError_ok {
		return nil, ErrUnknownRoute
	}

	list := member[C.streetmatch_LineList](&result.anon0)
	lines := goList(list.data, list.size, goLine)
	return lines, b.call(func() C.streetmatch_TryStatus { return C.streetmatch_try_drop_LineList(b.heap, &list) })
}

// Summary returns each route's progress, in the plan's order.
func (b *Board) Summary() ([]Progress, error) {
	b.mutex.Lock()
	defer b.mutex.Unlock()
	var list C.streetmatch_ProgressList
	if err := b.call(func() C.streetmatch_TryStatus {
		return C.streetmatch_try_Board_summary(b.heap, b.handle, &list)
	}); err != nil {
		return nil, err
	}

	summary := goList(list.data, list.size, goProgress)
	return summary, b.call(func() C.streetmatch_TryStatus { return C.streetmatch_try_drop_ProgressList(b.heap, &list) })
}

// Extras returns the lifts that belong to no entry, by block ID, with forward first.
func (b *Board) Extras() ([]Extra, error) {
	b.mutex.Lock()
	defer b.mutex.Unlock()
	var list C.streetmatch_ExtraList
	if err := b.call(func() C.streetmatch_TryStatus {
		return C.streetmatch_try_Board_extras(b.heap, b.handle, &list)
	}); err != nil {
		return nil, err
	}

	extras := goList(list.data, list.size, goExtra)
	return extras, b.call(func() C.streetmatch_TryStatus { return C.streetmatch_try_drop_ExtraList(b.heap, &list) })
}

func goList[From, To any](data *From, size C.size_t, convert func(From) To) []To {
	out := make([]To, size)
	for i, item := range unsafe.Slice(data, size) {
		out[i] = convert(item)
	}
	return out
}

func goLine(line C.streetmatch_Line) Line {
	out := Line{
		Entry:   Entry{Block: int64(line.entry.block), Side: sides[line.entry.side], Need: int(line.entry.need)},
		State:   states[line.state],
		Lifts:   int(line.lifts),
		Skipped: bool(line.is_skipped),
	}
	if visit := line.last_visit; visit.is_some {
		out.LastVisit = &Visit{Shift: int64(visit.value.shift), Left: goTime(visit.value.left)}
	}
	return out
}

func goProgress(progress C.streetmatch_Progress) Progress {
	return Progress{
		Route:     int64(progress.route),
		Collected: int(progress.collected),
		Unsure:    int(progress.unsure),
		Begun:     int(progress.begun),
		Passed:    int(progress.passed),
		Waiting:   int(progress.waiting),
		Skipped:   int(progress.skipped),
	}
}

func goExtra(extra C.streetmatch_Extra) Extra {
	return Extra{Block: int64(extra.lane.block), Direction: directions[extra.lane.direction], Lifts: int(extra.lifts)}
}
