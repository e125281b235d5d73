package streetmatch

// #include "lib/streetmatch.h"
import "C"

import (
	"fmt"
	"runtime"
	"unsafe"
)

// A Route is one part of the day's plan.
type Route struct {
	ID      int64
	Entries []Entry // In working order.
}

// An Entry is a side of a block that has to be collected.
type Entry struct {
	Block int64
	Side  Side
	Need  int // This many lifts collect it. Ask for at least 2, since a bin near a corner can stray.
}

// A Side says which passes along a block belong to an entry.
type Side string

const (
	ForwardSide  Side = "forward"
	BackwardSide Side = "backward"
	EitherSide   Side = "either" // Both directions together.
)

var sides = map[C.streetmatch_Side]Side{
	C.streetmatch_Side_forward:  ForwardSide,
	C.streetmatch_Side_backward: BackwardSide,
	C.streetmatch_Side_either:   EitherSide,
}

var cSides = inverse(sides)

var entryFaults = map[C.uint8_t]string{
	C.streetmatch_Fault_unknown_block: "block %d is unknown",
	C.streetmatch_Fault_wrong_way:     "block %d is one-way, so it has no backward side",
	C.streetmatch_Fault_low_need:      "block %d has a need below 1",
	C.streetmatch_Fault_overlap:       "block %d has an earlier entry that could take the same pass",
}

// NewBoard checks the day's plan, and makes a board with no passes. It doesn't keep the routes.
func (network *Network) NewBoard(routes []Route) (*Board, error) {
	var pinner runtime.Pinner
	defer pinner.Unpin()
	given, err := cRoutes(routes, &pinner)
	if err != nil {
		return nil, err
	}

	heap, result, err := inNewHeap(func(heap *C.streetmatch_Heap, result *C.streetmatch_BoardOrPlanError) C.streetmatch_TryStatus {
		return C.streetmatch_try_Board_new(heap, network.handle, given, result)
	}, planRefusal)
	if err != nil {
		return nil, err
	}
	return &Board{newOwner(network, heap, member[C.streetmatch_Board](&result.anon0))}, nil
}

func planRefusal(result *C.streetmatch_BoardOrPlanError) error {
	if result.kind == C.streetmatch_BoardOrPlanError_ok {
		return nil
	}
	refusal := member[C.streetmatch_PlanError](&result.anon0)
	fault := refusal.fault
	if fault.kind == C.streetmatch_Fault_repeated_route {
		return fmt.Errorf("streetmatch: route %d is listed twice", refusal.route)
	}
	return fmt.Errorf("streetmatch: in route %d, "+entryFaults[fault.kind], refusal.route, member[int64](&fault.anon0))
}

func cRoutes(routes []Route, pinner *runtime.Pinner) (C.streetmatch_RouteSlice, error) {
	items := make([]C.streetmatch_Route, len(routes))
	for i, route := range routes {
		entries := make([]C.streetmatch_Entry, len(route.Entries))
		for j, entry := range route.Entries {
			side, ok := cSides[entry.Side]
			if !ok {
				return C.streetmatch_RouteSlice{}, fmt.Errorf("streetmatch: in route %d, block %d has the unknown side %q", route.ID, entry.Block, entry.Side)
			}
			entries[j] = C.streetmatch_Entry{block: C.int64_t(entry.Block), side: side, need: C.int64_t(entry.Need)}
		}

		items[i].id = C.int64_t(route.ID)
		if len(entries) > 0 {
			pinner.Pin(&entries[0])
			items[i].entries = C.streetmatch_EntryList{data: &entries[0], size: C.size_t(len(entries))}
		}
	}
	return C.streetmatch_RouteSlice{data: unsafe.SliceData(items), size: C.size_t(len(items))}, nil
}

func inverse[Code, Name comparable](names map[Code]Name) map[Name]Code {
	codes := map[Name]Code{}
	for code, name := range names {
		codes[name] = code
	}
	return codes
}
