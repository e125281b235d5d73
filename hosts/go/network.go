package streetmatch

// #include "lib/streetmatch.h"
import "C"

import (
	"fmt"
	"runtime"
	"unsafe"
)

// A Position is in degrees, as a GPS receiver gives it.
type Position struct{ Latitude, Longitude float64 }

// An Intersection is a place where blocks meet or end.
type Intersection struct {
	ID int64
	Position
}

// A Block is a street from one intersection to the next.
type Block struct {
	ID, From, To int64
	OneWay       bool       // It may only be driven from From to To.
	Bends        []Position // The points between From and To, in order.
}

// A Network never changes, so any number of trackers can use it at once. Its memory is freed once
// nothing refers to it.
type Network struct{ handle *C.streetmatch_Network }

var networkProblems = map[C.uint8_t]string{
	C.streetmatch_NetworkError_repeated_intersection:  "intersection %d is listed twice",
	C.streetmatch_NetworkError_misplaced_intersection: "intersection %d has an invalid position",
	C.streetmatch_NetworkError_repeated_block:         "block %d is listed twice",
	C.streetmatch_NetworkError_misplaced_bend:         "block %d has a bend with an invalid position",
	C.streetmatch_NetworkError_unknown_end:            "block %d ends at an unknown intersection",
}

// NewNetwork checks and indexes a city's streets. It doesn't keep its arguments.
func NewNetwork(intersections []Intersection, blocks []Block) (*Network, error) {
	var pinner runtime.Pinner
	defer pinner.Unpin()

	heap, result, err := inNewHeap(func(heap *C.streetmatch_Heap, result *C.streetmatch_NetworkOrNetworkError) C.streetmatch_TryStatus {
		return C.streetmatch_try_Network_new(heap, cIntersections(intersections), cBlocks(blocks, &pinner), result)
	}, networkRefusal)
	if err != nil {
		return nil, err
	}

	handle := member[C.streetmatch_Network](&result.anon0)
	runtime.AddCleanup(&handle, freeHeap, heap) // Every copy of the Network points to the handle.
	return &Network{handle: &handle}, nil
}

func networkRefusal(result *C.streetmatch_NetworkOrNetworkError) error {
	if result.kind == C.streetmatch_NetworkOrNetworkError_ok {
		return nil
	}
	problem := member[C.streetmatch_NetworkError](&result.anon0)
	return fmt.Errorf("streetmatch: "+networkProblems[problem.kind], member[int64](&problem.anon0))
}

func cPosition(position Position) C.streetmatch_Position {
	return C.streetmatch_Position{latitude: C.double(position.Latitude), longitude: C.double(position.Longitude)}
}

func cIntersections(intersections []Intersection) C.streetmatch_IntersectionSlice {
	items := make([]C.streetmatch_Intersection, len(intersections))
	for i, corner := range intersections {
		items[i] = C.streetmatch_Intersection{id: C.int64_t(corner.ID), position: cPosition(corner.Position)}
	}
	return C.streetmatch_IntersectionSlice{data: unsafe.SliceData(items), size: C.size_t(len(items))}
}

func cBlocks(blocks []Block, pinner *runtime.Pinner) C.streetmatch_BlockSlice {
	items := make([]C.streetmatch_Block, len(blocks))
	for i, block := range blocks {
		items[i] = C.streetmatch_Block{
			id:         C.int64_t(block.ID),
			from:       C.int64_t(block.From),
			to:         C.int64_t(block.To),
			is_one_way: C.bool(block.OneWay),
		}
		if len(block.Bends) > 0 {
			bends := make([]C.streetmatch_Position, len(block.Bends))
			for j, bend := range block.Bends {
				bends[j] = cPosition(bend)
			}
			pinner.Pin(&bends[0])
			items[i].bends = C.streetmatch_PositionList{data: &bends[0], size: C.size_t(len(bends))}
		}
	}
	return C.streetmatch_BlockSlice{data: unsafe.SliceData(items), size: C.size_t(len(items))}
}
