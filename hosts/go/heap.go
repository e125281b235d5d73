package streetmatch

// #cgo LDFLAGS: ${SRCDIR}/lib/libstreetmatch.a -lm
// #include <stdlib.h>
// #include "lib/streetmatch.h"
import "C"

import (
	_ "embed"
	"errors"
	"fmt"
	"runtime"
	"sync"
	"unsafe"
)

// Go's build cache doesn't look at an archive in LDFLAGS, so this makes it notice a new one.
//
//go:embed lib/libstreetmatch.a
var _ string

// ErrStopped means that the library ran out of memory, or met a bug of its own. The tracker or
// board that was called is lost, but no other is affected.
var ErrStopped = errors.New("streetmatch: the library stopped")

// inNewHeap makes a network, a tracker or a board in a heap of its own, which owns all of its memory.
// If the call stops, or refusal finds an error in its result, the heap is freed again.
func inNewHeap[Result any](
	call func(*C.streetmatch_Heap, *Result) C.streetmatch_TryStatus,
	refusal func(*Result) error,
) (*C.streetmatch_Heap, *Result, error) {
	memory := C.malloc(C.sizeof_streetmatch_Heap) // cgo's malloc never returns nil.
	clear(unsafe.Slice((*byte)(memory), C.sizeof_streetmatch_Heap))
	heap, result := (*C.streetmatch_Heap)(memory), new(Result)

	err := try(func() C.streetmatch_TryStatus { return call(heap, result) })
	if err == nil {
		err = refusal(result)
	}
	if err != nil {
		freeHeap(heap)
		return nil, nil, err
	}
	return heap, result, nil
}

func freeHeap(heap *C.streetmatch_Heap) {
	C.streetmatch_free_heap(heap)
	C.free(unsafe.Pointer(heap))
}

// An owner holds a value of the library's that calls can change, and the heap that it's in. Every
// copy of a Tracker or a Board points to the same one.
type owner[Handle any] struct {
	mutex   sync.Mutex
	network Network // This keeps the network's memory alive.
	heap    *C.streetmatch_Heap
	handle  *Handle
	cleanup runtime.Cleanup
	ended   error // Once this is set, the heap is gone.
}

func newOwner[Handle any](network *Network, heap *C.streetmatch_Heap, handle Handle) *owner[Handle] {
	o := &owner[Handle]{network: *network, heap: heap, handle: &handle}
	o.cleanup = runtime.AddCleanup(o, freeHeap, heap)
	return o
}

// call needs the mutex to be held.
func (o *owner[Handle]) call(call func() C.streetmatch_TryStatus) error {
	if o.ended == nil {
		if err := try(call); err != nil {
			o.end(err)
		}
	}
	return o.ended
}

func (o *owner[Handle]) end(why error) {
	o.ended = why
	o.cleanup.Stop()
	freeHeap(o.heap)
}

// try makes one call to the library. The reason that a call stopped belongs to its thread.
func try(call func() C.streetmatch_TryStatus) error {
	runtime.LockOSThread()
	defer runtime.UnlockOSThread()
	if call() != C.streetmatch_RETURNED {
		return fmt.Errorf("%w: %s", ErrStopped, C.GoString(C.streetmatch_stopped()))
	}
	return nil
}

// member reads a C union, which cgo only shows as bytes.
func member[T, Union any](union *Union) T {
	return *(*T)(unsafe.Pointer(union))
}
