// Package streetmatch matches a garbage truck's noisy positions to connected streets as they
// arrive. Make one Network for the city, and a Tracker for each truck's shift. A Board holds the
// whole fleet's passes against the day's plan.
//
// The matching is done by the Stet library in lib/. This package only carries values to and from it.
package streetmatch

// #cgo LDFLAGS: ${SRCDIR}/lib/libstreetmatch.a -lm
// #include <stdlib.h>
// #include "lib/streetmatch.h"
import "C"

import (
	_ "embed"
	"errors"
	"fmt"
	"runtime"
	"sync"
	"unsafe"
)

// Go's build cache doesn't look at an archive in LDFLAGS, so this makes it notice a new one.
//
//go:embed lib/libstreetmatch.a
var _ string

// ErrStopped means that the library ran out of memory, or met a bug of its own. The tracker or
// board that was called is lost, but no other is affected.
var ErrStopped = errors.New("streetmatch: the library stopped")

// Each network, tracker and board has a heap of its own, which owns all of its memory.
func newHeap() *C.streetmatch_Heap {
	heap := C.malloc(C.sizeof_streetmatch_Heap) // cgo's malloc never returns nil.
	clear(unsafe.Slice((*byte)(heap), C.sizeof_streetmatch_Heap))
	return (*C.streetmatch_Heap)(heap)
}

func freeHeap(heap *C.streetmatch_Heap) {
	C.streetmatch_free_heap(heap)
	C.free(unsafe.Pointer(heap))
}

// An owner holds a value of the library's that calls can change, and the heap that it's in. Every
// copy of a Tracker or a Board points to the same one.
type owner[Handle any] struct {
	mutex   sync.Mutex
	network Network // This keeps the network's memory alive.
	heap    *C.streetmatch_Heap
	handle  *Handle
	cleanup runtime.Cleanup
	ended   error // Once this is set, the heap is gone.
}

func newOwner[Handle any](network *Network, heap *C.streetmatch_Heap, handle Handle) *owner[Handle] {
	o := &owner[Handle]{network: *network, heap: heap, handle: &handle}
	o.cleanup = runtime.AddCleanup(o, freeHeap, heap)
	return o
}

// call needs the mutex to be held.
func (o *owner[Handle]) call(call func() C.streetmatch_TryStatus) error {
	if o.ended == nil {
		if err := try(call); err != nil {
			o.end(err)
		}
	}
	return o.ended
}

func (o *owner[Handle]) end(why error) {
	o.ended = why
	o.cleanup.Stop()
	freeHeap(o.heap)
}

// try makes one call to the library. The reason that a call stopped belongs to its thread.
func try(call func() C.streetmatch_TryStatus) error {
	runtime.LockOSThread()
	defer runtime.UnlockOSThread()
	if call() != C.streetmatch_RETURNED {
		return fmt.Errorf("%w: %s", ErrStopped, C.GoString(C.streetmatch_stopped()))
	}
	return nil
}

// member reads a C union, which cgo only shows as bytes.
func member[T, Union any](union *Union) T {
	return *(*T)(unsafe.Pointer(union))
}
