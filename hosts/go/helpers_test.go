package streetmatch

import (
	"reflect"
	"testing"
	"time"
)

const metersPerDegree = 111_194.93

// place gives the position that's this many meters east and north of 0° 0°.
func place(east, north float64) Position {
	return Position{Latitude: north / metersPerDegree, Longitude: east / metersPerDegree}
}

func second(n int) time.Time { return time.Date(2027, 1, 8, 7, 0, n, 0, time.UTC) }

func must[T any](value T, err error) T {
	if err != nil {
		panic(err)
	}
	return value
}

func expectEqual[T any](t *testing.T, got, want T) {
	t.Helper()
	if !reflect.DeepEqual(got, want) {
		t.Errorf("got  %+v\nwant %+v", got, want)
	}
}

func (all *Settled) add(more Settled) {
	all.Steps = append(all.Steps, more.Steps...)
	all.Unplaced = append(all.Unplaced, more.Unplaced...)
}

func passes(settled Settled) (found []Pass) {
	for _, step := range settled.Steps {
		if pass, ok := step.(Pass); ok {
			found = append(found, pass)
		}
	}
	return found
}

// The corners are 200 m apart, and block 32 is one-way.
//
//	1 ---- 2 <--- 3      4 ---- 5
func mainStreet() *Network {
	var corners []Intersection
	for i := range int64(5) {
		corners = append(corners, Intersection{i + 1, place(200*float64(i), 0)})
	}
	return must(NewNetwork(corners, []Block{
		{ID: 12, From: 1, To: 2, Bends: []Position{place(100, 5)}},
		{ID: 32, From: 3, To: 2, OneWay: true},
		{ID: 45, From: 4, To: 5},
	}))
}

// straightRoad has two-way blocks from 1 up, which lie end to end going east.
func straightRoad(count int64, metersEach float64) ([]Intersection, []Block) {
	corners, blocks := []Intersection{{0, place(0, 0)}}, []Block{}
	for id := int64(1); id <= count; id++ {
		corners = append(corners, Intersection{id, place(metersEach*float64(id), 0)})
		blocks = append(blocks, Block{ID: id, From: id - 1, To: id})
	}
	return corners, blocks
}
