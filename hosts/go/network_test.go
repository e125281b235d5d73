package streetmatch

import (
	"math"
	"testing"
)

func TestFaultyNetworksAreRefused(t *testing.T) {
	corners := []Intersection{{1, place(0, 0)}, {2, place(100, 0)}}
	street := Block{ID: 12, From: 1, To: 2}
	nowhere := Position{Latitude: math.NaN()}
	for _, c := range []struct {
		intersections []Intersection
		blocks        []Block
		want          string
	}{
		{[]Intersection{corners[1], corners[1]}, nil, "intersection 2 is listed twice"},
		{[]Intersection{{3, nowhere}}, nil, "intersection 3 has an invalid position"},
		{corners, []Block{street, street}, "block 12 is listed twice"},
		{corners, []Block{{ID: 7, From: 1, To: 2, Bends: []Position{place(5, 5), nowhere}}}, "block 7 has a bend with an invalid position"},
		{corners, []Block{{ID: 13, From: 1, To: 3}}, "block 13 ends at an unknown intersection"},
	} {
		if _, err := NewNetwork(c.intersections, c.blocks); err == nil || err.Error() != "streetmatch: "+c.want {
			t.Errorf("got %v, want %q", err, c.want)
		}
	}
}

func TestAnEmptyNetworkIsAccepted(t *testing.T) {
	if _, err := NewNetwork(nil, nil); err != nil {
		t.Fatal(err)
	}
}
