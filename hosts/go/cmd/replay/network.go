package main

import (
	"fmt"

	"streetmatch"
)

// Each number is a pointer, so that a missing one isn't read as 0.
type networkFile struct {
	Intersections []struct {
		ID *int64
		position
	}
	Blocks []struct {
		ID, From, To *int64
		OneWay       bool
		Bends        []position
	}
}

type position struct{ Latitude, Longitude *float64 }

func loadNetwork(path string) (*streetmatch.Network, error) {
	var city networkFile
	if err := readJSON(path, &city); err != nil {
		return nil, err
	}

	var intersections []streetmatch.Intersection
	for i, corner := range city.Intersections {
		place, ok := corner.given()
		if !ok || corner.ID == nil {
			return nil, fmt.Errorf("%s: intersections[%d] needs an id, a latitude and a longitude", path, i)
		}
		intersections = append(intersections, streetmatch.Intersection{ID: *corner.ID, Position: place})
	}

	var blocks []streetmatch.Block
	for i, listed := range city.Blocks {
		if listed.ID == nil || listed.From == nil || listed.To == nil {
			return nil, fmt.Errorf("%s: blocks[%d] needs an id, a from and a to", path, i)
		}
		block := streetmatch.Block{ID: *listed.ID, From: *listed.From, To: *listed.To, OneWay: listed.OneWay}
		for _, bend := range listed.Bends {
			place, ok := bend.given()
			if !ok {
				return nil, fmt.Errorf("%s: each bend of blocks[%d] needs a latitude and a longitude", path, i)
			}
			block.Bends = append(block.Bends, place)
		}
		blocks = append(blocks, block)
	}
	return streetmatch.NewNetwork(intersections, blocks)
}

func (p position) given() (place streetmatch.Position, ok bool) {
	if p.Latitude == nil || p.Longitude == nil {
		return place, false
	}
	return streetmatch.Position{Latitude: *p.Latitude, Longitude: *p.Longitude}, true
}
