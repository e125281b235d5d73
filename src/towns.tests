// Small street networks for the tests, laid out in meters east and north of a corner at 0° 0°.

import ./geometry { Point, Position }
import ./network { Block, Intersection, Network, Way }

const meters_per_degree = 111_194.93

pub fn place(east: F64, north: F64) -> Position {
  Position { latitude: north / meters_per_degree, longitude: east / meters_per_degree }
}

pub fn point(east: F64, north: F64) -> Point {
  place(east, north).point() else panic("a test's town is on the Earth")
}

pub fn corner(id: Int, east: F64, north: F64) -> Intersection {
  Intersection { id, position: place(east, north) }
}

// A block's id is the digits of its two ends.
pub fn street(from: Int, to: Int) -> Block { Block { id: 10 * from + to, from, to } }

pub fn one_way(from: Int, to: Int) -> Block { Block { ..street(from, to), is_one_way: true } }

// The corners are 200 m apart. Block 25 is one-way, to the north.
//
//     4 ---- 5 ---- 6
//     |      ^      |
//     1 ---- 2 ---- 3 ---- 7        8 ---- 9
pub fn village() -> Network {
  corners = [
    corner(1, 0.0, 0.0),
    corner(2, 200.0, 0.0),
    corner(3, 400.0, 0.0),
    corner(4, 0.0, 200.0),
    corner(5, 200.0, 200.0),
    corner(6, 400.0, 200.0),
    corner(7, 600.0, 0.0),
    corner(8, 800.0, 0.0),
    corner(9, 1000.0, 0.0),
  ]

  streets = [(1, 2), (2, 3), (3, 7), (4, 5), (5, 6), (1, 4), (3, 6), (8, 9)]
  Network.new(corners, streets.map(((from, to)) => street(from, to)) + [one_way(2, 5)])
}

// Describes ways by their ends, as in "1>2 2>5".
pub fn show_ways(ways: [Way]) -> Text { ways.map(way => "{way.from}>{way.to}").join(" ") }

pub fn way(network: Network, from: Int, to: Int) -> Way {
  network.exits_from(from).first_where(exit => exit.to == to) else panic("no such way")
}
