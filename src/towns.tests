// Small street networks for the tests, laid out in meters east and north of a corner at 0° 0°.

import random
import ./geometry { Point, Position }
import ./network { Block, Intersection, Network, Way }

const meters_per_degree = 111_194.93

pub fn place(east: F64, north: F64) -> Position {
  Position { latitude: north / meters_per_degree, longitude: east / meters_per_degree }
}

pub fn point(east: F64, north: F64) -> Point {
  place(east, north).point() else panic("a test's town is on the Earth")
}

pub fn corner(id: Int, east: F64, north: F64) -> Intersection {
  Intersection { id, position: place(east, north) }
}

// A block's id is the digits of its two ends.
pub fn street(from: Int, to: Int) -> Block { Block { id: 10 * from + to, from, to } }

pub fn one_way(from: Int, to: Int) -> Block { Block { ..street(from, to), is_one_way: true } }

// The corners are 200 m apart. Block 25 is one-way, to the north.
//
//     4 ---- 5 ---- 6
//     |      ^      |
//     1 ---- 2 ---- 3 ---- 7        8 ---- 9
pub fn village() -> Network {
  corners = [
    corner(1, 0.0, 0.0),
    corner(2, 200.0, 0.0),
    corner(3, 400.0, 0.0),
    corner(4, 0.0, 200.0),
    corner(5, 200.0, 200.0),
    corner(6, 400.0, 200.0),
    corner(7, 600.0, 0.0),
    corner(8, 800.0, 0.0),
    corner(9, 1000.0, 0.0),
  ]

  Network.new(corners, village_blocks())
}

pub fn village_blocks() -> List<Block> {
  streets = [(1, 2), (2, 3), (3, 7), (4, 5), (5, 6), (1, 4), (3, 6), (8, 9)]
  streets.map(((from, to)) => street(from, to)) + [one_way(2, 5)]
}

// A network, with what it was made from. Each block has a shape: its corners and bends, in order.
pub data Town { network: Network, blocks: List<Block>, shapes: List<List<(F64, F64)>> }

// Joins a few corners at random. So blocks cross, overlap, loop, share both corners, have no length
// and lead nowhere, and the ids of blocks and corners overlap.
pub fn odd_town(edit rng: random.Rng) -> Town {
  places = List.filled_by(rng.between(1, 7), _ => any_place(edit rng))
  var blocks = List<Block>(), shapes = List<List<(F64, F64)>>()
  for id in -3..rng.between(-2, 7) {
    (from, to) = (rng.below(places.size), rng.below(places.size))
    bends = List.filled_by(rng.below(3), _ => any_place(edit rng))
    shapes.push([places[from]] + bends + [places[to]])
    blocks.push(Block {
      id,
      from,
      to,
      is_one_way: rng.chance(0.4),
      bends: bends.map(((east, north)) => place(east, north)),
    })
  }

  corners = List.filled_by(places.size, id => corner(id, places[id].0, places[id].1))
  Town { network: Network.new(corners, blocks), blocks, shapes }
}

fn any_place(edit rng: random.Rng) -> (F64, F64) {
  (90.0 * F64(rng.between(-2, 2)), 70.0 * F64(rng.between(-2, 2)))
}

// Describes ways by their ends, as in "1>2 2>5".
pub fn show_ways(ways: [Way]) -> Text { ways.map(way => "{way.from}>{way.to}").join(" ") }

pub fn way(network: Network, from: Int, to: Int) -> Way {
  network.exits_from(from).first_where(exit => exit.to == to) else panic("no such way")
}
