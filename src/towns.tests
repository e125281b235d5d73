// Small street networks for the tests, laid out in meters east and north of a corner at 0° 0°.

import random
import ./geometry { Point, Position }
import ./network { Block, Intersection, Network, Way }

const meters_per_degree = 111_194.93

pub fn place(east: F64, north: F64) -> Position {
  Position { latitude: north / meters_per_degree, longitude: east / meters_per_degree }
}

pub fn point(east: F64, north: F64) -> Point {
  place(east, north).point() else panic("a test's town is on the Earth")
}

pub fn corner(id: Int, east: F64, north: F64) -> Intersection {
  Intersection { id, position: place(east, north) }
}

// A block's id is the digits of its two ends.
pub fn street(from: Int, to: Int) -> Block { Block { id: 10 * from + to, from, to } }

pub fn one_way(from: Int, to: Int) -> Block { Block { ..street(from, to), is_one_way: true } }

// The corners are 200 m apart. Block 25 is one-way, to the north.
//
//     4 ---- 5 ---- 6
//     |      ^      |
//     1 ---- 2 ---- 3 ---- 7        8 ---- 9
const village_places: List<(F64, F64)> = [
  (0.0, 0.0),
  (200.0, 0.0),
  (400.0, 0.0),
  (0.0, 200.0),
  (200.0, 200.0),
  (400.0, 200.0),
  (600.0, 0.0),
  (800.0, 0.0),
  (1000.0, 0.0),
]

pub fn village() -> Network {
  corners = List.filled_by(
    village_places.size,
    i => corner(i + 1, village_places[i].0, village_places[i].1),
  )
  Network.new(corners, village_blocks())
}

pub fn village_shapes() -> List<List<(F64, F64)>> {
  village_blocks().map(block => [village_places[block.from - 1], village_places[block.to - 1]])
}

pub fn village_blocks() -> List<Block> {
  streets = [(1, 2), (2, 3), (3, 7), (4, 5), (5, 6), (1, 4), (3, 6), (8, 9)]
  streets.map(((from, to)) => street(from, to)) + [one_way(2, 5)]
}

// Blocks 1 to 10 lie end to end, and only block 10 is one-way.
pub fn long_street() -> Network {
  corners = List.filled_by(11, i => corner(i, 100.0 * F64(i), 0.0))
  blocks = List.filled_by(10, i => Block { id: i + 1, from: i, to: i + 1, is_one_way: i == 9 })
  Network.new(corners, blocks)
}

// A network, with what it was made from. Each block has a shape: its corners and bends, in order.
pub data Town { network: Network, blocks: List<Block>, shapes: List<List<(F64, F64)>> }

// Joins a few corners at random. So blocks cross, overlap, loop, share both corners, have no length
// and lead nowhere, and the ids of blocks and corners overlap.
pub fn odd_town(edit rng: random.Rng) -> Town {
  places = List.filled_by(rng.between(1, 7), _ => any_place(edit rng))
  var blocks = List<Block>(), shapes = List<List<(F64, F64)>>()
  for id in -3..rng.between(-2, 7) {
    (from, to) = (rng.below(places.size), rng.below(places.size))
    bends = List.filled_by(rng.below(3), _ => any_place(edit rng))
    shapes.push([places[from]] + bends + [places[to]])
    blocks.push(Block {
      id,
      from,
      to,
      is_one_way: rng.chance(0.4),
      bends: bends.map(((east, north)) => place(east, north)),
    })
  }

  corners = List.filled_by(places.size, id => corner(id, places[id].0, places[id].1))
  Town { network: Network.new(corners, blocks), blocks, shapes }
}

fn any_place(edit rng: random.Rng) -> (F64, F64) {
  (90.0 * F64(rng.between(-2, 2)), 70.0 * F64(rng.between(-2, 2)))
}

// The distance from a place to a block's shape, on a flat map.
pub fn meters_from(shape: [(F64, F64)], east: F64, north: F64) -> F64 {
  var least = F64.infinity()
  for i in 1..shape.size {
    (x, y) = (east - shape[i - 1].0, north - shape[i - 1].1)
    (dx, dy) = (shape[i].0 - shape[i - 1].0, shape[i].1 - shape[i - 1].1)
    along = if dx == 0.0 and dy == 0.0 {
      0.0
    } else {
      ((x * dx + y * dy) / (dx * dx + dy * dy)).clamp(0.0, 1.0)
    }

    least = min(least, ((x - along * dx).powi(2) + (y - along * dy).powi(2)).sqrt())
  }

  least
}

// Describes ways by their ends, as in "1>2 2>5".
pub fn show_ways(ways: [Way]) -> Text { ways.map(way => "{way.from}>{way.to}").join(" ") }

pub fn way(network: Network, from: Int, to: Int) -> Way {
  network.exits_from(from).first_where(exit => exit.to == to) else panic("no such way")
}
