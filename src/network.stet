// The street network that the office supplies.

import ./geometry { Point, Position }
import ./grid { Grid, parts_of }

pub data Intersection { id: Int, position: Position }

// A street from one intersection to the next. `bends` are the points between them, in order. A
// one-way block may only be driven from `from` to `to`.
pub data Block { id: Int, from: Int, to: Int, is_one_way: Bool = false, bends: List<Position> = [] }

// Forward is from a block's `from` to its `to`.
pub type Direction = forward | backward

// Whether a truck may drive along the block like this, from one intersection to the other.
pub spec fn Block.allows(self, direction: Direction, from: Int, to: Int) -> Bool {
  match direction {
    :forward => from == @from and to == @to
    :backward => from == @to and to == @from and not @is_one_way
  }
}

// Each case holds the id of the intersection or the block that's at fault.
pub type NetworkError =
  | repeated_intersection(Int)
  | misplaced_intersection(Int)
  | repeated_block(Int)
  | misplaced_bend(Int)
  | unknown_end(Int)

// A block in a direction that it may be driven in, with `from` and `to` in the order of travel.
// Only this module can make one, so no other can describe a truck going the wrong way.
pub type Way {
  pub readonly block: Int,
  pub readonly direction: Direction,
  pub readonly from: Int,
  pub readonly to: Int,
  pub readonly length: F64,
  pub readonly is_one_way: Bool,
}
  claim if @is_one_way { @direction == :forward }

spec fn Way.is_on(self, block: Block) -> Bool {
  @block == block.id and @is_one_way == block.is_one_way and block.allows(@direction, @from, @to)
}

// The corner isn't enough, since both ways around a loop end at the same one.
pub spec fn Way.is_same(self, other: Way) -> Bool {
  @block == other.block and @direction == other.direction and @to == other.to
}

fn Way.along(block: Block, length: F64) -> Way {
  claim result.block == block.id and result.is_one_way == block.is_one_way
  claim result.direction == :forward and result.from == block.from and result.to == block.to

  Way {
    block: block.id,
    direction: :forward,
    from: block.from,
    to: block.to,
    length,
    is_one_way: block.is_one_way,
  }
}

// Returns the same block in the other direction, if that's permitted.
pub fn Way.reversed(self) -> Way? {
  claim (result is none) == @is_one_way
  claim if result is some(back) {
    back.block == @block and back.direction != @direction and back.from == @to and back.to == @from
  }

  claim every network: Network {
    if result is some(back) and network.has(self) { network.has(back) }
  }

  if @is_one_way { return none }
  direction: Direction = if @direction == :forward { :backward } else { :forward }
  Way { ..self, direction, from: @to, to: @from }
}

// Whether a truck on `origin` could go on along these ways in turn.
pub spec fn leads_on(origin: Way, ways: [Way]) -> Bool {
  (ways.size == 0 or ways[0].from == origin.to)
    and every i in 1..ways.size { ways[i].from == ways[i - 1].to }
}

// A place where a truck could be, `offset` from the start of its way.
pub data Spot { way: Way, offset: F64, point: Point }

pub fn Spot.remaining(self) -> F64 { @way.length - @offset }

// The same place, for a truck that faces the other direction.
pub fn Spot.reversed(self) -> Spot? {
  Spot { way: try @way.reversed(), offset: @remaining(), point: @point }
}

// A straight part of a block, which begins `offset` along its forward way.
type Segment { way: Way, offset: F64, start: Point, end: Point }

// It never changes once it's made, so any number of trucks can use it at once. `supplied` is the
// blocks that it was made from, and `one_way` says for each one's id whether it's one-way.
pub type Network {
  one_way: Map<Int, Bool>,
  exits: Map<Int, List<Way>>,
  segments: List<Segment>,
  grid: Grid,
  pub readonly supplied: ProofOnly<List<Block>>,
}
  claim every intersection, ways in @exits {
    every way in ways { way.from == intersection and @has(way) }
  }
  claim every segment in @segments { @has(segment.way) }

// Whether the way is one of the supplied blocks, in a permitted direction.
pub spec fn Network.has(self, way: Way) -> Bool {
  any block in @supplied { way.is_on(block) }
}

// Whether `is_one_way` gives the right answer for each of these blocks, and knows of no others.
spec fn Network.knows_just(self, blocks: [Block]) -> Bool {
  (every block in blocks { @is_one_way(block.id) == block.is_one_way })
    and every id, _ in @one_way {
      any block in blocks { block.id == id }
    }
}

export fn Network.new(intersections: [Intersection], blocks: [Block]) -> Network
    fails NetworkError {
  claim if succeeds { identical(result.supplied, blocks) }
  claim if succeeds {
    every i, block in blocks {
      every earlier in blocks[..i] { earlier.id != block.id }
    }
  }

  claim if succeeds { result.knows_just(blocks) }

  corners = locate(intersections)
  var network = Network {
    one_way: Map(),
    exits: Map(),
    segments: [],
    grid: Grid(),
    supplied: proof_only(blocks),
  }

  for i, block in blocks {
    // So a repeated id is one that an earlier block has.
    invariant network.knows_just(blocks[..i])

    if network.one_way.has(block.id) { fail :repeated_block(block.id) }
    network.one_way[block.id] = block.is_one_way
    network.add(block, shape_of(block, corners))
  }

  network
}

fn locate(intersections: [Intersection]) -> Map<Int, Point> fails NetworkError {
  var corners = Map<Int, Point>()
  for corner in intersections {
    if corners.has(corner.id) { fail :repeated_intersection(corner.id) }
    corners[corner.id] = corner.position.point() else fail :misplaced_intersection(corner.id)
  }

  corners
}

fn shape_of(block: Block, corners: Map<Int, Point>) -> List<Point> fails NetworkError {
  var shape = List<Point>()
  shape.push(corners.get(block.from) else fail :unknown_end(block.id))
  for bend in block.bends { shape.push(bend.point() else fail :misplaced_bend(block.id)) }
  shape.push(corners.get(block.to) else fail :unknown_end(block.id))
  shape
}

fn Network.add(edit self, block: Block, shape: [Point]) {
  proved require any other in @supplied { identical(other, block) }
  claim identical(@supplied, old @supplied)

  var length = 0.0
  for i in 1..shape.size { length += shape[i - 1].distance(shape[i]) }

  way = Way.along(block, length)
  @exits.get_or_insert(way.from, []).push(way)
  if way.reversed() is some(back) { @exits.get_or_insert(back.from, []).push(back) }

  var offset = 0.0
  for i in 1..shape.size {
    (start, end) = (shape[i - 1], shape[i])
    @grid.add(@segments.size, start, end)
    @segments.push(Segment { way, offset, start, end })
    offset += start.distance(end)
  }
}

// Returns none if there's no block with this id.
pub fn Network.is_one_way(self, block: Int) -> Bool? { @one_way.get(block) }

// Returns the ways that a truck may leave an intersection by.
pub fn Network.exits_from(self, intersection: Int) -> [Way] {
  claim every way in result { way.from == intersection and @has(way) }

  if @exits.get(intersection) is some(ways) { ways } else { [] }
}

// Returns the spots within `radius` of a point, in each permitted direction. They're at most
// `spacing` apart along a block, and always in the same places for the same spacing. Those of one
// way are next to each other in the list.
pub fn Network.spots_near(self, center: Point, radius: F64, spacing: F64) -> List<Spot> {
  claim every spot in result { @has(spot.way) }

  var spots = List<Spot>()
  for line in @grid.lines_near(center, radius) {
    segment = @segments[line]
    length = segment.start.distance(segment.end)
    parts = parts_of(length, spacing)
    for part in 0..parts {
      // The middle of each part, so that no spot is on the boundary between two blocks.
      fraction = (F64(part) + 0.5) / F64(parts)
      point = segment.start.toward(segment.end, fraction)
      if point.distance(center) <= radius {
        spots.push(Spot { way: segment.way, offset: segment.offset + length * fraction, point })
      }
    }
  }

  spots + spots.filter_map(spot => spot.reversed())
}

// The intersections that a one-way block leads from and to.
pub data Ends { from: Int, to: Int }

// A block that's near a point. The point `is_on` the nearest block, and on those that can't be told
// from that one. This holds no Way or distance, since a proof can't compare lists that have floats.
pub data NearBlock { id: Int, is_on: Bool, one_way: Ends? }

// Returns the blocks that come within `radius` of a point, once each. That's more exact than their
// spots, which are spaced apart and leave out a block's ends. The point is on those that are no
// more than `margin` farther than the nearest.
pub fn Network.blocks_near(self, center: Point, radius: F64, margin: F64) -> List<NearBlock> {
  var found = List<(Way, F64)>()
  for line in @grid.lines_near(center, radius) {
    segment = @segments[line]
    distance = center.distance_to_line(segment.start, segment.end)
    if distance > radius { continue }

    // A block's segments are next to each other.
    if edit found.last() is some((way, least)) and way.block == segment.way.block {
      least = min(least, distance)
    } else {
      found.push((segment.way, distance))
    }
  }

  (_, nearest) = found.min_by(((_, distance)) => distance) else return []
  found.map(((way, distance)) => NearBlock {
    id: way.block,
    is_on: distance <= nearest + margin,
    one_way: if way.is_one_way { Ends { from: way.from, to: way.to } } else { none },
  })
}
