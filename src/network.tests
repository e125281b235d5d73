import random
import ./towns { corner, meters_from, odd_town, place, point, show_ways, street, village }

test "a one-way block can only be entered at its start" {
  expect show_ways(village().exits_from(2)) == "2>1 2>3 2>5"
  expect show_ways(village().exits_from(5)) == "5>4 5>6"
  expect village().exits_from(99).is_empty()
}

test "a block's length follows its bends" {
  bent = Block { ..street(1, 2), bends: [place(0.0, 30.0), place(100.0, 30.0)] }
  network = Network.new([corner(1, 0.0, 0.0), corner(2, 100.0, 0.0)], [bent])
  back = network.exits_from(2)[0]
  expect back.block == 12 and back.direction == :backward and back.length.round() == 160.0
}

test "a faulty network is refused, with the id that's at fault" {
  corners = [corner(1, 0.0, 0.0), corner(2, 100.0, 0.0)]
  nowhere = Position { latitude: 91.0, longitude: 0.0 }
  expect Network.new([corners[0], corners[0]], []) fails :repeated_intersection(1)
  expect Network.new([Intersection { id: 4, position: nowhere }], []) fails :misplaced_intersection(
    4
  )
  expect Network.new(corners, [street(1, 2), street(1, 2)]) fails :repeated_block(12)
  expect Network.new(corners, [Block { ..street(1, 2), bends: [nowhere] }]) fails :misplaced_bend(
    12
  )
  expect Network.new(corners, [street(1, 3)]) fails :unknown_end(13)
  expect Network.new(corners, [street(3, 1)]) fails :unknown_end(31)
}

fn show_spots(spots: [Spot]) -> Text {
  spots.map(spot => "{spot.way.from}>{spot.way.to}@{spot.offset.round()}").join(" ")
}

test "spots are found in each permitted direction" {
  expect show_spots(village().spots_near(point(50.0, 3.0), 9.0, 10.0))
    == "1>2@45 1>2@55 2>1@155 2>1@145"
  expect show_spots(village().spots_near(point(203.0, 50.0), 9.0, 10.0)) == "2>5@45 2>5@55"
  expect village().spots_near(point(100.0, 100.0), 90.0, 10.0).is_empty()
}

test "a spot's offset counts the bends before it" {
  bent = Block { ..street(1, 2), is_one_way: true, bends: [place(0.0, 30.0), place(100.0, 30.0)] }
  network = Network.new([corner(1, 0.0, 0.0), corner(2, 100.0, 0.0)], [bent])
  expect show_spots(network.spots_near(point(45.0, 30.0), 4.0, 10.0)) == "1>2@75"
}

test "a block with no length still has a spot" {
  network = Network.new([corner(1, 0.0, 0.0), corner(2, 0.0, 0.0)], [street(1, 2)])
  expect show_spots(network.spots_near(point(1.0, 1.0), 9.0, 10.0)) == "1>2@0 2>1@0"
}

test "every supplied block can be driven in each direction that it permits" (seed: u32) {
  var rng = random.new(seed)
  town = odd_town(edit rng)
  for block in town.blocks {
    for (from, direction) in [(block.from, Direction.forward), (block.to, Direction.backward)] {
      exits = town.network.exits_from(from)
      expect exits.count(way => way.block == block.id and way.direction == direction)
        == Int(direction == :forward or not block.is_one_way)
    }
  }
}

// A block at the very edge of the radius may have no spot inside it, by up to half of the spacing.
test "a block has spots near a point just if it passes near it" (seed: u32) {
  var rng = random.new(seed)
  town = odd_town(edit rng)
  for _ in 0..20 {
    (east, north) = (100.0 * rng.normal(), 100.0 * rng.normal())
    spots = town.network.spots_near(point(east, north), 35.0, 5.0)
    for i, block in town.blocks {
      distance = meters_from(town.shapes[i], east, north)
      forward = spots.count(spot => spot.way.block == block.id and spot.way.direction == :forward)
      backward = spots.count(spot => spot.way.block == block.id) - forward
      expect if forward > 0 { distance < 35.01 } else { distance > 32.49 }
      expect backward == if block.is_one_way { 0 } else { forward }
    }
  }
}

fn is_near_bent_block(east: F64, north: F64) -> Bool {
  bent = Block { ..street(1, 2), bends: [place(0.0, 100.0), place(200.0, 100.0)] }
  network = Network.new([corner(1, 0.0, 0.0), corner(2, 200.0, 0.0)], [bent])
  network.blocks_near(point(east, north), 35.0, 10.0).map(near => near.id) == [12]
}

test is_near_bent_block {
  100.0, 134.99 => true
  100.0, 135.01 => false
  100.0, 0.0    => false
  -21.0, 127.99 => true
  -21.0, 128.01 => false
  0.0, -34.99   => true
  0.0, -35.01   => false
  200.0, -34.99 => true
  200.0, -35.01 => false
}

test "the blocks near a point are those that a flat map gives" (seed: u32) {
  var rng = random.new(seed)
  town = odd_town(edit rng)
  for _ in 0..20 {
    (east, north) = (100.0 * rng.normal(), 100.0 * rng.normal())
    radius = [3.5, 35.0, 350.0][rng.below(3)]
    near = town.network.blocks_near(point(east, north), radius, 10.0)
    for i, block in town.blocks {
      expect near.count(other => other.id == block.id)
        == Int(meters_from(town.shapes[i], east, north) <= radius)
    }
  }
}
