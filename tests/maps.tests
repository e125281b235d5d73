// Maps of straight streets to go with those in towns.tests, and a truck that wanders on them.
// Places are meters east and north.

import random
import /src/network { Block, Network }
import /src/towns { corner, one_way, street }

pub type Place = (Int, Int)

pub fn east(meters: [Int]) -> List<Place> { meters.map(east => (east, 0)) }

// These are due north of (200, 0), where the maps have a side street.
pub fn north(meters: [Int]) -> List<Place> { meters.map(north => (200, north)) }

// A straight block.
pub data Street { id: Int, from: Place, to: Place, is_one_way: Bool = false }

pub fn Street.length(self) -> Int { (@to.0 - @from.0).abs() + (@to.1 - @from.1).abs() }

// Streets are joined where their ends are in the same place.
pub fn map_of(streets: [Street]) -> Network {
  var ids = Map<Place, Int>()
  for street in streets {
    for end in [street.from, street.to] {
      if not ids.has(end) { ids[end] = ids.size }
    }
  }

  Network.new(
    ids.map((end, id) => corner(id, F64(end.0), F64(end.1))),
    streets.map(street => Block {
      id: street.id,
      from: ids[street.from],
      to: ids[street.to],
      is_one_way: street.is_one_way,
    }),
  )
}

// Blocks 1 to 10 are 200 m long, and lie end to end going east.
pub fn avenue() -> List<Street> {
  List.filled_by(10, i => Street { id: i + 1, from: (200 * i, 0), to: (200 * i + 200, 0) })
}

// Block 20 goes north from the end of block 1.
pub fn dead_end() -> List<Street> {
  avenue() + [Street { id: 20, from: (200, 0), to: (200, 200) }]
}

// Blocks 21 to 23 go around block 2, and block 24 goes south from its start.
pub fn square() -> List<Street> {
  avenue() + [
    Street { id: 21, from: (400, 0), to: (400, 80) },
    Street { id: 22, from: (400, 80), to: (200, 80) },
    Street { id: 23, from: (200, 80), to: (200, 0) },
    Street { id: 24, from: (200, 0), to: (200, -300) },
  ]
}

// Block 30 is joined to no other.
pub fn island() -> List<Street> {
  avenue() + [Street { id: 30, from: (400, 300), to: (600, 300) }]
}

// Block 23 is 60 m long, and block 67 is 60 m from block 12. Block 52 is one-way, to the south.
//
//                5
//     6 --- 7    v
//     1 -------- 2 - 3 -------- 4
pub fn main_road() -> Network {
  corners = [
    corner(1, 0.0, 0.0),
    corner(2, 200.0, 0.0),
    corner(3, 260.0, 0.0),
    corner(4, 460.0, 0.0),
    corner(5, 200.0, 200.0),
    corner(6, 0.0, 60.0),
    corner(7, 140.0, 60.0),
  ]

  Network.new(corners, [street(1, 2), street(2, 3), street(3, 4), one_way(5, 2), street(6, 7)])
}

// With a report every 10 s, this drives from corner 1 to corner 7 of the village at 8 m/s, and
// passes corners 2 and 3 at about 25 s and 50 s.
pub fn eastward() -> List<Place> { List.filled_by(8, i => (5 + 82 * i, 0)) }

// Where a truck really is, on its `drive`th drive along a block.
pub data Truck { street: Street, is_forward: Bool, gone: Int, drive: Int = 0 }

pub fn Truck.place(self) -> Place {
  (from, to) = if @is_forward { (@street.from, @street.to) } else { (@street.to, @street.from) }
  (from.0 + @gone * (to.0 - from.0).sign(), from.1 + @gone * (to.1 - from.1).sign())
}

pub fn Truck.turned(self) -> Truck {
  Truck { ..self, is_forward: not @is_forward, gone: @street.length() - @gone, drive: @drive + 1 }
}

// It takes any other street at a corner, and turns around if there's none.
pub fn Truck.moved(self, meters: Int, streets: [Street], edit rng: random.Rng) -> Truck {
  gone = @gone + meters - @street.length()
  if gone < 0 { return Truck { ..self, gone: @gone + meters } }
  end = if @is_forward { @street.to } else { @street.from }
  exits = streets.filter(other => other != @street and (other.from == end or other.to == end))
  street = rng.choice(exits) else @street
  Truck { street, is_forward: street.from == end, gone, drive: @drive + 1 }
}
