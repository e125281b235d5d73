// The day's routes, and which of their entries each pass belongs to.

import ./network { Direction, Network }

// `either` takes the passes in both directions together.
pub type Side = forward | backward | either

// `need` is how many lifts collect the entry.
pub data Entry { block: Int, side: Side, need: Int }

// The entries are in working order.
pub data Route { id: Int, entries: List<Entry> }

// A block in one direction.
pub data Lane { block: Int, direction: Direction }

// Whether the passes along this lane belong to the entry.
pub spec fn Entry.takes(self, lane: Lane) -> Bool {
  @block == lane.block and match @side {
    :forward => lane.direction == :forward
    :backward => lane.direction == :backward
    :either => true
  }
}

// Where an entry is: its route's position in the plan, and its own in that route.
pub data Place { route: Size, entry: Size }

// A case that's about an entry holds its block. `overlap` means that an earlier entry could take
// the same pass.
pub type Fault = repeated_route | unknown_block(Int) | wrong_way(Int) | low_need(Int) | overlap(Int)

// `route` is the id of the route that's at fault.
pub data PlanError { route: Int, fault: Fault }

// `positions` finds a route by its id, and `owners` finds the entry that takes a lane's passes.
pub type Plan {
  pub readonly routes: List<Route>,
  positions: Map<Int, Size>,
  owners: Map<Lane, Place>,
}
  claim finds_routes(@positions, @routes)
  claim are_owners(@owners, @routes)
  claim every r, route in @routes { are_owned(route.entries, r, @owners) }
  claim every route in @routes {
    every entry in route.entries { entry.need >= 1 }
  }

spec fn finds_routes(positions: Map<Int, Size>, routes: [Route]) -> Bool {
  (every r, route in routes { positions.get(route.id) == r })
    and every id, r in positions { r < routes.size and routes[r].id == id }
}

// Whether each lane's place has an entry that takes it.
spec fn are_owners(owners: Map<Lane, Place>, routes: [Route]) -> Bool {
  every lane, place in owners {
    place.route < routes.size
      and place.entry < routes[place.route].entries.size
      and routes[place.route].entries[place.entry].takes(lane)
  }
}

// Whether each lane that one of a route's entries takes leads to that entry.
spec fn are_owned(entries: [Entry], route: Int, owners: Map<Lane, Place>) -> Bool {
  every e, entry in entries {
    every lane: Lane {
      if entry.takes(lane) {
        owners.get(lane) is some(place) and place.route == route and place.entry == e
      }
    }
  }
}

// Whether a plan has none of the faults that it can be refused for.
pub spec fn is_sound(routes: [Route], network: Network) -> Bool {
  (every route in routes {
    every entry in route.entries { entry.is_sound(network) }
  })
    and every r, route in routes {
      every s, other in routes {
        (r == s or route.id != other.id) and every e, a in route.entries {
          every f, b in other.entries { (r == s and e == f) or not a.overlaps(b) }
        }
      }
    }
}

spec fn Entry.is_sound(self, network: Network) -> Bool {
  network.is_one_way(@block) is some(is_one_way)
    and not (is_one_way and @side == :backward)
    and @need >= 1
}

spec fn Entry.overlaps(self, other: Entry) -> Bool {
  (forward, backward) =
    (Lane { block: @block, direction: :forward }, Lane { block: @block, direction: :backward })
  (@takes(forward) and other.takes(forward)) or (@takes(backward) and other.takes(backward))
}

pub fn Plan.new(network: Network, routes: [Route]) -> Plan fails PlanError {
  claim succeeds == is_sound(routes, network)
  claim if succeeds { result.routes == routes }

  var positions = Map<Int, Size>(), owners = Map<Lane, Place>()
  for r, route in routes {
    invariant finds_routes(positions, routes[..r]) and are_owners(owners, routes[..r])
    invariant every s, done in routes[..r] { are_owned(done.entries, s, owners) }
    invariant every done in routes[..r] {
      every entry in done.entries { entry.is_sound(network) }
    }

    if positions.has(route.id) { fail PlanError { route: route.id, fault: :repeated_route } }
    positions[route.id] = r

    for e, entry in route.entries {
      invariant are_owners(owners, routes)
      invariant every _, place in owners {
        place.route < r or (place.route == r and place.entry < e)
      }

      invariant every s, done in routes[..r] { are_owned(done.entries, s, owners) }
      invariant are_owned(route.entries[..e], r, owners)
      invariant every done in route.entries[..e] { done.is_sound(network) }

      if entry.fault(network) is some(fault) { fail PlanError { route: route.id, fault } }

      lanes = entry.lanes()
      if lanes.any(lane => owners.has(lane)) {
        fail PlanError { route: route.id, fault: :overlap(entry.block) }
      }

      for lane in lanes { owners[lane] = Place { route: r, entry: e } }
    }
  }

  Plan { routes, positions, owners }
}

// Returns where the route with this id is in the plan.
pub fn Plan.position(self, id: Int) -> Size? { @positions.get(id) }

// Returns where the entry is that takes the passes along this lane.
pub fn Plan.owner(self, lane: Lane) -> Place? { @owners.get(lane) }

// Returns where a route's entry is that has this block and just this side.
pub fn Plan.find(self, route: Size, block: Int, side: Side) -> Place? {
  // An entry that has the side takes this lane, and no other entry can.
  lane = Lane { block, direction: if side == :backward { :backward } else { :forward } }
  place = try @owner(lane)
  if place.route == route and @entry(place).side == side { place } else { none }
}

pub fn Plan.entry(self, place: Place) -> Entry { @routes[place.route].entries[place.entry] }

pub fn Plan.set_need(edit self, place: Place, need: Int) {
  proved require need >= 1

  @routes[place.route].entries[place.entry].need = need
}

fn Entry.fault(self, network: Network) -> Fault? {
  is_one_way = network.is_one_way(@block) else return :unknown_block(@block)
  if is_one_way and @side == :backward { return :wrong_way(@block) }
  if @need < 1 { return :low_need(@block) }
  none
}

fn Entry.lanes(self) -> List<Lane> {
  claim every lane: Lane { result.has(lane) == @takes(lane) }

  forward = Lane { block: @block, direction: :forward }
  backward = Lane { block: @block, direction: :backward }
  match @side {
    :forward => [forward]
    :backward => [backward]
    :either => [forward, backward]
  }
}
