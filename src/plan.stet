// The day's routes, and which of their entries each pass belongs to.

import ./network { Direction, Network }

// `either` takes the passes in both directions together.
pub type Side = forward | backward | either

// `need` is how many lifts collect the entry.
pub data Entry { block: Int, side: Side, need: Int }

// The entries are in working order.
pub data Route { id: Int, entries: List<Entry> }

// A block in one direction.
pub data Lane { block: Int, direction: Direction }

// Where an entry is: its route's position in the plan, and its own in that route.
pub data Place { route: Size, entry: Size }

// A case that's about an entry holds its block. `overlap` means that an earlier entry could take
// the same pass.
pub type Fault = repeated_route | unknown_block(Int) | wrong_way(Int) | low_need(Int) | overlap(Int)

// `route` is the id of the route that's at fault.
pub data PlanError { route: Int, fault: Fault }

// `positions` finds a route by its id, and `owners` finds the entry that takes a lane's passes.
pub type Plan {
  pub readonly routes: List<Route>,
  positions: Map<Int, Size>,
  owners: Map<Lane, Place>,
}

pub fn Plan.new(network: Network, routes: [Route]) -> Plan fails PlanError {
  var positions = Map<Int, Size>(), owners = Map<Lane, Place>()
  for r, route in routes {
    if positions.has(route.id) { fail PlanError { route: route.id, fault: :repeated_route } }
    positions[route.id] = r

    for e, entry in route.entries {
      if entry.fault(network) is some(fault) { fail PlanError { route: route.id, fault } }

      lanes = entry.lanes()
      if lanes.any(lane => owners.has(lane)) {
        fail PlanError { route: route.id, fault: :overlap(entry.block) }
      }

      for lane in lanes { owners[lane] = Place { route: r, entry: e } }
    }
  }

  Plan { routes, positions, owners }
}

// Returns where the route with this id is in the plan.
pub fn Plan.position(self, id: Int) -> Size? { @positions.get(id) }

// Returns where the entry is that takes the passes along this lane.
pub fn Plan.owner(self, lane: Lane) -> Place? { @owners.get(lane) }

fn Entry.fault(self, network: Network) -> Fault? {
  is_one_way = network.is_one_way(@block) else return :unknown_block(@block)
  if is_one_way and @side == :backward { return :wrong_way(@block) }
  if @need < 1 { return :low_need(@block) }
  none
}

fn Entry.lanes(self) -> List<Lane> {
  forward = Lane { block: @block, direction: :forward }
  backward = Lane { block: @block, direction: :backward }
  match @side {
    :forward => [forward]
    :backward => [backward]
    :either => [forward, backward]
  }
}
