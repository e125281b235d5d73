// Signal gaps and breaks.

import ./maps { east, island, map_of }
import ./trips { Trip }

test "a truck that really is out of reach after a short gap still gets a break" {
  trip = Trip {}.from(0, east([140, 180])).from(40, [(440, 300), (480, 300), (520, 300)])
  expect trip.shown(map_of(island())) == "1 in_gap, signal_gap at 5, 30 in_gap"
}
