// Matches a garbage truck's noisy positions to connected streets as they arrive.

import ./src/network

pub type Network = network.Network
