// A report, with the spots that it fits.

import ./geometry { Point }
import ./network { Network, Spot }

// A report fits the spots that are within this many times the noise.
pub const fit_radius = 3.5

// The spots of a block are at most this many times the noise apart.
const spot_spacing = 0.5

// `noise` is the standard deviation of the point's error along each axis.
pub type Fix {
  pub readonly point: Point,
  pub readonly at: Moment,
  pub readonly noise: F64,
  pub readonly spots: List<Spot>,
}
  claim @spots.size > 0

// Returns none if there's no street near the point.
pub fn Fix.new(network: Network, point: Point, at: Moment, noise: F64) -> Fix? {
  claim if result is some(fix) { fix.at == at and fix.is_in(network) }

  spots = network.spots_near(point, fit_radius * noise, spot_spacing * noise)
  if spots.is_empty() { none } else { Fix { point, at, noise, spots } }
}

pub spec fn Fix.is_in(self, network: Network) -> Bool {
  every spot in @spots { network.has(spot.way) }
}

pub fn Fix.radius(self) -> F64 { fit_radius * @noise }

pub fn Fix.spacing(self) -> F64 { spot_spacing * @noise }

pub fn Fix.misfit(self, spot: Spot) -> F64 { (spot.point.distance(@point) / @noise).powi(2) / 2.0 }
