// Positions on the Earth. They're worked with as points in space and not on a flat map, so a city
// can be anywhere, even across the 180th meridian. Every length in this package is in meters.

const earth_radius = 6_371_000.0

// In degrees, as a GPS receiver gives them.
pub data Position { latitude: F64, longitude: F64 }

// Measured from the center of the Earth.
pub data Point { x: F64, y: F64, z: F64 }

// Returns none if a coordinate is out of range, or isn't a number.
pub fn Position.point(self) -> Point? {
  if not (-90.0 <= @latitude <= 90.0 and -180.0 <= @longitude <= 180.0) { return none }

  latitude = @latitude.to_radians()
  longitude = @longitude.to_radians()
  Point {
    x: earth_radius * latitude.cos() * longitude.cos(),
    y: earth_radius * latitude.cos() * longitude.sin(),
    z: earth_radius * latitude.sin(),
  }
}

pub fn Point.distance(self, other: Point) -> F64 {
  (x, y, z) = (other.x - @x, other.y - @y, other.z - @z)
  (x * x + y * y + z * z).sqrt()
}

// Returns the point that's this fraction of the way to `other`.
pub fn Point.toward(self, other: Point, fraction: F64) -> Point {
  Point {
    x: @x + (other.x - @x) * fraction,
    y: @y + (other.y - @y) * fraction,
    z: @z + (other.z - @z) * fraction,
  }
}

// Returns the distance to the nearest point of a straight line, which may be one of its ends.
pub fn Point.distance_to_line(self, start: Point, end: Point) -> F64 {
  (x, y, z) = (end.x - start.x, end.y - start.y, end.z - start.z)
  along = (@x - start.x) * x + (@y - start.y) * y + (@z - start.z) * z

  // This also covers a line that has no length.
  if along <= 0.0 { return @distance(start) }
  @distance(start.toward(end, min(along / (x * x + y * y + z * z), 1.0)))
}
