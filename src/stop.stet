// Where a truck has been standing. The longer it stands, the farther apart its worst reports are,
// until they look like a drive up and down the block. Their middle stays where it is.

import ./geometry { Point }

// A truck on its round seldom stays near one place for this long.
const long_stop = 2m

// `has_strayed` says that the latest report was far from the middle of those before it.
pub type Stop { middle: Point, reports: Size, length: Duration, has_strayed: Bool }

pub fn Stop.new(point: Point) -> Stop {
  Stop { middle: point, reports: 1, length: 0s, has_strayed: false }
}

// One far report may be wild, so it takes two in a row to end a stop and begin the next.
pub fn Stop.after(self, point: Point, interval: Duration, radius: F64) -> Stop {
  length = @length + interval
  if point.distance(@middle) > radius {
    return if @has_strayed { Stop(point) } else { Stop { ..self, length, has_strayed: true } }
  }

  reports = @reports + 1
  Stop { middle: @middle.toward(point, 1.0 / F64(reports)), reports, length, has_strayed: false }
}

// Returns none unless the stop is a long one.
pub fn Stop.place(self) -> Point? {
  if @length > long_stop { @middle } else { none }
}
