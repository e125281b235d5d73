// A spatial index, which finds the straight lines that may pass near a point.

import ./geometry { Point }

const cell_size = 100.0

// A line is listed in the cells of points that are at most this far apart along it.
const sample_spacing = 50.0

// Lines are known by their numbers, which the caller chooses.
pub type Grid { cells: Map<(Int, Int, Int), List<Size>> }

pub fn Grid.new() -> Grid { Grid { cells: Map() } }

pub fn Grid.add(edit self, line: Size, start: Point, end: Point) {
  parts = parts_of(start.distance(end), sample_spacing)
  for part in 0..=parts {
    sample = start.toward(end, F64(part) / F64(parts))
    edit lines = @cells.get_or_insert((cell(sample.x), cell(sample.y), cell(sample.z)), [])
    if lines.last() != line { lines.push(line) }
  }
}

// Returns every line that comes within `radius`, and some that don't, once each and in order.
pub fn Grid.lines_near(self, center: Point, radius: F64) -> List<Size> {
  extent = radius + sample_spacing / 2.0
  var found = List<Size>()
  for x in cell(center.x - extent)..=cell(center.x + extent) {
    for y in cell(center.y - extent)..=cell(center.y + extent) {
      for z in cell(center.z - extent)..=cell(center.z + extent) {
        if @cells.get((x, y, z)) is some(lines) { found.extend(lines) }
      }
    }
  }

  found.sort()
  found.dedup()
  found
}

// Returns how many equal parts a length has to be cut in, so that none is longer than `longest`.
pub fn parts_of(length: F64, longest: F64) -> Int {
  max((length / longest).ceil().to_int() else panic("a line on the Earth has a finite length"), 1)
}

fn cell(coordinate: F64) -> Int {
  (coordinate / cell_size).floor().to_int() else panic("a point on the Earth is finite")
}
