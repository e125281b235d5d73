import random

fn any_point(edit rng: random.Rng) -> Point {
  Point { x: 300.0 * rng.normal(), y: 300.0 * rng.normal(), z: 300.0 * rng.normal() }
}

test "a line is found from anywhere within the radius of it" (seed: u32) {
  var rng = random.new(seed), grid = Grid()
  (start, end) = (any_point(edit rng), any_point(edit rng))
  grid.add(7, start, end)
  for _ in 0..50 {
    on_line = start.toward(end, rng.float())
    center = on_line.toward(any_point(edit rng), 0.1 * rng.float())
    expect grid.lines_near(center, center.distance(on_line)) == [7]
  }

  expect grid.lines_near(Point { x: 9000.0, y: 0.0, z: 0.0 }, 50.0).is_empty()
}
