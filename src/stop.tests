import ./towns { point }

// The reports are 30 s apart, and these are their meters east.
fn middle_of(places: [Int]) -> Int? {
  var stop = Stop(point(F64(places[0]), 0.0))
  for east in places[1..] { stop = stop.after(point(F64(east), 0.0), 30s, 35.0) }
  (try stop.place()).distance(point(0.0, 0.0)).round().to_int()
}

test middle_of {
  [50, 70, 30, 60, 40]            => none
  [50, 70, 30, 60, 40, 56]        => 51
  [50, 70, 30, 200, 50, 200]      => 50
  [50, 70, 30, 60, 40, 200, 200]  => none
  [0, 90, 50, 70, 30, 60, 40, 56] => 51
  [0, 30, 60, 90, 120, 150, 180]  => none
}
