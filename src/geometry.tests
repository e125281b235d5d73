fn meters_between(a: (F64, F64), b: (F64, F64)) -> Int? {
  from = try Position { latitude: a.0, longitude: a.1 }.point()
  from.distance(try Position { latitude: b.0, longitude: b.1 }.point()).round().to_int()
}

test meters_between {
  (40.0, -74.0), (40.001, -74.0)    => 111
  (60.0, 10.0), (60.0, 10.001)      => 56
  (0.0, 179.9995), (0.0, -179.9995) => 111
  (90.0, 0.0), (90.0, 180.0)        => 0
  (90.1, 0.0), (0.0, 0.0)           => none
  (0.0, -180.1), (0.0, 0.0)         => none
  (0.0 / 0.0, 0.0), (0.0, 0.0)      => none
}
