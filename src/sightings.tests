test "only the last two sightings up to a settled time are kept, and those after it" {
  var sightings = Sightings()
  for at in 0..6 {
    sightings.add(Sighting { at: Moment.from_seconds(10 * at), near: [] })
  }

  (settled, first) = each((-1, 0), (19, 0), (20, 10), (35, 20), (99, 40))
  sightings.forget_before(Moment.from_seconds(settled))
  expect sightings.recent[0].at.seconds() == first and sightings.recent.size == 6 - first / 10
}
