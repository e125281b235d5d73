// What each call of a tracker returns or refuses. The tests of whole shifts are in tests/.

import ./src/towns { place, village }
import ./tests/maps { island, map_of }
import ./tests/trips { Trip, report_at, second, show }

test "blocks are settled while the truck is still out" {
  network = village()
  var tracker = Tracker(Settings {})
  shown = [(0, 390, 4), (10, 310, -5), (20, 230, 7), (30, 150, 0), (40, 90, 2), (50, 30, 0)].map(
    ((seconds, east, north)) => show(tracker.report(network, report_at(seconds, east, north)))
  )

  expect shown[..3].all(text => text.is_empty()) and shown[3..].join("") == "23 back driven"
  [:pass(last)] = tracker.finish(second(50)).steps else panic("one pass is left")
  expect last.block == 12 and last.direction == :backward
  expect last.entered == second(25) and last.left == second(50)
}

test "a shift with no report near a street has no path" {
  expect Trip {}.shown(village()) == ""
  expect Trip { interval: 10 }.off_map([(100, 100), (100, 110)]).shown(village()) == ""
}

test "a refused report changes nothing" {
  network = village()
  var tracker = Tracker(Settings {})
  _ = tracker.report(network, report_at(10, 50, 0))
  expect tracker.report(network, report_at(10, 250, 0)) fails :out_of_order
  expect tracker.report(network, report_at(9, 250, 0)) fails :out_of_order
  expect tracker.report(network, report_at(99, 0, 11_000_000)) fails :bad_position
  expect tracker.report(network, report_at(99, 100, 100)) fails :off_network
  _ = tracker.report(network, report_at(20, 120, 0))
  expect show(tracker.finish(second(20))) == "12 driven"
}

test "a setting that's out of range is refused" {
  expect Tracker(Settings { noise: each(0.9, 101.0, -5.0, 0.0 / 0.0) }) fails :bad_noise
  expect Tracker(Settings { longest_silence: each(0s, -1s) }) fails :bad_silence
  expect Tracker(Settings { longest_bridge: -1us }) fails :bad_bridge
}

test "a report is accepted up to 3.5 times the noise from a street" {
  var tracker = Tracker(Settings { noise: 20.0 })
  expect tracker.report(village(), report_at(0, 100, -71)) fails :off_network
  expect tracker.report(village(), report_at(0, 100, -69)) succeeds
}

test "a report can be near no street from 3.25 times the noise" {
  network = map_of(island())
  var tracker = Tracker(Settings {})
  expect tracker.report(network, report_at(0, -33, 0)) fails :off_network
  position = each(place(-32.0, 0.0), place(100.0, 34.9))
  expect tracker.report(network, Report { at: second(0), position }) succeeds
}
