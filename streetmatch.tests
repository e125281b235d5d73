import ./src/ledger { Step }
import ./src/towns { place, village }

// What the radio delivers: a report's time in seconds, and its meters east and north.
type Message = seen(Int, Int, Int)

fn second(n: Int) -> Moment { Moment.from_seconds(n) }

fn report_at(seconds: Int, east: Int, north: Int) -> Report {
  Report { at: second(seconds), position: place(F64(east), F64(north)) }
}

fn show_step(step: Step) -> Text {
  match step {
    :pass(pass) => "{pass.from}>{pass.to}"
    :path_break(at) => "break at {at.last_seen.seconds()}"
  }
}

fn show(settled: Settled) -> Text { settled.steps.map(step => show_step(step)).join(", ") }

// Describes all that's settled in a shift in the village.
fn shift(messages: [Message]) -> Text {
  network = village()
  var tracker = Tracker(Settings {}), all = Settled {}
  for message in messages {
    match message {
      :seen(seconds, east, north) => {
        all.steps += tracker.report(network, report_at(seconds, east, north)).steps
      }
    }
  }

  all.steps += tracker.finish().steps
  show(all)
}

test "blocks are settled while the truck is still out" {
  network = village()
  var tracker = Tracker(Settings {})
  shown = [(0, 390, 4), (10, 310, -5), (20, 230, 7), (30, 150, 0), (40, 70, 2)].map(
    ((seconds, east, north)) => show(tracker.report(network, report_at(seconds, east, north)))
  )

  expect shown[..3].all(text => text.is_empty()) and shown[3..].join("") == "3>2"
  [:pass(last)] = tracker.finish().steps else panic("one pass is left")
  expect last.block == 12 and last.direction == :backward
  expect last.entered == second(25) and last.left == second(40)
}

test "a shift with no report near a street has no path" {
  expect shift([]) == ""
  expect shift([:seen(0, 100, 100), :seen(10, 100, 110)]) == ""
}

test "a jump to a street that isn't connected is a break" {
  expect shift([:seen(0, 450, 0), :seen(10, 550, 0), :seen(40, 850, 0), :seen(50, 950, 0)])
    == "3>7, break at 10, 8>9"
}

test "a refused report changes nothing" {
  network = village()
  var tracker = Tracker(Settings {})
  _ = tracker.report(network, report_at(10, 50, 0))
  expect tracker.report(network, report_at(10, 250, 0)) fails :out_of_order
  expect tracker.report(network, report_at(9, 250, 0)) fails :out_of_order
  expect tracker.report(network, report_at(99, 0, 11_000_000)) fails :bad_position
  _ = tracker.report(network, report_at(20, 120, 0))
  expect show(tracker.finish()) == "1>2"
}

test "a noise that's out of range is refused" {
  expect Tracker(Settings { noise: each(0.9, 101.0, -5.0, 0.0 / 0.0) }) fails :bad_noise
}
