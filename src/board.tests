import ./ledger { Coverage }
import ./plan { Side }
import ./towns { long_street }

fn entry(block: Int, need: Int, side: Side = :forward) -> Entry { Entry { block, side, need } }

// Makes a board whose only route is number 1.
fn board_of(entries: [Entry]) -> Board { Board(long_street(), [Route { id: 1, entries }]) }

// `id` is the shift and the number, and `at` is the leaving time in seconds.
fn pass(id: (Int, Int), block: Int, coverage: Coverage, lifts: Int, at: Int = 0) -> FleetPass {
  left = Moment.from_seconds(at)
  FleetPass { shift: id.0, number: id.1, block, direction: :forward, left, lifts, coverage }
}

fn FleetPass.backward(self) -> FleetPass { FleetPass { ..self, direction: :backward } }

fn Board.add(edit self, pass: FleetPass) -> Bool { @record(long_street(), pass) }

fn Board.refusal(edit self, pass: FleetPass) -> PassError? {
  _ = @add(pass) catch PassError(why) { return why }
  none
}

fn Board.show(self, route: Int = 1) -> Text { @route(route).map(line => line.show()).join(", ") }

fn Line.show(self) -> Text {
  visit = if @last_visit is some(last) { " by {last.shift} at {last.left.seconds()}" } else { "" }
  "{@state} {@lifts}{visit}{if @is_skipped { " skipped" } else { "" }}"
}

fn Board.show_extras(self) -> Text {
  @extras().map(extra => "{extra.lane.block} {extra.lane.direction} {extra.lifts}").join(", ")
}

// For each route, this gives its id, its five states' counts in order, and how many are skipped.
fn Board.counts(self) -> List<(Int, [Int; 5], Int)> {
  @summary().map(
    row => (row.route, [row.collected, row.unsure, row.begun, row.passed, row.waiting], row.skipped)
  )
}

fn two_routes() -> Board {
  Board(long_street(), [
    Route { id: 7, entries: [entry(1, 2), entry(2, 3, :either)] },
    Route { id: 3, entries: [entry(1, 2, :backward)] },
  ])
}

fn four_passes() -> List<FleetPass> {
  [
    pass((1, 1), 1, :served, 4, 60),
    pass((1, 2), 2, :served, 2, 120),
    pass((2, 1), 2, :served, 1, 120).backward(),
    pass((2, 2), 1, :driven, 0, 140).backward(),
  ]
}

test "a pass counts for the entry with its block and direction" {
  var board = two_routes()
  for next in four_passes()[..2] { expect board.add(next) }
  expect board.show(7) == "collected 4 by 1 at 60, begun 2 by 1 at 120"
  expect board.show(3) == "waiting 0"
  expect board.route(1) fails :unknown_route
}

test "four passes end the same in all 24 orders" {
  var board = two_routes(), rest = four_passes()
  while not rest.is_empty() { expect board.add(rest.remove(each(0..rest.size))) }
  expect board.show(7) == "collected 4 by 1 at 60, collected 3 by 1 at 120"
  expect board.show(3) == "passed 0 by 2 at 140"
  expect board.counts() == [(7, [2, 0, 0, 0, 0], 0), (3, [0, 0, 0, 1, 0], 0)]
}

test "a pass in a gap makes an entry unsure until it's collected, and its lifts don't count" {
  var board = board_of([entry(1, 2)])
  expect board.add(pass((1, 1), 1, :served, 1, 60)) and board.show() == "begun 1 by 1 at 60"
  expect board.add(pass((1, 5), 1, :in_gap, 6, 300)) and board.show() == "unsure 1 by 1 at 60"
  expect board.add(pass((2, 1), 1, :served, 1, 400)) and board.show() == "collected 2 by 2 at 400"
  expect board.add(pass((2, 9), 1, :in_gap, 0, 900)) and board.show() == "collected 2 by 2 at 400"
}

test "the first pass with a shift and a number stands" {
  var board = board_of([entry(1, 2)])
  expect board.add(pass((1, 1), 1, :served, 1))
  expect not board.add(pass((1, 1), 1, :served, 1))
  expect not board.add(pass((1, 1), 2, :served, 5))
  expect board.show() == "begun 1 by 1 at 0" and board.extras().is_empty()
  expect board.add(pass((2, 1), 1, :served, 1)) and board.show() == "collected 2 by 1 at 0"
}

test "a pass that shows nowhere on the board still makes a later one a repeat" {
  var board = board_of([entry(1, 1)])
  expect board.add(pass((1, 1), 5, :driven, 0))
  expect not board.add(pass((1, 1), 1, :served, 1)) and board.show() == "waiting 0"
}

test "served passes that belong to no entry are extras" {
  var board = board_of([entry(2, 1)])
  expect board.add(pass((1, 1), 3, :served, 1).backward())
  expect board.add(pass((1, 2), 2, :served, 2).backward())
  expect board.add(pass((1, 3), 3, :served, 4))
  expect board.add(pass((1, 4), 2, :served, 3).backward())
  expect board.add(pass((1, 5), 4, :in_gap, 2))
  expect board.add(pass((1, 6), 5, :driven, 0))
  expect board.show() == "waiting 0"
  expect board.show_extras() == "2 backward 5, 3 forward 4, 3 backward 1"
}

test "a faulty pass changes nothing, and is refused even as a repeat" {
  (faulty, why) = each(
    (pass((1, 1), 99, :served, 1), PassError.unknown_block),
    (pass((1, 1), 10, :served, 1).backward(), PassError.wrong_way),
    (pass((1, 0), 10, :served, 1), PassError.bad_number),
    (pass((1, 1), 10, :served, 0), PassError.bad_lifts),
    (pass((1, 1), 10, :served, -1), PassError.bad_lifts),
    (pass((1, 1), 10, :driven, 1), PassError.bad_lifts),
    (pass((1, 1), 10, :in_gap, -1), PassError.bad_lifts),
  )

  var board = board_of([entry(10, 1, :either)])
  expect board.refusal(faulty) == why
  expect board.show() == "waiting 0" and board.extras().is_empty()
  expect board.add(pass((1, 1), 10, :served, 1)) and board.show() == "collected 1 by 1 at 0"
  expect board.refusal(faulty) == why
}

test "lifts that can't be added up are refused, and change nothing" {
  var board = board_of([entry(1, 1)])
  (block, most) = (each(1, 2), Int.max_value())
  expect board.add(pass((1, 1), block, :served, most - 1))
  before = (board.route(1), board.extras())
  expect board.add(pass((1, 2), block, :served, 2, 60)) fails :too_many_lifts
  expect (board.route(1), board.extras()) == before

  expect board.add(pass((1, 2), block, :served, 1))
  expect not board.add(pass((1, 1), block, :served, most - 1))
  expect board.add(pass((1, 3), block, :in_gap, most))
  expect board.add(pass((1, 4), 3, :served, most))
}

fn nine_blocks(need: Int = 1) -> Board { board_of(List.filled_by(9, i => entry(i + 1, need))) }

fn Board.serve(edit self, block: Int, lifts: Int = 1) {
  expect @add(pass((1, block), block, :served, lifts))
}

fn Board.skipped(self) -> List<Int> {
  @route(1).filter(line => line.is_skipped).map(line => line.entry.block)
}

test "up to five entries before a collected one are skipped, unless they're unsure" {
  var board = nine_blocks()
  board.serve(7)
  expect board.skipped() == []
  board.serve(1)
  expect board.skipped() == [2, 3, 4, 5, 6]

  expect board.add(pass((2, 1), 3, :in_gap, 0)) and board.add(pass((2, 2), 4, :driven, 0))
  board.serve(5)
  expect board.skipped() == [2, 4, 6]
  expect board.counts() == [(1, [3, 1, 0, 1, 4], 3)]
  board.serve(4)
  expect board.skipped() == [2, 6]
}

test "a skipped run can begin at the route's start" {
  var board = nine_blocks()
  board.serve(6)
  expect board.skipped() == [1, 2, 3, 4, 5]
}

test "an unsure entry counts toward a run's length, and a begun one can be skipped" {
  var board = nine_blocks(2)
  expect board.add(pass((2, 1), 3, :in_gap, 0))
  board.serve(5, 1)
  board.serve(7, 2)
  expect board.skipped() == []
  board.serve(1, 2)
  expect board.skipped() == [2, 4, 5, 6]
}

test "a run doesn't reach into the next route, and a plan or a route can be empty" {
  var board = Board(long_street(), [
    Route { id: 1, entries: [entry(1, 1)] },
    Route { id: -4, entries: [] },
    Route { id: 0, entries: [entry(2, 1)] },
  ])

  board.serve(2)
  expect board.counts() == [(1, [0, 0, 0, 0, 1], 0), (-4, [0; 5], 0), (0, [1, 0, 0, 0, 0], 0)]
  expect board.show(-4) == ""
  expect Board(long_street(), []).summary().is_empty()
}

fn Board.needs(self, route: Int = 1) -> List<Int> { @route(route).map(line => line.entry.need) }

fn Board.answers(self) -> (List<List<Line>>, List<Progress>, List<Extra>) {
  (@plan.routes.map(route => @route(route.id)), @summary(), @extras())
}

fn three_blocks() -> Board {
  Board(long_street(), [Route { id: 7, entries: [entry(1, 2), entry(2, 2), entry(3, 2)] }])
}

test "a lower need collects an entry with the lifts that it has, and clears its flag" {
  var board = three_blocks()
  expect board.add(pass((1, 1), 1, :served, 2, 60))
  expect board.add(pass((1, 2), 2, :served, 1, 120))
  expect board.add(pass((1, 3), 3, :served, 2, 180))
  expect board.show(7)
    == "collected 2 by 1 at 60, begun 1 by 1 at 120 skipped, collected 2 by 1 at 180"

  board.change_need(7, 2, :forward, 1)
  expect board.show(7) == "collected 2 by 1 at 60, collected 1 by 1 at 120, collected 2 by 1 at 180"
  expect board.needs(7) == [2, 1, 2] and board.counts() == [(7, [3, 0, 0, 0, 0], 0)]
  expect not board.add(pass((1, 2), 2, :served, 1, 120))
}

test "later passes have to reach the latest need" {
  var board = board_of([entry(1, 2)])
  expect board.add(pass((1, 1), 1, :served, 1))
  board.change_need(1, 1, :forward, 6)
  board.change_need(1, 1, :forward, 4)
  expect board.show() == "begun 1 by 1 at 0" and board.needs() == [4]
  expect board.add(pass((1, 2), 1, :served, 2)) and board.show() == "begun 3 by 1 at 0"
  expect board.add(pass((1, 3), 1, :served, 1)) and board.show() == "collected 4 by 1 at 0"
}

test "a lower need can flag the entries before it" {
  var board = three_blocks()
  expect board.add(pass((1, 1), 3, :served, 1))
  expect board.show(7) == "waiting 0, waiting 0, begun 1 by 1 at 0"
  board.change_need(7, 3, :forward, 1)
  expect board.show(7) == "waiting 0 skipped, waiting 0 skipped, collected 1 by 1 at 0"
}

test "lifts in a gap don't count toward a lower need" {
  var board = board_of([entry(1, 3)])
  expect board.add(pass((1, 1), 1, :in_gap, 5))
  board.change_need(1, 1, :forward, 1)
  expect board.show() == "unsure 0 by 1 at 0"

  board = board_of([entry(1, 3)])
  expect board.add(pass((1, 1), 1, :in_gap, 5)) and board.add(pass((1, 2), 1, :served, 1))
  expect board.show() == "unsure 1 by 1 at 0"
  board.change_need(1, 1, :forward, 1)
  expect board.show() == "collected 1 by 1 at 0"
}

test "a change of need is for just the entry with its route, block and side" {
  var board = two_routes()
  for block in [1, 2] {
    expect board.add(pass((1, block), block, :served, 1))
    expect board.add(pass((2, block), block, :served, 1).backward())
  }

  expect board.add(pass((1, 5), 5, :served, 4))
  expect board.show(7) == "begun 1 by 1 at 0, begun 2 by 1 at 0"
  expect board.show(3) == "begun 1 by 2 at 0"

  before = board.route(7)
  board.change_need(3, 1, :backward, 1)
  expect board.show(3) == "collected 1 by 2 at 0" and board.route(7) == before

  board.change_need(7, 2, :either, 2)
  expect board.show(7) == "begun 1 by 1 at 0 skipped, collected 2 by 1 at 0"
  expect board.needs(7) == [2, 2] and board.show_extras() == "5 forward 4"
}

test "a refused change of need changes nothing, and nor does the need that an entry has" {
  var board = two_routes()
  expect board.change_need(9, 1, :forward, 1) fails :unknown_route
  expect board.change_need(7, 5, :forward, 1) fails :unknown_entry
  expect board.change_need(7, 1, each(:backward, :either), 1) fails :unknown_entry
  expect board.change_need(7, 2, each(:forward, :backward), 1) fails :unknown_entry
  expect board.change_need(7, 1, :forward, each(0, -1, Int.min_value())) fails :low_need
  board.change_need(7, 1, :forward, 2)
  expect board.answers() == two_routes().answers()
}

test "a collected entry's need can be raised as far as its lifts, and no further" {
  var board = board_of([entry(1, 2), entry(2, 2)])
  board.serve(2, 4)
  for need in [1, 3, 4, 4] {
    board.change_need(1, 2, :forward, need)
    expect board.show() == "waiting 0 skipped, collected 4 by 1 at 0" and board.needs() == [2, need]

    before = board.answers()
    expect board.change_need(1, 2, :forward, 5) fails :already_collected
    expect board.answers() == before
  }
}

test "an uncollected entry can be given any need, but stays collected once a lower one is met" {
  var board = board_of([entry(1, 2)])
  board.serve(1)
  board.change_need(1, 1, :forward, Int.max_value())
  expect board.show() == "begun 1 by 1 at 0" and board.needs() == [Int.max_value()]
  board.change_need(1, 1, :forward, 1)
  expect board.change_need(1, 1, :forward, 2) fails :already_collected
  expect board.show() == "collected 1 by 1 at 0" and board.needs() == [1]
}
