// How a trail follows a move, with the rules on turns. Drift and backing up look alike, so the
// reports only show which way a truck faces once it has gone farther than it could drift.
//
// - A turn is in doubt until the truck is that far from it. It's taken back if the truck goes on
//   again first, or if the path ends. If a signal gap begins first, the turn belongs in the gap.
// - A turn belongs in the gap before it, too, until the truck is that far from where the gap ended.
// - A turn begins the path again, until the truck is that far from where the path began.

part of trail

// Something that's in doubt until the truck has gone far from `place`.
type Doubt<Subject> { place: Point, subject: Subject }

// `leg` is the index of the leg that the turn ends, and `was_partial` is what that was without it.
type Turn { leg: Size, was_partial: Bool }

// `place` is where the truck was last seen. The subject of `start` is when the path began, and that
// of `gap` is the time that's given to turns in the gap.
type Doubts {
  place: Point,
  start: Doubt<Moment>?,
  gap: Doubt<Moment>? = none,
  turn: Doubt<Turn>? = none,
}

spec fn Doubts.are_about(self, finished: [Leg], current: Leg) -> Bool {
  first = if finished.size == 0 { current } else { finished[0] }
  (if @start is some(start) { start.subject == first.entered })
    and if @turn is some(turn) { turn.subject.leg <= finished.size }
}

// Returns the doubts of a path that begins at this place and time.
fn Doubts.new(place: Point, began: Moment) -> Doubts {
  Doubts { place, start: Doubt { place, subject: began } }
}

// Records that the truck has been at this place, which ends each doubt that it's far from.
fn Doubts.move_to(edit self, place: Point, drift: F64) {
  @place = place
  end_if_far(edit @start, place, drift)
  end_if_far(edit @gap, place, drift)
  end_if_far(edit @turn, place, drift)
}

fn end_if_far<Subject>(edit doubt: Doubt<Subject>?, place: Point, drift: F64) {
  if doubt is some(open) and open.place.distance(place) > drift { doubt = none }
}

// Returns the index of the first leg that may yet turn out to be drift.
fn Doubts.first_leg(self) -> Size? {
  if @start is not none { 0 } else { @turn?.subject.leg }
}

// Records that the trail has lost this many legs from its front.
fn Doubts.drop_legs(edit self, count: Size) {
  if edit @turn is some(turn) { turn.subject.leg -= count }
}

// Returns the truck's place if it's at this spot, for telling a turn from drift. A spot stands for
// the street as far as halfway to the next, so the place is up to that much nearer to the report.
fn place_at(spot: Spot, fix: Fix, stop: Stop) -> Point {
  if stop.place() is some(middle) { return middle }
  (distance, most) = (spot.point.distance(fix.point), fix.spacing() / 2.0)
  if distance <= most { fix.point } else { spot.point.toward(fix.point, most / distance) }
}

// Returns the trail once the truck has made a move to one of the fix's spots.
pub fn Trail.after(
  self,
  move: Move,
  to: Spot,
  connections: Connections,
  fix: Fix,
  stop: Stop,
  crosses_gap: Bool,
) -> Trail {
  proved require connections.origin.is_same(@current.way) and @current.left < fix.at
  claim result.current.left == fix.at
  claim every settled: End? {
    if @follows(settled) { result.follows(settled) }
  }

  claim every network: Network {
    if @keeps_to(network) and connections.keeps_to(network) { result.keeps_to(network) }
  }

  place = place_at(to, fix, stop)
  var trail = self
  match move.kind {
    :same_way => trail.extend([], fix.at)
    :by_connection => {
      ways = connections.ways_to(to.way) else panic("the move has a connection")
      if ways.first() == @current.way.reversed() { trail.doubt_turn(@doubts.place) }
      trail.enter(ways, fix.at)
    }
    :turn_back => trail.turn_back(to, place, fix)
  }

  // This comes after the turn, since one move can both make a turn and go far enough to show it.
  trail.spot = to
  trail.doubts.move_to(place, fix.radius())

  // Nothing was seen in a gap, so a turn that was in doubt as it began belongs in it, however far
  // the move went. This comes last, since it changes the times of the legs that the move has added.
  if crosses_gap {
    halfway = @halfway_to(fix.at)
    if @doubts.turn is some(turn) { trail.end_legs_at(turn.subject.leg, halfway) }
    trail.doubts.gap = Doubt { place, subject: halfway }
  }

  trail
}

// Records that the truck has turned around on its block, and is now at this spot and place.
fn Trail.turn_back(edit self, to: Spot, place: Point, fix: Fix) {
  proved require @current.left < fix.at
  claim @current.left == fix.at
  claim every before: End? {
    if (old self).follows(before) { @follows(before) }
  }

  claim every network: Network {
    if (old self).keeps_to(network) { @keeps_to(network) }
  }

  back = @current.way.reversed() else panic("the spot is on the reverse way")
  is_midway = is_far_from_corner(min(@spot.remaining(), to.offset), fix.noise)

  // It turned at whichever of its two places is farther along. Getting there comes first, since
  // that may show which way it faced.
  farthest = if to.remaining() > @spot.offset { place } else { @doubts.place }
  @doubts.move_to(farthest, fix.radius())

  if @doubts.start is some(start) {
    @finished.clear()
    @current = Leg { way: back, entered: start.subject, left: fix.at, is_partial: is_midway }
    @doubts = Doubts(start.place, start.subject)
    return
  }

  leg = @finished.size
  @doubt_turn(farthest)
  if is_midway { @current.is_partial = true }
  @enter([back], fix.at)

  // If no turn is in doubt now, this one has only taken back the one before it.
  if is_midway and @doubts.turn is not none { @current.is_partial = true }
  if @doubts.gap is some(gap) { @end_legs_at(leg, gap.subject) }
}

// Records that the current leg is about to end in a turn at this place.
fn Trail.doubt_turn(edit self, place: Point) {
  if @doubts.turn is none {
    turn = Turn { leg: @finished.size, was_partial: @current.is_partial }
    @doubts.turn = Doubt { place, subject: turn }
  }
}

// Records that the truck has entered these ways. If it's back on the one that a doubted turn ended,
// it has gone on again, and so never turned.
fn Trail.enter(edit self, ways: [Way], now: Moment) {
  proved require leads_on(@current.way, ways) and @current.left < now
  claim @current.left == now
  claim every before: End? {
    if (old self).follows(before) { @follows(before) }
  }

  claim every network: Network {
    if (old self).keeps_to(network) and ways.all(way => network.has(way)) { @keeps_to(network) }
  }

  if @doubts.turn is some(turn)
      and @finished.get(turn.subject.leg) is some(leg)
      and ways.find(leg.way) is some(again) {
    @take_back_turn()
    @extend(ways[again + 1..], now)
  } else {
    @extend(ways, now)
  }
}

// Takes back the turn that's in doubt, if any, and all that came after it.
fn Trail.take_back_turn(edit self) {
  turn = @doubts.turn?.subject else return
  if @finished.get(turn.leg) is some(leg) {
    @current = Leg { ..leg, left: @current.left, is_partial: turn.was_partial }
  }

  @finished.truncate(turn.leg)
  @doubts.turn = none
}
