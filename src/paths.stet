// The plausible paths of one truck. This is the Viterbi algorithm, run a report at a time. Its
// states are the spots near each report, and it keeps the cheapest path to each. A cost is the
// negative logarithm of a likelihood.
//
// Whether there's a gap before a fix depends on what it's measured from:
// - From the report before it, which is a signal gap.
// - From the latest fix that the paths took. That's the same, unless they took a report as lost, in
//   which case their gap goes on past it.
// - From when one path was last seen. That's earlier again if the path has ignored a fix.

import ./connections { Connections }
import ./fix { Fix, fit_radius }
import ./ledger { Cause }
import ./moves { Move, Reach, move_between, weight_of }
import ./network { Direction, Network }
import ./settings { Settings }
import ./stop { Stop }
import ./trail { End, Leg, Trail, are_in, end_after, is_before, is_chain }

// A path is dropped once it costs this much more than the best one.
const beam = 14.0

// What a path pays to ignore a report. It's the misfit at the edge of the radius.
const stray_cost = fit_radius * fit_radius / 2.0

// What it pays to ignore its first report, or the first after a gap. That's less, since believing a
// wild one there costs just the move back from it.
const first_stray_cost = stray_cost / 2.0

type Path { trail: Trail, cost: F64 }

fn Path.last_seen(self) -> Moment { @trail.current.left }

// Paths with the same key can share a search for connections.
fn Path.search_key(self) -> (Int, Direction, Int, Moment) {
  way = @trail.current.way
  (way.block, way.direction, way.to, @last_seen())
}

spec fn Path.is_between(self, settled: End?, latest: Moment) -> Bool {
  @trail.follows(settled) and @trail.current.left <= latest
}

// `latest` is the time of the last fix that the paths took, and `settled` is where the settled path
// has got to.
pub type Paths {
  alive: List<Path>,
  pub readonly latest: Moment,
  noise: F64,
  stop: Stop,
  pub readonly settled: ProofOnly<End?>,
}
  claim @alive.size > 0 and every path in @alive { path.is_between(@settled, @latest) }
  claim if @settled is some(end) { end.intersection is none or end.resumes == end.at }

pub spec fn Paths.keep_to(self, network: Network) -> Bool {
  every path in @alive { path.trail.keeps_to(network) }
}

// Whether no path has fit a report for longer than this.
pub spec fn Paths.are_unseen(self, now: Moment, longest: Duration) -> Bool {
  every path in @alive { now - path.last_seen() > longest }
}

// Whether it's too late for any path to go on, even by filling in a gap.
spec fn Paths.are_overdue(self, now: Moment, settings: Settings) -> Bool {
  @are_unseen(now, settings.longest_silence)
    and (now - @latest <= settings.longest_silence or @are_unseen(now, settings.longest_bridge))
}

fn Paths.were_seen_within(self, now: Moment, longest: Duration) -> Bool {
  @alive.any(path => now - path.last_seen() <= longest)
}

pub spec fn Paths.trails(self) -> [Trail] { @alive.map(path => path.trail) }

// Whether there's a leg that every path begins with, and has surely finished.
pub spec fn Paths.can_settle(self) -> Bool {
  first = @alive[0].trail.finished
  first.size > 0 and every path in @alive { path.trail.begins_with(first[..1]) }
}

pub fn Paths.new(fix: Fix, settled: ProofOnly<End?>) -> Paths {
  proved require if settled is some(end) {
    end.intersection is none and end.at < fix.at and end.resumes == fix.at
  }

  claim result.latest == fix.at and result.settled == settled
  claim every network: Network {
    if fix.is_in(network) { result.keep_to(network) }
  }

  stop = Stop(fix.point)
  alive =
    fix.spots.map(spot => Path { trail: Trail(spot, fix, stop, fix.at), cost: fix.misfit(spot) })
  Paths { alive, latest: fix.at, noise: fix.noise, stop, settled }
}

// What the paths made of a fix. If they took it as lost, it may be wild, and their gap goes on
// until the next.
pub type Outcome = went_on | took_as_lost | ended(Cause)

// `previous` is the time of the report before this one, even if that was taken as lost.
pub fn Paths.advance(
  edit self,
  network: Network,
  fix: Fix,
  previous: Moment,
  settings: Settings,
) -> Outcome {
  proved require @latest < fix.at
  claim if result == :went_on {
    @latest == fix.at and @settled == old @settled
  } else {
    identical(self, old self)
  }

  claim if (old self).keep_to(network) and fix.is_in(network) { @keep_to(network) }

  // The paths always go on while one of them may still ignore a fix, and never once all are
  // overdue.
  claim result == :went_on or (old self).are_unseen(fix.at, settings.longest_silence)
  claim if (old self).are_overdue(fix.at, settings) { result != :went_on }

  // If they don't go on, they end, unless the fix ends a signal gap that could still be filled in.
  claim if result != :went_on {
    (result == :took_as_lost)
      == (fix.at - previous > settings.longest_silence
        and not @are_unseen(fix.at, settings.longest_bridge))
  }

  claim if result is :ended(cause) {
    (cause == :signal_gap) == (fix.at - @latest > settings.longest_silence)
  }

  ends_gap = settings.is_gap(@latest, fix.at)
  stop = if ends_gap {
    Stop(fix.point)
  } else {
    @stop.after(fix.point, fix.at - @latest, fix.radius())
  }

  next = @continuations(network, fix, stop, settings)

  // A gap is only over once some likely path has reached a fix.
  if next.any(path => not ends_gap or path.last_seen() == fix.at) {
    @alive = next
    @stop = stop
    @latest = fix.at
    :went_on
  } else if settings.is_gap(previous, fix.at)
      and @were_seen_within(fix.at, settings.longest_bridge) {
    :took_as_lost
  } else {
    :ended(if ends_gap { :signal_gap } else { :no_fit })
  }
}

// Returns the likely ways for the paths to go on, by moving to the fix or by ignoring it.
fn Paths.continuations(
  self,
  network: Network,
  fix: Fix,
  stop: Stop,
  settings: Settings,
) -> List<Path> {
  proved require @latest < fix.at
  claim every path in result { path.is_between(@settled, fix.at) }
  claim if @keep_to(network) and fix.is_in(network) {
    every path in result { path.trail.keeps_to(network) }
  }

  claim result.size > 0 or @are_unseen(fix.at, settings.longest_silence)
  claim if @are_overdue(fix.at, settings) { result.size == 0 }

  weight = weight_of(fix.at - @latest)
  arrivals = @arrivals(network, fix, stop, settings)
  var next = List<Path>()
  next.reserve(arrivals.size)
  for arrival in take arrivals {
    var path = arrival else continue
    path.cost += weight * fix.misfit(path.trail.spot)
    next.push(path)
  }

  has_moved = not next.is_empty()
  for path in @alive {
    invariant if @are_overdue(fix.at, settings) { next.size == 0 }
    invariant every other in next { other.is_between(@settled, fix.at) }
    invariant if @keep_to(network) and fix.is_in(network) {
      every other in next { other.trail.keeps_to(network) }
    }

    if settings.is_gap(@latest, fix.at) {
      // This is the first fix after a gap, which may be crossed to the second instead.
      if has_moved and settings.can_bridge(path.last_seen(), fix.at) {
        next.push(Path { ..path, cost: path.cost + first_stray_cost })
      }
    } else if not settings.is_gap(path.last_seen(), fix.at) {
      // A path within the radius can stay where it is, so only the others need to ignore the fix.
      // If none has moved they all may, so that a fault in the geometry can't end the paths early.
      if not has_moved or path.trail.spot.point.distance(fix.point) > fix.radius() {
        next.push(Path { ..path, cost: path.cost + weight * stray_cost })
      }
    }
  }

  drop_unlikely(edit next)
  next
}

// Returns the cheapest path to each of the fix's spots that can be reached, without its misfit.
fn Paths.arrivals(self, network: Network, fix: Fix, stop: Stop, settings: Settings) -> List<Path?> {
  proved require @latest < fix.at
  claim are_between(result, @settled, fix.at)
  claim if @keep_to(network) and fix.is_in(network) { all_keep_to(result, network) }
  claim if @are_overdue(fix.at, settings) { result.all(arrival => arrival is none) }

  var arrivals = List<Path?>.filled(fix.spots.size, none)

  // The fix that the paths began with may have been a stray, so they may begin at the second too.
  if @alive[0].trail.begins_at(@latest) and not settings.is_gap(@latest, fix.at) {
    arrivals = fix.spots.map(spot => some(Path {
      trail: Trail(spot, fix, stop, @latest),
      cost: first_stray_cost,
    }))
  }

  for group in @alive.chunks_by(path => path.search_key()) {
    invariant are_between(arrivals, @settled, fix.at)
    invariant if @keep_to(network) and fix.is_in(network) { all_keep_to(arrivals, network) }
    invariant if @are_overdue(fix.at, settings) { arrivals.all(arrival => arrival is none) }

    if @may_move(group[0], fix.at, settings) {
      @offer(group, network, fix, stop, settings, edit arrivals)
    }
  }

  arrivals
}

// Whether a path was seen lately enough to move to a fix at this time.
fn Paths.may_move(self, path: Path, now: Moment, settings: Settings) -> Bool {
  if settings.is_gap(@latest, now) { return settings.can_bridge(path.last_seen(), now) }
  if not settings.is_gap(path.last_seen(), now) { return true }

  // A path that ignored the first fix after a gap is still crossing it, unless all are lost.
  settings.is_gap(path.last_seen(), @latest) and @were_seen_within(now, settings.longest_silence)
}

// Drops the paths that are beyond the beam, and measures the others' costs from the best one's.
fn drop_unlikely(edit paths: List<Path>) {
  claim (paths.size > 0) == (old paths.size > 0)

  lowest = paths.min_by(path => path.cost)?.cost else return

  // This is negated so that the best path stays even if its cost isn't a number.
  paths.retain(path => not (path.cost - lowest > beam))
  for edit path in paths { path.cost -= lowest }
}

// Removes and returns the finished legs that every path begins with.
pub fn Paths.settle(edit self) -> List<Leg> {
  // Nothing is settled that any path disagrees with, and no path is lost by it.
  claim @alive.size == old @alive.size
    and every path in old @alive { path.trail.begins_with(result) }

  // And nothing that they all agree on is held back.
  claim not @can_settle()

  claim is_chain(old @settled, result) and @settled == end_after(old @settled, result)
  claim @latest == old @latest
  claim every network: Network {
    if (old self).keep_to(network) { @keep_to(network) and are_in(result, network) }
  }

  var count = @alive[0].trail.sure()
  for i, path in @alive {
    invariant every other in @alive[..i] {
      other.trail.begins_with(@alive[0].trail.finished[..count])
    }

    invariant count == @alive[0].trail.sure() or any other in @alive {
      other.trail.sure() == count
        or (other.trail.sure() > count
          and other.trail.finished[count] != @alive[0].trail.finished[count])
    }

    count = min(count, path.trail.shared_with(@alive[0].trail))
  }

  legs = copy @alive[0].trail.finished[..count]
  for edit path in @alive { path.trail.drop_first(count) }
  @settled = proof_only(end_after(@settled, legs))
  legs
}

// Returns the rest of the likeliest path, for when no more evidence can come.
pub fn Paths.end(self) -> List<Leg> {
  claim is_chain(@settled, result) and result.size > 0
  claim is_before(@settled, result[result.size - 1].left)
    and result[result.size - 1].left <= @latest
  claim any path in @alive { result[result.size - 1].left == path.last_seen() }
  claim every network: Network {
    if @keep_to(network) { are_in(result, network) }
  }

  best = @alive.min_by(path => path.cost) else panic("there's always a path")
  (copy best.trail).end(@noise)
}

// Offers each spot the cheapest continuation of a group of paths, and keeps it if it beats that
// spot's arrival so far. The paths were all last seen on one way at one time, so they can share a
// search for connections.
fn Paths.offer(
  self,
  group: [Path],
  network: Network,
  fix: Fix,
  stop: Stop,
  settings: Settings,
  edit arrivals: [Path?],
) {
  proved require every path in group { path.trail.follows(@settled) and path.last_seen() < fix.at }
  proved require every path in group { path.trail.current.way.is_same(group[0].trail.current.way) }
  proved require are_between(arrivals, @settled, fix.at)
  claim are_between(arrivals, @settled, fix.at)
  claim if all_keep_to(old arrivals, network) and group.all(path => path.trail.keeps_to(network)) {
    all_keep_to(arrivals, network)
  }

  (origin, last_seen) = (group[0].trail.current.way, group[0].last_seen())
  crosses_gap = settings.is_gap(last_seen, fix.at)
  unseen = fix.at - last_seen
  reach = Reach(unseen, if crosses_gap { unseen } else { fix.at - @latest }, fix.noise)
  farthest = group.map(path => path.trail.spot.point.distance(fix.point)).max()
    else panic("a group has paths")
  connections = Connections(network, origin, reach.longest_drive(farthest + fix.radius()))

  for i, spot in fix.spots {
    connection = connections.to(spot.way)
    var best: (Size, Move)? = none, lowest = arrivals[i]?.cost
    for j, path in group {
      move = move_between(path.trail.spot, spot, connection) else continue
      cost = path.cost + (reach.cost(path.trail.spot, spot, move) else continue)
      if lowest is some(rival) and rival <= cost { continue }
      (best, lowest) = ((j, move), cost)
    }

    if best is some((j, move)) and lowest is some(cost) {
      trail = group[j].trail.after(move, spot, connections, fix, stop, crosses_gap)
      arrivals[i] = Path { trail, cost }
    }
  }
}

spec fn all_keep_to(arrivals: [Path?], network: Network) -> Bool {
  every arrival in arrivals {
    if arrival is some(path) { path.trail.keeps_to(network) }
  }
}

spec fn are_between(arrivals: [Path?], settled: End?, latest: Moment) -> Bool {
  every arrival in arrivals {
    if arrival is some(path) { path.is_between(settled, latest) }
  }
}
