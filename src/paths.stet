// The plausible paths of one truck. This is the Viterbi algorithm, run a report at a time. Its
// states are the spots near each report, and it keeps the cheapest path to each. A cost is the
// negative logarithm of a likelihood.

import ./fix { Fix, fit_radius }
import ./moves { Move, Reach, move_between, weight_of }
import ./network { Direction, Network }
import ./routes { Routes }
import ./stop { Stop }
import ./trail { End, Leg, Trail, are_in, end_after, is_before, is_chain }

// A path is dropped once it costs this much more than the best one.
const beam = 14.0

// What a path pays to ignore a report. It's the misfit at the edge of the radius.
const stray_cost = fit_radius * fit_radius / 2.0

// What it pays to ignore its first report, or the first after a gap. That's less, since believing a
// wild one there costs just the move back from it.
const first_stray_cost = stray_cost / 2.0

type Path { trail: Trail, cost: F64 }

fn Path.last_seen(self) -> Moment { @trail.current.left }

// Paths with the same key can share a search for routes.
fn Path.search_key(self) -> (Int, Direction, Int, Moment) {
  way = @trail.current.way
  (way.block, way.direction, way.to, @last_seen())
}

spec fn Path.is_between(self, settled: End?, latest: Moment) -> Bool {
  @trail.follows(settled) and @trail.current.left <= latest
}

// `latest` is the time of the last fix, and `settled` is where the settled path has got to.
pub type Paths {
  alive: List<Path>,
  pub readonly latest: Moment,
  noise: F64,
  stop: Stop,
  pub readonly settled: ProofOnly<End?>,
}
  claim @alive.size > 0 and every path in @alive { path.is_between(@settled, @latest) }
  claim if @settled is some(end) { end.intersection is none or end.resumes == end.at }

pub spec fn Paths.keep_to(self, network: Network) -> Bool {
  every path in @alive { path.trail.keeps_to(network) }
}

// Whether no path has fit a report for longer than this.
pub spec fn Paths.are_unseen(self, now: Moment, longest: Duration) -> Bool {
  every path in @alive { now - path.last_seen() > longest }
}

pub fn Paths.were_seen_within(self, now: Moment, longest: Duration) -> Bool {
  @alive.any(path => now - path.last_seen() <= longest)
}

pub spec fn Paths.trails(self) -> [Trail] { @alive.map(path => path.trail) }

// Whether there's a leg that every path begins with, and has surely finished.
pub spec fn Paths.can_settle(self) -> Bool {
  first = @alive[0].trail.finished
  first.size > 0 and every path in @alive { path.trail.begins_with(first[..1]) }
}

pub fn Paths.new(fix: Fix, settled: ProofOnly<End?>) -> Paths {
  proved require if settled is some(end) {
    end.intersection is none and end.at < fix.at and end.resumes == fix.at
  }

  claim result.latest == fix.at and result.settled == settled
  claim every network: Network {
    if fix.is_in(network) { result.keep_to(network) }
  }

  stop = Stop(fix.point)
  alive =
    fix.spots.map(spot => Path { trail: Trail(spot, fix, stop, fix.at), cost: fix.misfit(spot) })
  Paths { alive, latest: fix.at, noise: fix.noise, stop, settled }
}

// How long ago a path may have last been seen, if it's to move to a fix, or to ignore it as a
// stray.
pub data Patience { to_move: Duration, to_ignore: Duration }

// Returns false, and changes nothing, if no path can go on, or no likely one ends a gap here.
pub fn Paths.advance(edit self, network: Network, fix: Fix, patience: Patience) -> Bool {
  proved require @latest < fix.at
  claim if result {
    @latest == fix.at and @settled == old @settled
  } else {
    identical(self, old self)
  }

  claim if (old self).keep_to(network) and fix.is_in(network) { @keep_to(network) }

  // The paths never end while one of them may still ignore a fix, or go on once all are overdue.
  claim result or (old self).are_unseen(fix.at, patience.to_ignore)
  claim if (old self).are_unseen(fix.at, max(patience.to_move, patience.to_ignore)) { not result }

  interval = fix.at - @latest
  weight = weight_of(interval)
  is_gap = interval > patience.to_ignore
  stop = if is_gap { Stop(fix.point) } else { @stop.after(fix.point, interval, fix.radius()) }
  arrivals = @arrivals(network, fix, stop, patience)
  var next = List<Path>()
  for arrival in take arrivals {
    var path = arrival else continue
    path.cost += weight * fix.misfit(path.trail.spot)
    next.push(path)
  }

  // A path within the radius can stay where it is, so only the others need to ignore the fix.
  // If none has moved they all may, so that a fault in the geometry can't end the paths early.
  has_moved = not next.is_empty()
  for path in @alive {
    invariant if @are_unseen(fix.at, max(patience.to_move, patience.to_ignore)) { next.size == 0 }
    invariant every other in next { other.is_between(@settled, fix.at) }
    invariant if @keep_to(network) and fix.is_in(network) {
      every other in next { other.trail.keeps_to(network) }
    }

    is_far = path.trail.spot.point.distance(fix.point) > fix.radius()
    unseen = fix.at - path.last_seen()
    if (is_far or not has_moved) and unseen <= patience.to_ignore {
      next.push(Path { ..path, cost: path.cost + weight * stray_cost })
    } else if has_moved and is_gap and unseen <= patience.to_move {
      // This is the first fix after a gap, which may be crossed to the second instead.
      next.push(Path { ..path, cost: path.cost + first_stray_cost })
    }
  }

  drop_unlikely(edit next)
  if next.is_empty() or (is_gap and next.all(path => path.last_seen() < fix.at)) { return false }
  @alive = next
  @stop = stop
  @latest = fix.at
  true
}

// Returns the cheapest path to each of the fix's spots that can be reached, without its misfit.
fn Paths.arrivals(self, network: Network, fix: Fix, stop: Stop, patience: Patience) -> List<Path?> {
  proved require @latest < fix.at
  claim are_between(result, @settled, fix.at)
  claim if @keep_to(network) and fix.is_in(network) { all_keep_to(result, network) }
  claim if @are_unseen(fix.at, max(patience.to_move, patience.to_ignore)) {
    result.all(arrival => arrival is none)
  }

  interval = fix.at - @latest
  var arrivals = List<Path?>.filled(fix.spots.size, none)

  // The fix that the paths began with may have been a stray, so they may begin at the second too.
  if @alive[0].trail.begins_at(@latest) and interval <= patience.to_ignore {
    arrivals = fix.spots.map(spot => some(Path {
      trail: Trail(spot, fix, stop, @latest),
      cost: first_stray_cost,
    }))
  }

  is_in_sight = @alive.any(path => fix.at - path.last_seen() <= patience.to_ignore)
  for group in @alive.chunks_by(path => path.search_key()) {
    invariant are_between(arrivals, @settled, fix.at)
    invariant if @keep_to(network) and fix.is_in(network) { all_keep_to(arrivals, network) }
    invariant if @are_unseen(fix.at, max(patience.to_move, patience.to_ignore)) {
      arrivals.all(arrival => arrival is none)
    }

    unseen = fix.at - group[0].last_seen()

    // A path that ignored the first fix after a gap is still crossing it, unless all are lost.
    is_crossing = is_in_sight and @latest - group[0].last_seen() > patience.to_ignore
    if unseen > patience.to_move and not is_crossing { continue }
    crosses_gap = unseen > patience.to_ignore
    reach = Reach(unseen, if crosses_gap { unseen } else { interval }, fix.noise)
    offer(group, network, fix, stop, reach, crosses_gap, edit arrivals, @settled)
  }

  arrivals
}

// Drops the paths that are beyond the beam, and measures the others' costs from the best one's.
fn drop_unlikely(edit paths: List<Path>) {
  claim (paths.size > 0) == (old paths.size > 0)

  lowest = paths.min_by(path => path.cost)?.cost else return

  // This is negated so that the best path stays even if its cost isn't a number.
  paths.retain(path => not (path.cost - lowest > beam))
  for edit path in paths { path.cost -= lowest }
}

// Removes and returns the finished legs that every path begins with.
pub fn Paths.settle(edit self) -> List<Leg> {
  // Nothing is settled that any path disagrees with, and no path is lost by it.
  claim @alive.size == old @alive.size
    and every path in old @alive { path.trail.begins_with(result) }

  // And nothing that they all agree on is held back.
  claim not @can_settle()

  claim is_chain(old @settled, result) and @settled == end_after(old @settled, result)
  claim @latest == old @latest
  claim every network: Network {
    if (old self).keep_to(network) { @keep_to(network) and are_in(result, network) }
  }

  var count = @alive[0].trail.sure()
  for i, path in @alive {
    invariant every other in @alive[..i] {
      other.trail.begins_with(@alive[0].trail.finished[..count])
    }

    invariant count == @alive[0].trail.sure() or any other in @alive {
      other.trail.sure() == count
        or (other.trail.sure() > count
          and other.trail.finished[count] != @alive[0].trail.finished[count])
    }

    count = min(count, path.trail.shared_with(@alive[0].trail))
  }

  legs = copy @alive[0].trail.finished[..count]
  for edit path in @alive { path.trail.drop_first(count) }
  @settled = proof_only(end_after(@settled, legs))
  legs
}

// Returns the rest of the likeliest path, for when no more evidence can come.
pub fn Paths.end(self) -> List<Leg> {
  claim is_chain(@settled, result) and result.size > 0
  claim is_before(@settled, result[result.size - 1].left)
    and result[result.size - 1].left <= @latest
  claim any path in @alive { result[result.size - 1].left == path.last_seen() }
  claim every network: Network {
    if @keep_to(network) { are_in(result, network) }
  }

  best = @alive.min_by(path => path.cost) else panic("there's always a path")
  (copy best.trail).end(@noise)
}

// Offers each spot the cheapest continuation of a group of paths, and keeps it if it beats that
// spot's arrival so far. The paths were all last seen on one way at one time, so they can share a
// search for routes.
fn offer(
  group: [Path],
  network: Network,
  fix: Fix,
  stop: Stop,
  reach: Reach,
  crosses_gap: Bool,
  edit arrivals: [Path?],
  settled: ProofOnly<End?>,
) {
  proved require every path in group { path.trail.follows(settled) and path.last_seen() < fix.at }
  proved require every path in group { path.trail.current.way.is_same(group[0].trail.current.way) }
  proved require are_between(arrivals, settled, fix.at)
  claim are_between(arrivals, settled, fix.at)
  claim if all_keep_to(old arrivals, network) and group.all(path => path.trail.keeps_to(network)) {
    all_keep_to(arrivals, network)
  }

  origin = group[0].trail.current.way
  farthest = group.map(path => path.trail.spot.point.distance(fix.point)).max()
    else panic("a group has paths")
  routes = Routes(network, origin, reach.longest_drive(farthest + fix.radius()))

  for i, spot in fix.spots {
    route = routes.to(spot.way)
    var best: (Size, Move)? = none, lowest = arrivals[i]?.cost
    for j, path in group {
      move = move_between(path.trail.spot, spot, route) else continue
      cost = path.cost + (reach.cost(path.trail.spot, spot, move) else continue)
      if lowest is some(rival) and rival <= cost { continue }
      (best, lowest) = ((j, move), cost)
    }

    if best is some((j, move)) and lowest is some(cost) {
      trail = group[j].trail.after(move, spot, routes, fix, stop, crosses_gap)
      arrivals[i] = Path { trail, cost }
    }
  }
}

spec fn all_keep_to(arrivals: [Path?], network: Network) -> Bool {
  every arrival in arrivals {
    if arrival is some(path) { path.trail.keeps_to(network) }
  }
}

spec fn are_between(arrivals: [Path?], settled: End?, latest: Moment) -> Bool {
  every arrival in arrivals {
    if arrival is some(path) { path.is_between(settled, latest) }
  }
}
