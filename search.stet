// Finds the best clear ways from one waypoint to the next, by an A* search. A way's score is the
// total of its legs' scores, and the best way has the least.

import ./bounds { Bounds }
import ./leeway { Leeway, Role }
import ./leg { clear_leg }
import ./obstacles { Circle }
import ./pose { Pose }
import ./screen { Screen, Site }
import ./slack { Limits, rounding_among }

// The best way to one of a waypoint's poses. `previous` is the position of the way that it
// continues, among those to the waypoint before, and `passed` has the passing places since then.
internal data Way { pose: Pose, score: F64, previous: Size, passed: List<Pose> }

type Node {
  site: Site,
  role: Role,

  // No way on from here to the next waypoint scores less than this.
  left: F64,

  // The best way here that's been found. A start has no `previous`.
  score: F64 = F64.infinity(),
  previous: Size? = none,

  // The legs from this many of the sources have been tried. None of the rest gives a better way
  // than `hope`, which is none if they can't match the way that's been found.
  tried: Size = 0,
  hope: F64? = none,
}

// The nodes are the starts, the passing places and the ends, in that order, which settles ties.
// Those in `open` may still be reached by a better way, and `sources` are the starts and the
// passing places that are settled.
type Search {
  circles: [Circle],
  limits: Limits,
  bounds: Bounds,
  screen: Screen,
  nodes: List<Node>,
  open: List<Size>,
  sources: List<Size>,
}

// Returns the best way to each of the ends that can be reached, in their order. If the route
// ends there, only the best of them all is needed.
internal fn best_ways(
  starts: [Way],
  places: [Pose],
  ends: [Pose],
  is_last: Bool,
  circles: [Circle],
  limits: Limits,
) -> List<Way> {
  claim every way in result { is_among(way.pose, ends) }

  var search = Search.new(starts, places, ends, circles, limits)
  for start in 0..starts.size { search.add_source(start) }

  first_end = starts.size + places.size
  var reached = List<Size>()
  while reached.size < (if is_last { 1 } else { ends.size }) {
    settled = search.settle_next() else break
    if settled < first_end { search.add_source(settled) } else { reached.push(settled) }
  }

  reached.sorted().map(end => search.way_to(end, ends[end - first_end]))
}

internal spec fn is_among(pose: Pose, options: [Pose]) -> Bool {
  any option in options { identical(pose, option) }
}

fn Search.new(
  starts: [Way],
  places: [Pose],
  ends: [Pose],
  circles: [Circle],
  limits: Limits,
) -> Search {
  poses = starts.map(start => start.pose) + places + ends
  rounding = rounding_among(poses, limits.radius)
  bounds = Bounds { rounding }
  screen = Screen.new(circles, rounding, limits)
  left = bounds.to_goal(poses.map(pose => pose.position()), ends[0].position())
  var nodes = List.filled_by(poses.size, at => Node {
    site: screen.site(poses[at]),
    role: if starts.size <= at < starts.size + places.size { :passing_place } else { :waypoint },
    left: left[at],
  })

  for at, start in starts { nodes[at].score = start.score }
  open = List<Size>.filled_by(poses.size - starts.size, at => starts.size + at)
  Search { circles, limits, bounds, screen, nodes, open, sources: [] }
}

// Takes the most promising node out of the open ones, since no way to it can be better than the
// one that it has. Returns none if none of them can be reached.
fn Search.settle_next(edit self) -> Size? {
  var least = F64.infinity()
  for at in @open { least = min(least, @nodes[at].score + @nodes[at].left) }

  // The legs that have been put off only matter now if they could beat that.
  for i in 0..@open.size {
    at = @open[i]
    if @nodes[at].hope is some(hope) and hope + @nodes[at].left <= least {
      @try_legs_to(at)
      least = min(least, @nodes[at].score + @nodes[at].left)
    }
  }

  best = try @open.find_min_by(at => @nodes[at].score + @nodes[at].left)
  if @nodes[@open[best]].previous is none { none } else { @open.remove(best) }
}

// Lets ways go on from a node. Trying a leg is slow, so that's put off until it could matter.
fn Search.add_source(edit self, source: Size) {
  @sources.push(source)
  for at in @open {
    bound = @bound_by(source, at)
    if bound <= @nodes[at].score { @nodes[at].hope = min(bound, @nodes[at].hope else bound) }
  }
}

fn Search.try_legs_to(edit self, to: Size) {
  for i in reverse @nodes[to].tried..@sources.size { @try_leg(@sources[i], to) }
  @nodes[to].tried = @sources.size
  @nodes[to].hope = none
}

fn Search.try_leg(edit self, from: Size, to: Size) {
  (start, end) = (@nodes[from], @nodes[to])
  if @bound_by(from, to) > end.score { return }

  leeway = Leeway.between(start.role, end.role, @limits)
  if not @screen.allows(start.site, end.site, end.score - start.score, leeway.most_miss) { return }

  found = clear_leg(start.site.pose, end.site.pose, @circles, leeway) else return
  score = start.score + found.score
  if end.previous is some(rival) and (end.score, rival) < (score, from) { return }
  @nodes[to].score = score
  @nodes[to].previous = from
}

// No way to a node whose last leg starts at this other one scores less than this.
fn Search.bound_by(self, from: Size, to: Size) -> F64 {
  @nodes[from].score
    + @bounds.straight(@nodes[from].site.pose.position(), @nodes[to].site.pose.position())
}

fn Search.way_to(self, end: Size, pose: Pose) -> Way {
  var at = @nodes[end].previous else panic("it was reached")
  var passed = List<Pose>()
  while @nodes[at].previous is some(before) {
    passed.push(@nodes[at].site.pose)
    at = before
  }

  passed.reverse()
  Way { pose, score: @nodes[end].score, previous: at, passed }
}
