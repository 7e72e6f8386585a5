// What each part of a route was planned with. That only varies along a route that was joined.

import ./slack { Limits, roomier }

// The start and each leg are checked against obstacles by their own limits, and `legs` is in step
// with the route's. `widest` has the largest radius and the largest tolerance of any part, even one
// that has been cut off. Joining and sampling go by that.
internal data RouteLimits { widest: Limits, start: Limits, legs: List<LegLimits> }

// These two differ where a leg's end was also the start of another route.
internal data LegLimits { pieces: Limits, end: Limits }

internal fn RouteLimits.uniform(limits: Limits, leg_count: Size) -> RouteLimits {
  legs = List.filled(leg_count, LegLimits { pieces: limits, end: limits })
  RouteLimits { widest: limits, start: limits, legs }
}

// Keeps the first few legs. If the last is cut short, its new end is checked as its pieces are.
internal fn RouteLimits.truncated(self, leg_count: Size, is_last_cut: Bool) -> RouteLimits {
  var legs = copy @legs[..leg_count]
  if is_last_cut { legs[leg_count - 1].end = legs[leg_count - 1].pieces }
  RouteLimits { widest: @widest, start: @start, legs }
}

internal fn RouteLimits.widest_with(self, next: RouteLimits) -> Limits {
  Limits {
    radius: max(@widest.radius, next.widest.radius),
    tolerance: max(@widest.tolerance, next.widest.tolerance),
  }
}

// A gap is one more leg, which ends at the next route's start. With none, the two routes share that
// pose, and it touches what it did in either.
internal fn RouteLimits.joined_to(take self, next: RouteLimits, has_gap: Bool) -> RouteLimits {
  @widest = @widest_with(next)
  if has_gap {
    @legs.push(LegLimits { pieces: @widest, end: next.start })
  } else if edit @legs.last() is some(last) {
    last.end = roomier(last.end, next.start)
  } else {
    @start = roomier(@start, next.start)
  }

  @legs.extend(next.legs)
  self
}

// The limits of the pose that a route has after this many legs.
internal spec fn RouteLimits.of_pose_after(self, count: Int) -> Limits {
  if 0 < count <= @legs.size { @legs[count - 1].end } else { @start }
}

internal spec fn RouteLimits.are_all(self, limits: Limits) -> Bool {
  identical(@widest, limits)
    and identical(@start, limits)
    and every leg in @legs { identical(leg.pieces, limits) and identical(leg.end, limits) }
}
