// A finished route, and its measurements. Each thing that's done with one has a file in route/.

part route/building, route/following, route/hits, route/joining, route/truncating, proofs/route

import ./detour { are_stops }
import ./input { Problem, check_distance, check_obstacles, is_good_circle, most_list_items }
import ./leeway { Leeway, Role }
import ./leg { Leg, clear_leg, empty_leg, length_of, shortest_leg, spec_leg_length }
import ./obstacles { Circle, Hit, Place, first_hit_on, is_no_later, is_on, misses }
import ./piece { Piece, standing_at }
import ./pose { Pose }
import ./route_limits { RouteLimits }
import ./slack { Limits, are_alike, roomier, rounding_of_length }

// `milestones` has the distance from the route's start to the end of each leg, and
// `waypoint_distances` has the distance to each of the caller's waypoints that it reaches.
//
// A joined route's parts may have different turning radii and tolerances. `radius` is then the
// smallest and `tolerance` the largest. Those two are for the caller to read, and the route's own
// methods go by `limits`.
pub type Route {
  pub readonly radius: F64,
  pub readonly tolerance: F64,
  pub readonly start: Pose,
  pub readonly legs: List<Leg>,
  pub readonly milestones: List<F64>,
  pub readonly waypoint_distances: List<F64>,
  limits: RouteLimits,
}
  claim @limits.legs.size == @legs.size and identical(@tolerance, @limits.widest.tolerance)
  claim @milestones.size == @legs.size
  claim every i in 0..@milestones.size { 0.0 <= milestone_before(@milestones, i) <= @milestones[i] }

  // The waypoints are listed in order, from 0, and none is beyond the end.
  claim @waypoint_distances.size > 0 and @waypoint_distances[0] == 0.0
  claim are_in_order(@waypoint_distances, milestone_before(@milestones, @legs.size))

  // No arc is tighter than the radius.
  claim 0.0 < @radius <= @limits.widest.radius
  claim every leg in @legs { leg.turns_between(@radius, @limits.widest.radius) }

  // Each leg begins exactly where the route had got to.
  claim @legs.is_empty() or is_same(@legs[0].start, @start)
  claim every i in 1..@legs.size { is_same(@legs[i].start, @legs[i - 1].end) }

pub Route is Equal

internal spec fn milestone_before(milestones: [F64], index: Int) -> F64 {
  if 0 < index <= milestones.size { milestones[index - 1] } else { 0.0 }
}

// Whether the first few milestones are the running totals of the legs' lengths.
internal spec fn adds_up(legs: [Leg], milestones: [F64], count: Int) -> Bool {
  count <= legs.size and count <= milestones.size and every i in 0..count {
    milestones[i] == milestone_before(milestones, i) + legs[i].length()
  }
}

spec fn are_in_order(distances: [F64], length: F64) -> Bool {
  every j in 0..distances.size {
    0.0 <= distances[j] <= length and every i in 0..j { distances[i] <= distances[j] }
  }
}

// Two poses may still differ in the sign of a zero.
spec fn is_same(a: Pose, b: Pose) -> Bool { identical(a, b) or a == b }

// Whether a route has just one turning radius, and every arc has exactly that.
internal spec fn Route.turns_at(self, radius: F64) -> Bool {
  @radius == radius
    and @limits.widest.radius == radius
    and every leg in @legs { leg.turns_at(radius) }
}

// Whether a route lists this radius and tolerance, turns at just that radius, and is checked
// against obstacles by them all along.
internal spec fn Route.is_planned_with(self, limits: Limits) -> Bool {
  @turns_at(limits.radius) and identical(@tolerance, limits.tolerance) and @limits.are_all(limits)
}

// Returns where the route is after this many legs.
internal fn Route.pose_after(self, count: Size) -> Pose {
  require count <= @legs.size

  if count == 0 { @start } else { @legs[count - 1].end }
}

pub fn Route.length(self) -> F64 {
  claim result == milestone_before(@milestones, @legs.size)
  claim every milestone in @milestones { 0.0 <= milestone <= result }

  @milestones.last() else 0.0
}

pub fn Route.end(self) -> Pose {
  claim identical(result, if @legs.is_empty() { @start } else { @legs[@legs.size - 1].end })

  @legs.last()?.end else @start
}

// Returns the arcs and lines of all the legs, in order.
pub fn Route.pieces(self) -> List<Piece> { @legs.flat_map(leg => leg.pieces) }

pub fn Route.is_empty(self) -> Bool {
  claim result == (@pieces().size == 0)
  claim result == every leg in @legs { leg.length() == 0.0 }

  @legs.all(leg => leg.pieces.is_empty())
}

// Returns the position of the leg that a distance falls in, and how far into that leg it is. A
// waypoint belongs to the later leg, so the route's end is in none.
fn Route.locate(self, distance: F64) -> (Size, F64)? {
  claim if distance >= @length() { result is none }
  claim every i in 0..@legs.size {
    from = milestone_before(@milestones, i)
    if from <= distance < @milestones[i] {
      result is some((index, rest)) and index == i and identical(rest, distance - from)
    }
  }

  index = @milestones.partition_point(milestone => milestone <= distance)
  if index == @legs.size { none } else { (index, distance - distance_to_leg(@milestones, index)) }
}

fn distance_to_leg(milestones: [F64], index: Size) -> F64 {
  if index == 0 { 0.0 } else { milestones[index - 1] }
}
