// Shortest routes for something that only moves forward and has a minimum turning radius.
//
// Lengths are in whatever unit the caller likes. Headings are in radians, from the x axis toward
// the y axis. What can be done with a route is in route.stet and route/.

pub module

import ./direct_route { has_leg_to_each, is_best_route, is_within_every_score }
import ./headings
import ./input
import ./leg
import ./obstacles
import ./piece
import ./pose
import ./route
import ./shortfall { is_too_short }
import ./slack { Limits }
import ./steered_route { first_touch, is_first_touch, is_steered, is_untouched, visits }

pub type Point = pose.Point
pub type Pose = pose.Pose
pub type Waypoint = headings.Waypoint
pub type Side = piece.Side
pub type Turn = piece.Turn
pub type Shape = piece.Shape
pub type Piece = piece.Piece
pub type Leg = leg.Leg
pub type Route = route.Route
pub type Circle = obstacles.Circle
pub type Hit = obstacles.Hit
pub type Problem = input.Problem
pub type Touch = input.Touch

// Returns the shortest route from one pose to another, which has a single leg.
//
// The tolerance is a distance, up to a hundredth of the radius. Poses that are out by a tenth of it
// or less cost no circle, since the pieces may miss the end by that distance to save one.
pub fn shortest(start: Pose, end: Pose, radius: F64, tolerance: F64 = 0.0) -> Route fails Problem {
  spec limits = Limits { radius, tolerance }
  claim succeeds
    == (input.is_good_radius(radius)
      and input.is_good_tolerance(tolerance, radius)
      and input.is_good_pose(start, radius)
      and input.is_good_pose(end, radius))
  claim if succeeds { result.is_planned_with(limits) and result.legs.size == 1 }
  claim if succeeds {
    identical(result.start, start.normalized()) and identical(result.end(), end.normalized())
  }

  claim if succeeds { result.legs[0].is_shortest(start, end, limits) }
  claim if succeeds { result.length() == result.legs[0].length() }
  claim if succeeds { result.waypoint_distances == [0.0, result.length()] }

  // This is the length that `through` claims to have compared, for each leg that it could take.
  claim if succeeds { result.length() == leg.spec_leg_length(start, end, limits) }

  given = input.checked_limits(radius, tolerance)
  input.check_pose(start, radius, :bad_start)
  input.check_pose(end, radius, :bad_end)
  route.of_shortest_legs([start, end], given)
}

// Returns the shortest route that visits the waypoints in order, with a leg between each pair.
//
// A waypoint with no heading gets one of `heading_count` that are evenly spaced, starting at 0. But
// in a row at the same point, it takes the nearest that's given before it there, or else after it.
// The time grows with the number of waypoints, and with the square of `heading_count`.
//
// Each leg has the tolerance that `shortest` describes. When the headings are chosen, one that uses
// it counts as its length plus twice the distance by which it misses its end. The route is refused
// if between any two waypoints it's still shorter than the straight line, by more than a hundredth
// of that plus three tolerances.
pub fn through(
  waypoints: [Waypoint],
  radius: F64,
  heading_count: Int = 32,
  tolerance: F64 = 0.0,
) -> Route fails Problem {
  spec limits = Limits { radius, tolerance }
  claim (succeeds or fails :too_short)
    == direct_route.is_good_input(waypoints, heading_count, limits)
  claim if succeeds {
    result.is_planned_with(limits) and has_leg_to_each(result, waypoints)
  }

  // No other combination of headings has a smaller score. With no tolerance, that's the length.
  claim if succeeds {
    choices = headings.allowed(waypoints, heading_count)
    is_best_route(result, choices, limits) and is_within_every_score(result, choices, limits)
  }

  // That best route is refused just when it's too short, which takes a tolerance.
  claim if succeeds {
    not is_too_short(waypoints, result.waypoint_distances, limits)
  }

  claim if fails :too_short {
    tolerance > 0.0 and direct_route.is_best_too_short(waypoints, heading_count, limits)
  }

  given = input.checked_limits(radius, tolerance)
  direct_route.check_waypoints(waypoints, heading_count, radius)
  direct = direct_route.best(waypoints, heading_count, given)
  if is_too_short(waypoints, direct.waypoint_distances, given) { fail :too_short }
  direct
}

// Returns a route that visits the waypoints in order, and touches none of the obstacles.
//
// That's the route that `through` gives, if it's clear. Otherwise it's the shortest by any headings
// and passing places, which lie on a ring about each obstacle, and each of which begins a new leg.
// The tolerance is also room that's kept from every obstacle. Between two passing places, that's
// all that it is.
pub fn around(
  waypoints: [Waypoint],
  radius: F64,
  circles: [Circle],
  heading_count: Int = 32,
  tolerance: F64 = 0.0,
) -> Route fails Problem {
  spec limits = Limits { radius, tolerance }
  claim if succeeds { result.is_planned_with(limits) and result.avoids(circles) }
  claim if succeeds {
    if result.is_clear_of(circles) returns is_clear { is_clear }
  }

  claim if succeeds {
    not is_too_short(waypoints, result.waypoint_distances, limits)
  }

  claim if succeeds {
    route.adds_up(result.legs, result.milestones, result.legs.size)
      and any stops: List<Size> { visits(result, waypoints, stops) }
  }

  // These say which route it is, or else which problem comes first.
  spec good_circles = circles.all(circle => input.is_good_circle(circle))
  claim if through(waypoints, radius, heading_count, tolerance) fails problem { fails (problem) }
  claim if through(waypoints, radius, heading_count, tolerance) returns usual {
    if not good_circles {
      fails :bad_obstacle(_)
    } else if usual.is_clear_of(circles) {
      succeeds and identical(result, usual)
    } else if is_untouched(usual, circles, limits, waypoints.size) {
      (succeeds and is_steered(result, waypoints, circles, limits))
        or fails :no_way(_)
        or (fails :too_short and tolerance > 0.0)
    } else {
      fails :waypoint_touches(touch) and is_first_touch(touch, usual, circles, limits)
    }
  }

  direct = through(waypoints, radius, heading_count, tolerance)
  if direct.is_clear_of(circles) { return direct }

  given = Limits { radius, tolerance }
  if first_touch(direct, circles, given) is some(touch) { fail :waypoint_touches(touch) }

  way = steered_route.best(waypoints, heading_count, circles, given)
  if is_too_short(waypoints, way.waypoint_distances, given) { fail :too_short }

  way
}
