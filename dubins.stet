// Shortest routes for something that only moves forward and has a minimum turning radius.
//
// Lengths are in whatever unit the caller likes. Headings are in radians, from the x axis toward
// the y axis.

pub module

part proofs/dubins

import ./detour
import ./headings
import ./input
import ./leg
import ./obstacles
import ./piece
import ./pose
import ./route
import ./shortfall { is_too_short }
import ./slack { Limits }
import ./steered_route { first_touch, is_first_touch, is_steered, is_untouched, visits }

pub type Point = pose.Point
pub type Pose = pose.Pose
pub type Waypoint = headings.Waypoint
pub type Side = piece.Side
pub type Turn = piece.Turn
pub type Shape = piece.Shape
pub type Piece = piece.Piece
pub type Leg = leg.Leg
pub type Route = route.Route
pub type Circle = obstacles.Circle
pub type Hit = obstacles.Hit
pub type Problem = input.Problem
pub type Touch = input.Touch

// Returns the shortest route from one pose to another, which has a single leg.
//
// The tolerance is a distance, up to a hundredth of the radius. Poses that are out by a tenth of it
// or less cost no circle, since the pieces may miss the end by that distance to save one.
pub fn shortest(start: Pose, end: Pose, radius: F64, tolerance: F64 = 0.0) -> Route fails Problem {
  spec limits = Limits { radius, tolerance }
  claim succeeds
    == (input.is_good_radius(radius)
      and input.is_good_tolerance(tolerance, radius)
      and input.is_good_pose(start, radius)
      and input.is_good_pose(end, radius))
  claim if succeeds {
    result.is_planned_with(limits) and result.tolerance == tolerance and result.legs.size == 1
  }

  claim if succeeds {
    identical(result.start, start.normalized()) and identical(result.end(), end.normalized())
  }

  claim if succeeds { result.legs[0].is_shortest(start, end, limits) }
  claim if succeeds { result.length() == result.legs[0].length() }
  claim if succeeds { result.waypoint_distances == [0.0, result.length()] }

  // This is the length that `through` claims to have compared, for each leg that it could take.
  claim if succeeds { result.length() == leg.spec_leg_length(start, end, limits) }

  input.check_radius(radius)
  input.check_tolerance(tolerance, radius)
  input.check_pose(start, radius, :bad_start)
  input.check_pose(end, radius, :bad_end)
  route.of_shortest_legs([start, end], Limits { radius, tolerance })
}

// Returns the shortest route that visits the waypoints in order, with a leg between each pair.
//
// A waypoint with no heading gets one of `heading_count` that are evenly spaced, starting at 0. But
// in a row at the same point, it takes the nearest that's given before it there, or else after it.
// The time grows with the number of waypoints, and with the square of `heading_count`.
//
// Each leg has the tolerance that `shortest` describes. When the headings are chosen, one that uses
// it counts as its length plus twice the distance by which it misses its end. The route is refused
// if between any two waypoints it's still shorter than the straight line, by more than a hundredth
// of that plus three tolerances.
pub fn through(
  waypoints: [Waypoint],
  radius: F64,
  heading_count: Int = 32,
  tolerance: F64 = 0.0,
) -> Route fails Problem {
  spec limits = Limits { radius, tolerance }
  claim (succeeds or fails :too_short)
    == (input.is_good_radius(radius)
      and input.is_good_tolerance(tolerance, radius)
      and 1 <= heading_count <= 1 << 48
      and waypoints.size > 0
      and every waypoint in waypoints {
        every option in headings.poses_at(waypoint, heading_count) {
          input.is_good_pose(option, radius)
        }
      })

  claim if succeeds {
    result.is_planned_with(limits)
      and result.tolerance == tolerance
      and result.legs.size == waypoints.size - 1
  }

  claim if succeeds { headings.is_at(result.start, waypoints[0]) }
  claim if succeeds {
    every i, leg in result.legs { headings.is_at(leg.end, waypoints[i + 1]) }
  }

  claim if succeeds {
    identical(result.waypoint_distances, [0.0] + result.milestones)
  }

  // The route takes one of the allowed poses at each waypoint, and no other combination has a
  // smaller score. With no tolerance, that's its length.
  claim if succeeds {
    is_best_route(result, headings.allowed(waypoints, heading_count), limits)
  }

  claim if succeeds {
    allowed = headings.allowed(waypoints, heading_count)
    every rival: List<Size> {
      if headings.is_combination(allowed, rival) {
        result.length() <= headings.score_to(allowed, rival, limits, waypoints.size - 1)
      }
    }
  }

  // That best route is refused just when it's too short, which takes a tolerance.
  claim if succeeds {
    not is_too_short(waypoints, result.waypoint_distances, limits)
  }

  claim if fails :too_short {
    tolerance > 0.0 and any best: Route {
      is_best_route(best, headings.allowed(waypoints, heading_count), limits)
        and is_too_short(waypoints, best.waypoint_distances, limits) returns _
        and is_too_short(waypoints, best.waypoint_distances, limits)
    }
  }

  input.check_radius(radius)
  input.check_tolerance(tolerance, radius)
  if not (1 <= heading_count <= input.most_list_items) { fail :bad_heading_count }
  if waypoints.is_empty() { fail :no_waypoints }

  // Each is checked alone, so that a bad heading isn't blamed on a repeat that takes it.
  for index, waypoint in waypoints {
    for option in headings.poses_at(waypoint, heading_count) {
      input.check_pose(option, radius, :bad_waypoint(index))
    }
  }

  choices = headings.choices_at(waypoints, heading_count)
  picks = headings.best_combination(choices, Limits { radius, tolerance })
  picked = List.filled_by(picks.size, stop => choices[stop][picks[stop]])

  // This step keeps the proof that each waypoint is visited quick.
  prove every stop, chosen in picked { headings.is_at(chosen.normalized(), waypoints[stop]) }
  direct = route.of_shortest_legs(picked, Limits { radius, tolerance })
  prove identical(choices, headings.allowed(waypoints, heading_count))
  proof has_length_of_picks(direct, choices, picks, limits, choices.size - 1)
  prove is_best_route(direct, choices, limits)
  if is_too_short(waypoints, direct.waypoint_distances, Limits { radius, tolerance }) {
    fail :too_short
  }

  direct
}

// Returns a route that visits the waypoints in order, and touches none of the obstacles.
//
// That's the route that `through` gives, if it's clear. Otherwise it's the shortest by any headings
// and passing places, which lie on a ring about each obstacle, and each of which begins a new leg.
// The tolerance is also room that's kept from every obstacle. Between two passing places, that's
// all that it is.
pub fn around(
  waypoints: [Waypoint],
  radius: F64,
  circles: [Circle],
  heading_count: Int = 32,
  tolerance: F64 = 0.0,
) -> Route fails Problem {
  spec limits = Limits { radius, tolerance }
  claim if succeeds {
    result.is_planned_with(limits) and result.tolerance == tolerance
  }

  claim if succeeds {
    not is_too_short(waypoints, result.waypoint_distances, Limits { radius, tolerance })
  }

  claim if succeeds { result.avoids(circles) }
  claim if succeeds {
    if result.is_clear_of(circles) returns is_clear { is_clear }
  }

  claim if succeeds {
    route.adds_up(result.legs, result.milestones, result.legs.size)
  }

  claim if succeeds {
    any stops: List<Size> { visits(result, waypoints, stops) }
  }

  spec good_circles = circles.all(circle => input.is_good_circle(circle))
  claim if through(waypoints, radius, heading_count, tolerance) fails problem { fails (problem) }
  claim if through(waypoints, radius, heading_count, tolerance) returns usual {
    if not good_circles {
      fails :bad_obstacle(_)
    } else if usual.is_clear_of(circles) {
      succeeds and identical(result, usual)
    } else if is_untouched(usual, circles, limits, waypoints.size) {
      (succeeds and is_steered(result, waypoints, circles, limits))
        or fails :no_way(_)
        or (fails :too_short and tolerance > 0.0)
    } else {
      fails :waypoint_touches(touch) and is_first_touch(touch, usual, circles, limits)
    }
  }

  direct = through(waypoints, radius, heading_count, tolerance)
  if direct.is_clear_of(circles) { return direct }

  if first_touch(direct, circles, Limits { radius, tolerance }) is some(touch) {
    fail :waypoint_touches(touch)
  }

  way = steered_route.best(waypoints, heading_count, circles, Limits { radius, tolerance })
  if is_too_short(waypoints, way.waypoint_distances, Limits { radius, tolerance }) {
    fail :too_short
  }

  way
}

// Whether a route takes the poses that score least and win ties, and lists the distance to each.
spec fn is_best_route(direct: Route, choices: [List<Pose>], limits: Limits) -> Bool {
  opaque
  direct.is_planned_with(limits)
    and identical(direct.waypoint_distances, [0.0] + direct.milestones)
    and any taken: List<Size> {
      follows(direct, choices, taken, limits)
        and headings.scores_least(choices, taken, limits)
        and headings.wins_ties(choices, taken, limits)
        and if limits.tolerance == 0.0 {
          direct.length() == headings.score_to(choices, taken, limits, choices.size - 1)
        }
    }
}

// Whether a route links the poses that were picked by the shortest legs, and adds those up.
spec fn follows(direct: Route, choices: [List<Pose>], picks: [Size], limits: Limits) -> Bool {
  headings.is_combination(choices, picks)
    and direct.legs.size == choices.size - 1
    and identical(direct.start, choices[0][picks[0]].normalized())
    and route.adds_up(direct.legs, direct.milestones, direct.legs.size)
    and every i, section in direct.legs {
      (from, to) = (choices[i][picks[i]], choices[i + 1][picks[i + 1]])
      identical(section.end, to.normalized())
        and section.is_shortest(from, to, limits)
        and section.length() == leg.spec_leg_length(from, to, limits)
    }
}
