// Shortest routes for something that only moves forward and has a minimum turning radius.
//
// Lengths are in whatever unit the caller likes. Headings are in radians, from the x axis toward
// the y axis.

pub module

part proofs/dubins

import ./detour
import ./headings
import ./input
import ./leg
import ./obstacles
import ./piece
import ./pose
import ./route
import ./slack { Limits }

pub type Point = pose.Point
pub type Pose = pose.Pose
pub type Waypoint = headings.Waypoint
pub type Side = piece.Side
pub type Turn = piece.Turn
pub type Shape = piece.Shape
pub type Piece = piece.Piece
pub type Leg = leg.Leg
pub type Route = route.Route
pub type Circle = obstacles.Circle
pub type Hit = obstacles.Hit
pub type Problem = input.Problem
pub type Touch = input.Touch

// Returns the shortest route from one pose to another, which has a single leg.
//
// The tolerance is a distance, up to a hundredth of the radius. Poses that are out by a tenth of it
// or less cost no circle, since the pieces may miss the end by that distance to save one.
pub fn shortest(start: Pose, end: Pose, radius: F64, tolerance: F64 = 0.0) -> Route fails Problem {
  spec limits = Limits { radius, tolerance }
  claim succeeds
    == (input.is_good_radius(radius)
      and input.is_good_tolerance(tolerance, radius)
      and input.is_good_pose(start, radius)
      and input.is_good_pose(end, radius))
  claim if succeeds {
    result.radius == radius and result.tolerance == tolerance and result.legs.size == 1
  }

  claim if succeeds {
    identical(result.start, start.normalized()) and identical(result.end(), end.normalized())
  }

  claim if succeeds { result.legs[0].is_shortest(start, end, limits) }
  claim if succeeds { result.length() == result.legs[0].length() }
  claim if succeeds { result.waypoint_distances == [0.0, result.length()] }

  // This is the length that `through` claims to have compared, for each leg that it could take.
  claim if succeeds { result.length() == leg.cost(start, end, limits) }

  input.check_radius(radius)
  input.check_tolerance(tolerance, radius)
  input.check_pose(start, radius, :bad_start)
  input.check_pose(end, radius, :bad_end)
  route.joining([start, end], Limits { radius, tolerance })
}

// Returns the shortest route that visits the waypoints in order, with a leg between each pair.
//
// A waypoint with no heading gets one of `heading_count` that are evenly spaced, starting at 0. The
// time that this takes grows with the number of waypoints, and with the square of `heading_count`.
// Each leg has the tolerance that `shortest` describes.
pub fn through(
  waypoints: [Waypoint],
  radius: F64,
  heading_count: Int = 32,
  tolerance: F64 = 0.0,
) -> Route fails Problem {
  spec limits = Limits { radius, tolerance }
  claim succeeds
    == (input.is_good_radius(radius)
      and input.is_good_tolerance(tolerance, radius)
      and 1 <= heading_count <= 1 << 48
      and waypoints.size > 0
      and every waypoint in waypoints {
        every option in headings.poses_at(waypoint, heading_count) {
          input.is_good_pose(option, radius)
        }
      })

  claim if succeeds {
    result.radius == radius
      and result.tolerance == tolerance
      and result.legs.size == waypoints.size - 1
  }

  claim if succeeds { headings.is_at(result.start, waypoints[0]) }
  claim if succeeds {
    every i, leg in result.legs { headings.is_at(leg.end, waypoints[i + 1]) }
  }

  claim if succeeds {
    identical(result.waypoint_distances, [0.0] + result.milestones)
  }

  // The route takes one of the allowed poses at each waypoint, and no other combination is shorter.
  claim if succeeds {
    allowed = headings.allowed(waypoints, heading_count)
    any taken: List<Size> {
      follows(result, allowed, taken)
        and headings.wins_ties(allowed, taken, limits)
        and result.length() == headings.length_to(allowed, taken, limits, waypoints.size - 1)
    }
  }

  claim if succeeds {
    allowed = headings.allowed(waypoints, heading_count)
    every rival: List<Size> {
      if headings.is_combination(allowed, rival) {
        result.length() <= headings.length_to(allowed, rival, limits, waypoints.size - 1)
      }
    }
  }

  input.check_radius(radius)
  input.check_tolerance(tolerance, radius)
  if not (1 <= heading_count <= input.most_list_items) { fail :bad_heading_count }
  if waypoints.is_empty() { fail :no_waypoints }

  choices = waypoints.map(waypoint => headings.poses_at(waypoint, heading_count))
  for index, poses in choices {
    for option in poses { input.check_pose(option, radius, :bad_waypoint(index)) }
  }

  picks = headings.best_combination(choices, Limits { radius, tolerance })
  picked = List.filled_by(picks.size, stop => choices[stop][picks[stop]])

  // This step keeps the proof that each waypoint is visited quick.
  prove every stop, chosen in picked { headings.is_at(chosen.normalized(), waypoints[stop]) }
  joined = route.joining(picked, Limits { radius, tolerance })
  prove identical(choices, headings.allowed(waypoints, heading_count))
  proof has_length_of_picks(joined, choices, picks, choices.size - 1)
  joined
}

// Returns a route that visits the waypoints in order, and touches none of the obstacles.
//
// That's the route that `through` gives, if it's clear. Otherwise it's the shortest by any headings
// and passing places, which lie on a ring about each obstacle, and each of which begins a new leg.
// The tolerance is also room that's kept from every obstacle.
pub fn around(
  waypoints: [Waypoint],
  radius: F64,
  circles: [Circle],
  heading_count: Int = 32,
  tolerance: F64 = 0.0,
) -> Route fails Problem {
  direct = through(waypoints, radius, heading_count, tolerance)
  if direct.is_clear_of(circles) { return direct }

  limits = Limits { radius, tolerance }
  for index, waypoint in waypoints {
    standing = piece.standing_at(Pose { x: waypoint.x, y: waypoint.y, heading: 0.0 })
    if obstacles.first_touched(standing, circles, limits) is some(obstacle) {
      fail :waypoint_touches(Touch { waypoint: index, obstacle })
    }
  }

  choices = waypoints.map(waypoint => headings.poses_at(waypoint, heading_count))
  plan = detour.best_plan(choices, circles, limits)
  route.steering(plan.poses, plan.stops, circles, limits)
}

// Whether a route joins the poses that were picked by the shortest legs, and adds those up.
spec fn follows(joined: Route, choices: [List<Pose>], picks: [Size]) -> Bool {
  headings.is_combination(choices, picks)
    and joined.legs.size == choices.size - 1
    and identical(joined.start, choices[0][picks[0]].normalized())
    and route.adds_up(joined.legs, joined.milestones, joined.legs.size)
    and every i, section in joined.legs {
      (from, to) = (choices[i][picks[i]], choices[i + 1][picks[i + 1]])
      identical(section.end, to.normalized())
        and section.is_shortest(from, to, joined.limits())
        and section.length() == leg.cost(from, to, joined.limits())
    }
}
