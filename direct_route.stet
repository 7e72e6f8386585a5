// The workings of `through`, and the terms that its claims use.

part proofs/direct_route

import ./headings { Waypoint }
import ./input { Problem }
import ./leg
import ./pose { Pose }
import ./route { Route }
import ./shortfall { is_too_short }
import ./slack { Limits }

internal fn check_waypoints(waypoints: [Waypoint], heading_count: Int, radius: F64) fails Problem {
  if not (1 <= heading_count <= input.most_list_items) { fail :bad_heading_count }
  if waypoints.is_empty() { fail :no_waypoints }

  // Each is checked alone, so that a bad heading isn't blamed on a repeat that takes it.
  for index, waypoint in waypoints {
    for option in headings.poses_at(waypoint, heading_count) {
      input.check_pose(option, radius, :bad_waypoint(index))
    }
  }
}

// Returns the route with the least score that has one leg from each waypoint to the next.
internal fn best(waypoints: [Waypoint], heading_count: Size, limits: Limits) -> Route {
  proved require waypoints.size > 0, heading_count > 0
  proved require input.is_good_radius(limits.radius)
  proved require input.is_good_tolerance(limits.tolerance, limits.radius)

  spec allowed = headings.allowed(waypoints, heading_count)
  claim result.is_planned_with(limits) and has_leg_to_each(result, waypoints)
  claim is_best_route(result, allowed, limits) and is_within_every_score(result, allowed, limits)

  choices = headings.choices_at(waypoints, heading_count)
  picks = headings.best_combination(choices, limits)
  picked = List.filled_by(picks.size, stop => choices[stop][picks[stop]])

  // This step keeps the proof that each waypoint is visited quick.
  prove every stop, chosen in picked { headings.is_at(chosen.normalized(), waypoints[stop]) }
  direct = route.of_shortest_legs(picked, limits)
  proof has_length_of_picks(direct, choices, picks, limits, choices.size - 1)
  direct
}

internal spec fn is_good_input(waypoints: [Waypoint], heading_count: Int, limits: Limits) -> Bool {
  input.is_good_radius(limits.radius)
    and input.is_good_tolerance(limits.tolerance, limits.radius)
    and 1 <= heading_count <= 1 << 48
    and waypoints.size > 0
    and every waypoint in waypoints {
      every option in headings.allowed_poses(waypoint, heading_count) {
        input.is_good_pose(option, limits.radius)
      }
    }
}

// Whether a route starts at the first waypoint, has one leg to each of the others, and lists the
// distance to each.
internal spec fn has_leg_to_each(direct: Route, waypoints: [Waypoint]) -> Bool {
  direct.legs.size == waypoints.size - 1
    and headings.is_at(direct.start, waypoints[0])
    and (every i, section in direct.legs { headings.is_at(section.end, waypoints[i + 1]) })
    and identical(direct.waypoint_distances, [0.0] + direct.milestones)
}

// Whether a route takes the poses that score least and win ties, and lists the distance to each.
internal spec fn is_best_route(direct: Route, choices: [List<Pose>], limits: Limits) -> Bool {
  opaque
  direct.is_planned_with(limits)
    and identical(direct.waypoint_distances, [0.0] + direct.milestones)
    and any taken: List<Size> {
      follows(direct, choices, taken, limits)
        and headings.scores_least(choices, taken, limits)
        and headings.wins_ties(choices, taken, limits)
        and if limits.tolerance == 0.0 {
          direct.length() == headings.score_to(choices, taken, limits, choices.size - 1)
        }
    }
}

// Whether a route links the poses that were picked by the shortest legs, and adds those up.
spec fn follows(direct: Route, choices: [List<Pose>], picks: [Size], limits: Limits) -> Bool {
  headings.is_combination(choices, picks)
    and direct.legs.size == choices.size - 1
    and identical(direct.start, choices[0][picks[0]].normalized())
    and route.adds_up(direct.legs, direct.milestones, direct.legs.size)
    and every i, section in direct.legs {
      (from, to) = (choices[i][picks[i]], choices[i + 1][picks[i + 1]])
      identical(section.end, to.normalized())
        and section.is_shortest(from, to, limits)
        and section.length() == leg.spec_leg_length(from, to, limits)
    }
}

// Whether a route's length is no more than the score of any combination of the choices.
internal spec fn is_within_every_score(
  direct: Route,
  choices: [List<Pose>],
  limits: Limits,
) -> Bool {
  every rival: List<Size> {
    if headings.is_combination(choices, rival) {
      direct.length() <= headings.score_to(choices, rival, limits, choices.size - 1)
    }
  }
}

internal spec fn is_best_too_short(
  waypoints: [Waypoint],
  heading_count: Size,
  limits: Limits,
) -> Bool {
  any direct: Route {
    is_best_route(direct, headings.allowed(waypoints, heading_count), limits)
      and is_too_short(waypoints, direct.waypoint_distances, limits) returns _
      and is_too_short(waypoints, direct.waypoint_distances, limits)
  }
}
