// How `around` replaces a direct route that's blocked, and the terms that its claims use.

import ./detour
import ./headings { Waypoint }
import ./input { Touch }
import ./obstacles { Circle }
import ./piece
import ./pose { Pose }
import ./route { Route }
import ./slack { Limits }

// Returns the first waypoint of a route from `through` that touches an obstacle.
internal fn first_touch(direct: Route, circles: [Circle], limits: Limits) -> Touch? {
  claim (result is none) == is_untouched(direct, circles, limits, direct.legs.size + 1)
  claim if result is some(touch) { is_first_touch(touch, direct, circles, limits) }

  for waypoint in 0..direct.legs.size + 1 {
    standing = piece.standing_at(direct.pose_after(waypoint))
    if obstacles.first_touched(standing, circles, limits) is some(obstacle) {
      return Touch { waypoint, obstacle }
    }
  }

  none
}

// Returns the clear route with the least score, by any headings and passing places.
internal fn best(
  waypoints: [Waypoint],
  heading_count: Size,
  circles: [Circle],
  limits: Limits,
) -> Route {
  proved require waypoints.size > 1, heading_count > 0

  claim if succeeds { result.is_planned_with(limits) and result.avoids(circles) }

  claim if succeeds {
    route.adds_up(result.legs, result.milestones, result.legs.size)
  }

  claim if succeeds {
    any stops: List<Size> { visits(result, waypoints, stops) }
  }

  claim if succeeds { is_steered(result, waypoints, circles, limits) }
  claim if fails { fails :no_way(stop) and 0 < stop < waypoints.size }

  choices = headings.choices_at(waypoints, heading_count)
  plan = detour.best_plan(choices, circles, limits)
  way = route.of_clear_legs(plan.poses, plan.stops, circles, limits)
  prove visits(way, waypoints, plan.stops)
  way
}

// Whether a route goes from the first waypoint to the last, reaches each after this many legs, and
// lists the distance there.
internal spec fn visits(way: Route, waypoints: [Waypoint], stops: [Size]) -> Bool {
  detour.are_stops(stops, waypoints.size, way.legs.size + 1)
    and way.waypoint_distances.size == waypoints.size
    and every i, stop in stops {
      headings.is_at(way.pose_after(stop), waypoints[i])
        and identical(way.waypoint_distances[i], route.milestone_before(way.milestones, stop))
    }
}

// Whether a route visits the waypoints, by legs that are each the shortest clear one.
internal spec fn is_steered(
  way: Route,
  waypoints: [Waypoint],
  circles: [Circle],
  limits: Limits,
) -> Bool {
  any stops: List<Size> {
    visits(way, waypoints, stops)
      and any poses: List<Pose> { way.has_clear_legs(poses, stops, circles, limits) }
  }
}

// Whether the first few waypoints of a route from `through` touch nothing.
internal spec fn is_untouched(
  direct: Route,
  circles: [Circle],
  limits: Limits,
  count: Int,
) -> Bool {
  every i in 0..min(count, direct.legs.size + 1) {
    obstacles.misses(piece.standing_at(direct.pose_after(i)), circles, limits)
  }
}

internal spec fn is_first_touch(
  touch: Touch,
  direct: Route,
  circles: [Circle],
  limits: Limits,
) -> Bool {
  touch.waypoint <= direct.legs.size
    and is_untouched(direct, circles, limits, touch.waypoint)
    and obstacles.is_first_touched(
      touch.obstacle,
      piece.standing_at(direct.pose_after(touch.waypoint)),
      circles,
      limits,
    )
}
