// Builds a route from the poses that were chosen for it.

part of route

// Returns the route that goes from each pose to the next by the shortest leg.
internal fn of_shortest_legs(poses: [Pose], limits: Limits) -> Route {
  require poses.size > 0, limits.radius > 0.0

  claim result.is_planned_with(limits)
  claim identical(result.start, poses[0].normalized())
  claim result.legs.size == poses.size - 1
  claim every i, leg in result.legs { identical(leg.end, poses[i + 1].normalized()) }
  claim every i, leg in result.legs {
    shortest_leg(poses[i], poses[i + 1], limits) returns _
      and identical(leg, shortest_leg(poses[i], poses[i + 1], limits))
  }

  claim every i, leg in result.legs { leg.is_shortest(poses[i], poses[i + 1], limits) }
  claim if 0.0 < limits.radius < F64.infinity() {
    every i, leg in result.legs {
      leg.length() == spec_leg_length(poses[i], poses[i + 1], limits)
    }
  }

  claim adds_up(result.legs, result.milestones, result.legs.size)
  claim identical(result.waypoint_distances, [0.0] + result.milestones)

  legs = List.filled_by(poses.size - 1, i => shortest_leg(poses[i], poses[i + 1], limits))
  of_legs(poses[0].normalized(), legs, limits)
}

// Returns the route that goes from each pose to the next by a leg that's clear. `stops` are the
// positions of the waypoints.
internal fn of_clear_legs(
  poses: [Pose],
  stops: [Size],
  circles: [Circle],
  limits: Limits,
) -> Route {
  require poses.size > 0, limits.radius > 0.0
  proved require are_stops(stops, stops.size, poses.size)

  claim result.is_planned_with(limits)
  claim result.legs.size == poses.size - 1
  claim every i, pose in poses { identical(result.pose_after(i), pose.normalized()) }
  claim result.has_clear_legs(poses, stops, circles, limits)
  claim if poses.size > 1 { result.avoids(circles) }
  claim adds_up(result.legs, result.milestones, result.legs.size)
  claim result.waypoint_distances.size == stops.size
  claim every i, stop in stops {
    identical(result.waypoint_distances[i], milestone_before(result.milestones, stop))
  }

  at_waypoints = Set.of(stops)
  legs = List.filled_by(poses.size - 1, i => {
    leeway = Leeway.between(role_at(i, at_waypoints), role_at(i + 1, at_waypoints), limits)
    clear_leg(poses[i], poses[i + 1], circles, leeway)?.leg else panic("the search found it clear")
  })

  var route = of_legs(poses[0].normalized(), legs, limits)
  waypoint_distances = stops.map(stop => distance_to_leg(route.milestones, stop))
  proof stops_are_in_order(stops, route.milestones, waypoint_distances)
  route.waypoint_distances = waypoint_distances
  route
}

fn role_at(position: Size, stops: Set<Size>) -> Role {
  if stops.has(position) { :waypoint } else { :passing_place }
}

// Whether each leg is the one that `clear_leg` gives between two of these poses. It keeps the
// full room, and may only miss its end if one of the two is a waypoint's.
internal spec fn Route.has_clear_legs(
  self,
  poses: [Pose],
  stops: [Size],
  circles: [Circle],
  limits: Limits,
) -> Bool {
  poses.size == @legs.size + 1 and every i, leg in @legs {
    most_miss = if stops.has(i) or stops.has(i + 1) { limits.tolerance } else { 0.0 }
    leeway = Leeway { radius: limits.radius, most_miss, room: limits.tolerance }
    clear_leg(poses[i], poses[i + 1], circles, leeway) returns _
      and identical(some(leg), clear_leg(poses[i], poses[i + 1], circles, leeway)?.leg)
  }
}

// Returns the route that drives these legs in turn, with a waypoint at each one's end.
fn of_legs(start: Pose, take legs: List<Leg>, limits: Limits) -> Route {
  proved require limits.radius > 0.0, every leg in legs { leg.turns_at(limits.radius) }
  proved require legs.is_empty() or identical(legs[0].start, start)
  proved require every i in 1..legs.size { identical(legs[i].start, legs[i - 1].end) }

  claim identical(result.start, start) and identical(result.legs, old legs)
  claim result.is_planned_with(limits)
  claim adds_up(result.legs, result.milestones, result.legs.size)
  claim identical(result.waypoint_distances, [0.0] + result.milestones)

  leg_count = legs.size
  milestones = milestones_of(legs)
  waypoint_distances = List.filled_by(leg_count + 1, stop => distance_to_leg(milestones, stop))
  Route {
    radius: limits.radius,
    tolerance: limits.tolerance,
    start,
    legs,
    milestones,
    waypoint_distances,
    limits: RouteLimits.uniform(limits, leg_count),
  }
}

fn milestones_of(legs: [Leg]) -> List<F64> {
  claim result.size == legs.size and adds_up(legs, result, legs.size)
  claim every i in 0..legs.size { 0.0 <= milestone_before(result, i) <= result[i] }

  var milestones = List<F64>(), covered = 0.0
  for i, leg in legs {
    invariant milestones.size == i
    invariant covered == milestone_before(milestones, i) and covered >= 0.0
    invariant adds_up(legs, milestones, i)

    covered += leg.length()
    milestones.push(covered)
  }

  milestones
}
