// Joins two routes into one.

part of route

// Returns the route that drives this one and then the next, which has to start where this one ends,
// to within rounding and the tolerance. It lists the smaller of their turning radii and the larger
// of their tolerances, but each part is checked against obstacles just as it was alone.
pub fn Route.joined_to(take self, next: Route) -> Route fails Problem {
  spec first = old self
  spec wider = Limits {
    radius: max(first.limits.widest.radius, next.limits.widest.radius),
    tolerance: max(first.tolerance, next.tolerance),
  }

  claim succeeds == are_alike(first.end(), next.start, wider)
  claim if fails { fails :routes_apart }
  claim if succeeds {
    result.radius == min(first.radius, next.radius) and identical(result.limits.widest, wider)
  }

  claim if succeeds {
    identical(result.start, first.start) and is_same(result.end(), next.end())
  }

  claim if succeeds { result.length() == first.length() + next.length() }

  // Both routes' legs are kept, and only a gap adds another, which has no pieces.
  spec offset = first.legs.size + if first.end() == next.start { 0 } else { 1 }
  claim if succeeds {
    result.legs.size == offset + next.legs.size
      and identical(result.legs[..first.legs.size], first.legs)
      and identical(result.legs[offset..], next.legs)
      and every i in first.legs.size..offset { result.legs[i].pieces.is_empty() }
  }

  claim if succeeds {
    identical(result.milestones[..first.legs.size], first.milestones)
      and every i, at in next.milestones { result.milestones[offset + i] == first.length() + at }
  }

  // Each leg and pose is checked against obstacles as it was. One that they share answers for both.
  claim if succeeds {
    (every i, own in first.limits.legs { identical(result.limits.legs[i].pieces, own.pieces) })
      and identical(result.limits.legs[offset..], next.limits.legs)
  }

  claim if succeeds {
    every i in 0..result.legs.size + 1 {
      limits = result.limits.of_pose_after(i)
      if i < offset {
        identical(limits, first.limits.of_pose_after(i))
      } else if i > first.legs.size {
        identical(limits, next.limits.of_pose_after(i - offset))
      } else {
        identical(limits, roomier(first.limits.of_pose_after(i), next.limits.start))
      }
    }
  }

  // No waypoint goes missing. The second's start shares an entry with a waypoint that's there.
  spec listed = first.waypoint_distances.size
  spec shift = if first.waypoint_distances.has(first.length()) { listed - 1 } else { listed }
  claim if succeeds {
    result.waypoint_distances.size == shift + next.waypoint_distances.size
      and identical(result.waypoint_distances[..listed], first.waypoint_distances)
      and every i, at in next.waypoint_distances {
        result.waypoint_distances[shift + i] == first.length() + at
      }
  }

  // Following it is following the first, and then the leg of the second that the distance is in.
  claim if succeeds {
    every distance: F64 {
      if 0.0 <= distance < first.length() {
        identical(result.pose_at(distance), first.pose_at(distance))
      }
    }
  }

  claim if succeeds {
    every i, leg in next.legs {
      from = milestone_before(result.milestones, offset + i)
      from == first.length() + milestone_before(next.milestones, i) and every distance: F64 {
        if from <= distance < first.length() + next.milestones[i] {
          identical(result.pose_at(distance), leg.pose_at(distance - from))
        }
      }
    }
  }

  if not are_alike(@end(), next.start, @limits.widest_with(next.limits)) { fail :routes_apart }

  // A gap gets a leg of its own, so that the poses on both sides of it are still listed exactly and
  // checked against obstacles, even if a route has no legs.
  gap: List<Leg> = if @end() == next.start { [] } else { [empty_leg(@end(), next.start)] }
  length = @length()
  legs = @legs + gap + next.legs
  limits = @limits.joined_to(next.limits, has_gap: not gap.is_empty())
  milestones = extended(@milestones + gap.map(_ => length), next.milestones, length)
  left_out = if @waypoint_distances.last() == length { 1 } else { 0 }
  waypoint_distances = extended(@waypoint_distances, next.waypoint_distances[left_out..], length)
  proof milestones_carry_on(
    first.milestones + gap.map(_ => length),
    next.milestones,
    length,
    milestones,
  )
  proof waypoints_carry_on(
    first.waypoint_distances,
    next.waypoint_distances[left_out..],
    length,
    next.length(),
    waypoint_distances,
  )

  Route {
    radius: min(@radius, next.radius),
    tolerance: limits.widest.tolerance,
    start: @start,
    legs,
    milestones,
    waypoint_distances,
    limits,
  }
}

// Returns one route's distances, and then the next's, which grow by the first's length.
fn extended(take first: List<F64>, next: [F64], length: F64) -> List<F64> {
  claim is_extended(old first, next, length, result)

  first + next.map(at => length + at)
}
