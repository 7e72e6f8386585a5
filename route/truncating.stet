// Cuts a route short.

part of route

// Returns the route as far as some distance from its start, or all of it if it's no longer than
// that.
pub fn Route.truncated(self, distance: F64) -> Route fails Problem {
  claim succeeds == (distance >= 0.0)
  claim if succeeds { result.length() == min(distance, @length()) }
  claim if succeeds {
    identical(result.start, @start) and identical(result.limits.widest, @limits.widest)
  }

  claim if succeeds { result.radius == @radius }
  claim if succeeds and @turns_at(@radius) { result.turns_at(@radius) }

  // Every milestone is kept as it is, except the last, which may be where the route was cut.
  claim if succeeds {
    result.legs.size <= @legs.size
      and every i in 0..result.legs.size - 1 { identical(result.milestones[i], @milestones[i]) }
  }

  claim if succeeds and adds_up(@legs, @milestones, @legs.size - 1) {
    adds_up(result.legs, result.milestones, result.legs.size - 1)
  }

  claim if distance < @length() and succeeds {
    identical(result.waypoint_distances, @waypoint_distances.filter(at => at <= distance))
  }

  // The legs before the cut are kept, the one that it's in is shortened, and the rest are gone.
  claim if distance >= @length() { succeeds and identical(result, self) }
  claim every i, leg in @legs {
    from = milestone_before(@milestones, i)
    if from <= distance < @milestones[i] {
      cut: List<Leg> = if distance > from { [leg.truncated(distance - from)] } else { [] }
      succeeds and identical(result.legs, @legs[..i] + cut)
    }
  }

  // What's kept is checked against obstacles as it was, and a new end as the leg that it's on was.
  claim if succeeds {
    identical(result.limits.start, @limits.start) and every i, kept in result.limits.legs {
      before = @limits.legs[i]
      identical(kept.pieces, before.pieces)
        and identical(kept.end, if distance < @milestones[i] { before.pieces } else { before.end })
    }
  }

  check_distance(distance)
  (index, rest) = @locate(distance) else return self
  var legs = copy @legs[..index], milestones = copy @milestones[..index]
  if rest > 0.0 {
    legs.push(@legs[index].truncated(rest))
    milestones.push(distance)
  }

  limits = @limits.truncated(legs.size, is_last_cut: rest > 0.0)
  Route {
    radius: @radius,
    tolerance: @tolerance,
    start: @start,
    legs,
    milestones,
    waypoint_distances: @waypoint_distances.filter(at => at <= distance),
    limits,
  }
}
