// Finds the poses along a route.

part of route

// Returns the pose at some distance along the route. Past the route's end, that's the end.
pub fn Route.pose_at(self, distance: F64) -> Pose fails Problem {
  claim succeeds == (distance >= 0.0)
  claim if distance >= @length() { succeeds and identical(result, @end()) }
  claim every i, leg in @legs {
    from = milestone_before(@milestones, i)
    if from <= distance < @milestones[i] {
      succeeds and identical(result, leg.pose_at(distance - from))
    }
  }

  check_distance(distance)
  (index, rest) = @locate(distance) else return @end()
  @legs[index].pose_at(rest)
}

// Returns the poses at 0, `spacing`, twice that and so on, and then the end, which may be nearer.
pub fn Route.sample(self, spacing: F64) -> List<Pose> fails Problem {
  claim if succeeds { 0.0 < spacing < F64.infinity() }
  claim if 0.0 < spacing < F64.infinity() and @length() / spacing <= 1e14 { succeeds }
  claim if succeeds {
    result.size > 0 and identical(result[result.size - 1], @end())
  }

  claim if succeeds and not @is_empty() { result.size > 1 and identical(result[0], @start) }
  claim if succeeds and not @is_empty() {
    every i in 1..result.size - 1 { identical(result[i], @pose_at(F64(i) * spacing)) }
  }

  if not (spacing > 0.0 and spacing.is_finite()) { fail :bad_spacing }

  steps = @length() / spacing
  var count = steps.ceil().to_int(0, most_list_items - 1) else fail :too_many_samples

  // Where the spacing divides the length, rounding mustn't make the end appear twice.
  last_step = @length() - F64(count - 1) * spacing
  rounding = rounding_of_length(@length(), @end().position(), @limits.widest.radius)
  if last_step <= min(rounding, spacing / 2.0) { count -= 1 }

  // Only an empty route does without its start, however wide the spacing.
  var poses: List<Pose> = if @is_empty() { [] } else { [@start] }
  for i in 1..count { poses.push(@pose_at(F64(i) * spacing)) }
  poses.push(@end())
  poses
}
