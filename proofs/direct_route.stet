// Why the route that a caller gets is no longer than its score, and just that with no tolerance.

part of direct_route

proof fn has_length_of_picks(
  direct: Route,
  choices: [List<Pose>],
  picks: [Size],
  limits: Limits,
  stop: Int,
) {
  require follows(direct, choices, picks, limits), 0 <= stop < choices.size
  require input.is_good_radius(limits.radius),
    input.is_good_tolerance(limits.tolerance, limits.radius)

  spec length = route.milestone_before(direct.milestones, stop)
  claim length <= headings.score_to(choices, picks, limits, stop)
  claim if limits.tolerance == 0.0 { length == headings.score_to(choices, picks, limits, stop) }

  decreases stop

  if stop > 0 {
    has_length_of_picks(direct, choices, picks, limits, stop - 1)
    (from, to) = (choices[stop - 1][picks[stop - 1]], choices[stop][picks[stop]])
    leg.score_is_between(from, to, limits)
    ordered_sums(
      route.milestone_before(direct.milestones, stop - 1),
      direct.legs[stop - 1].length(),
      headings.score_to(choices, picks, limits, stop - 1),
      leg.spec_leg_score(from, to, limits),
    )
  }
}

// Equal floats can still differ in the sign of a zero.
proof fn ordered_sums(a: F64, b: F64, upper_a: F64, upper_b: F64) {
  require 0.0 <= a <= upper_a, 0.0 <= b <= upper_b
  claim a + b <= upper_a + upper_b
  claim if a == upper_a and b == upper_b { a + b == upper_a + upper_b }

  prove a + b <= upper_a + b
}
