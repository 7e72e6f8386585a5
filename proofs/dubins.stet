// Why the route that a caller gets is as long as the search said that it would be.

part of dubins

proof fn has_length_of_picks(joined: Route, choices: [List<Pose>], picks: [Size], stop: Int) {
  require follows(joined, choices, picks), 0 <= stop < choices.size
  claim route.milestone_before(joined.milestones, stop)
    == headings.length_to(choices, picks, joined.limits(), stop)
  decreases stop

  if stop > 0 {
    has_length_of_picks(joined, choices, picks, stop - 1)
    (from, to) = (choices[stop - 1][picks[stop - 1]], choices[stop][picks[stop]])
    equal_sums(
      route.milestone_before(joined.milestones, stop - 1),
      joined.legs[stop - 1].length(),
      headings.length_to(choices, picks, joined.limits(), stop - 1),
      leg.cost(from, to, joined.limits()),
    )
  }
}

// Equal floats can still differ in the sign of a zero.
proof fn equal_sums(a: F64, b: F64, same_a: F64, same_b: F64) {
  require a >= 0.0, b >= 0.0, a == same_a, b == same_b
  claim a + b == same_a + same_b
}
