// Why a leg is as long as the pattern that it was built from.

part of leg

// Leaving out the pieces of no length doesn't change the total.
proof fn spelled_length(pieces: [Piece], word: [u8], lengths: Lengths, radius: F64) {
  require spells(pieces, word, lengths, radius)
  claim if scaled_length(lengths, radius) >= 0.0 {
    length_of(pieces, pieces.size) == scaled_length(lengths, radius)
  }

  if scaled_length(lengths, radius) >= 0.0 {
    (a, b, c) = (lengths.first * radius, lengths.middle * radius, lengths.last * radius)
    prove a >= 0.0 and b >= 0.0 and c >= 0.0 by { cases radius >= 0.0 }
    listed = pieces.map(piece => (piece.shape, piece.length))
    prove every i, piece in pieces { identical(piece.length, listed[i].1) }
    prove length_of(pieces, pieces.size) == a + b + c by {
      cases a > 0.0
      cases b > 0.0
      cases c > 0.0
      unfold length_of(pieces, pieces.size) 4
    }
  }
}

// A leg that keeps its aim is the same leg, and one that changes it has saved enough.
internal proof fn is_exact_or_saves(start: Pose, end: Pose, limits: Limits) {
  require 0.0 < limits.radius < F64.infinity()

  spec none_given = Limits { radius: limits.radius }

  require shortest_leg(start, end, limits) returns _, shortest_leg(start, end, none_given) returns _

  spec loose = shortest_leg(start, end, limits)
  spec exact = shortest_leg(start, end, none_given)
  claim identical(loose, exact) or loose.length() + limits.radius / 10.0 < exact.length()

  (aim, target) = (aim_between(start, end, limits), aim_between(start, end, none_given))

  // These are the two cases, and the steps below carry each over to the legs.
  prove identical(aim, target) or saves_enough(aim, target, limits.radius)
  prove identical(exact, fitted_leg(shortest_fit(target), start, end, limits.radius))
  prove loose.length() == spec_target_length(aim, limits.radius)
  prove exact.length() == spec_target_length(target, limits.radius)
  prove if saves_enough(aim, target, limits.radius) {
    loose.length() + limits.radius / 10.0 < exact.length()
  }
}

// A leg only has a penalty if it has saved more than that.
internal proof fn score_is_between(start: Pose, end: Pose, limits: Limits) {
  require is_good_radius(limits.radius), is_good_tolerance(limits.tolerance, limits.radius)
  claim spec_leg_length(start, end, limits) <= spec_leg_score(start, end, limits)
  claim if limits.tolerance == 0.0 {
    spec_leg_score(start, end, limits) == spec_leg_length(start, end, limits)
  }

  claim spec_leg_score(start, end, limits)
    <= spec_leg_score(start, end, Limits { radius: limits.radius })

  radius = limits.radius
  if aim_between(start, end, limits) returns aim {
    target = Target.new(start, end, radius, slack_between(start, end, radius))
    prove identical(aim, target) or saves_enough(aim, target, radius)
    penalty_is_small(spec_target_length(aim, radius), aim.miss, radius)
    penalty_is_small(spec_target_length(target, radius), target.miss, radius)
    prove spec_leg_score(start, end, limits)
      == spec_target_length(aim, radius) + 2.0 * aim.miss * radius
    prove spec_leg_score(start, end, Limits { radius }) == spec_target_length(target, radius)
  }
}

proof fn penalty_is_small(length: Length, miss: Miss, radius: F64) {
  require is_good_radius(radius)
  claim length <= length + 2.0 * miss * radius <= length + radius / 10.0
  claim if miss == 0.0 { length + 2.0 * miss * radius == length }

  prove 0.0 <= 2.0 * miss * radius <= 0.0625 * radius
  prove 0.0625 * radius == radius / 16.0
  prove radius / 16.0 <= radius / 10.0
}
