// How far apart two values can be, and still differ only by rounding.
//
// The shortest route isn't continuous in its end pose: a target that's a hair inside the turning
// circle takes a whole extra loop. So without some slack, the last bit of a float could decide
// that.

import ./pose { Point, Pose, normalize }

// This share of the radius, or this many radians, allows for error that built up before the call.
const base = 1e-9

// Large numbers are stored more coarsely. This is some 45 to 90 units in their last place.
const per_magnitude = 1e-14

// With more slack than this, a turn could no longer be told from rounding.
const most = 1e-3

// What a route is planned with: the turning radius, and how far out the caller's poses may be. Both
// are in the caller's units.
internal data Limits { radius: F64, tolerance: F64 = 0.0 }

// `distance` is in turning radii, and `angle` is in radians.
internal data Slack { distance: F64, angle: F64 }

internal fn slack_between(start: Pose, end: Pose, radius: F64) -> Slack {
  // Other claims say "within rounding" by calling this, so it's held to the README's numbers.
  spec of_angles = 1e-14 * max(start.heading.abs(), end.heading.abs())
  claim identical(result.angle, 1e-9 + of_angles)
  claim identical(
    result.distance,
    1e-9 + of_angles + 1e-14 * largest_coordinate(start.position(), end.position()) / radius,
  )

  of_headings = per_magnitude * max(start.heading.abs(), end.heading.abs())
  of_positions = per_magnitude * max(magnitude(start.position()), magnitude(end.position()))

  // An error in a heading also moves the center of its turn.
  Slack { distance: base + of_headings + of_positions / radius, angle: base + of_headings }
}

internal fn is_too_coarse(pose: Pose, radius: F64) -> Bool {
  spec farthest = max(pose.x.abs(), pose.y.abs())
  claim result == (1e-9 + 1e-14 * pose.heading.abs() + 1e-14 * farthest / radius > 1e-3)

  // That comes to about 1e11. The prover only follows rounding in numbers under 1e60.
  claim if 1e-40 <= radius <= 1e40 and farthest <= 1e50 and pose.heading.abs() <= 1e50 {
    size = farthest / radius + pose.heading.abs()
    if result { size > 0.99e11 } else { size < 1e11 }
  }

  slack_between(pose, pose, radius).distance > most
}

// Returns the slack in the distance between two points, with the tolerance, in the caller's units.
internal fn slack_near(a: Point, b: Point, limits: Limits) -> F64 {
  claim identical(
    result,
    1e-9 * limits.radius + limits.tolerance + 1e-14 * largest_coordinate(a, b),
  )

  base * limits.radius + limits.tolerance + per_magnitude * max(magnitude(a), magnitude(b))
}

// Returns the limits that give the more slack near an obstacle.
internal fn roomier(a: Limits, b: Limits) -> Limits {
  // The claim on joining routes calls this, so it's held to the README's numbers.
  claim identical(
    result,
    if 1e-9 * a.radius + a.tolerance < 1e-9 * b.radius + b.tolerance { b } else { a },
  )

  if base * a.radius + a.tolerance < base * b.radius + b.tolerance { b } else { a }
}

// Whether two poses differ by no more than rounding and the tolerance.
internal fn are_alike(a: Pose, b: Pose, limits: Limits) -> Bool {
  // The claim on joining routes calls this, so it's held to the README's numbers.
  spec radius = limits.radius
  spec tolerance = limits.tolerance
  claim result
    == ((b.x - a.x).hypot(b.y - a.y)
        <= 1e-9 * radius + tolerance + 1e-14 * largest_coordinate(a.position(), b.position())
      and normalize(b.heading - a.heading).abs()
        <= 1e-9 + 1e-14 * max(a.heading.abs(), b.heading.abs()) + tolerance / radius)

  angle = slack_between(a, b, limits.radius).angle + limits.tolerance / limits.radius
  a.position().distance_to(b.position()) <= slack_near(a.position(), b.position(), limits)
    and normalize(b.heading - a.heading).abs() <= angle
}

// Returns a distance that rounding can't move a leg by, between any two of these poses. A leg can
// miss its end by a few times its slack.
internal fn rounding_among(poses: [Pose], radius: F64) -> F64 {
  var slack = 0.0
  for pose in poses {
    slack = max(slack, slack_between(pose, pose, radius).distance)
  }

  10.0 * slack * radius
}

// Returns how far out a route's length can be, just from how its numbers are stored.
internal fn rounding_of_length(length: F64, end: Point, radius: F64) -> F64 {
  per_magnitude * max(max(length, radius), magnitude(end))
}

fn magnitude(point: Point) -> F64 { max(point.x.abs(), point.y.abs()) }

spec fn largest_coordinate(a: Point, b: Point) -> F64 {
  max(max(a.x.abs(), a.y.abs()), max(b.x.abs(), b.y.abs()))
}
