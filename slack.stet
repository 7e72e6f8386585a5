// How far apart two values can be, and still differ only by rounding.
//
// The shortest route isn't continuous in its end pose: a target that's a hair inside the turning
// circle takes a whole extra loop. So without some slack, the last bit of a float could decide
// that.

import ./pose { Point, Pose }

// This share of the radius, or this many radians, allows for error that built up before the call.
const base = 1e-9

// Large numbers are stored more coarsely. This is some 45 to 90 units in their last place.
const per_magnitude = 1e-14

// With more slack than this, a turn could no longer be told from rounding.
const most = 1e-3

// `distance` is in turning radii, and `angle` is in radians.
internal data Slack { distance: F64, angle: F64 }

internal fn slack_between(start: Pose, end: Pose, radius: F64) -> Slack {
  of_headings = per_magnitude * max(start.heading.abs(), end.heading.abs())
  of_positions = per_magnitude * max(magnitude(start.position()), magnitude(end.position()))

  // An error in a heading also moves the center of its turn.
  Slack { distance: base + of_headings + of_positions / radius, angle: base + of_headings }
}

internal fn is_too_coarse(pose: Pose, radius: F64) -> Bool {
  slack_between(pose, pose, radius).distance > most
}

// Returns the slack in the distance between two points, in the caller's units.
internal fn slack_near(a: Point, b: Point, radius: F64) -> F64 {
  base * radius + per_magnitude * max(magnitude(a), magnitude(b))
}

fn magnitude(point: Point) -> F64 { max(point.x.abs(), point.y.abs()) }
