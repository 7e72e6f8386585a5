// Positions and headings in the plane.

import math { pi, tau }

pub data Point { x: F64, y: F64 }

// The heading is in radians. 0 faces along the x axis, and a left turn is toward the y axis.
pub data Pose { x: F64, y: F64, heading: F64 }

pub fn Pose.position(self) -> Point { Point { x: @x, y: @y } }

pub fn Point.distance_to(self, other: Point) -> F64 { (other.x - @x).hypot(other.y - @y) }

// Returns where a point lies as seen from this pose, with x straight ahead and y to the left.
internal fn Pose.view_of(self, point: Point) -> Point {
  (dx, dy) = (point.x - @x, point.y - @y)
  (sin, cos) = (@heading.sin(), @heading.cos())
  Point { x: dx * cos + dy * sin, y: dy * cos - dx * sin }
}

internal fn Pose.normalized(self) -> Pose { Pose { ..self, heading: normalize(@heading) } }

// Returns the same direction as an angle above -pi and up to pi. One in that range is kept exactly.
internal fn normalize(heading: F64) -> F64 {
  claim if -pi < heading <= pi { identical(result, heading) }

  if -pi < heading <= pi { return heading }
  angle = heading.floor_mod(tau)
  if angle > pi { angle - tau } else { angle }
}
