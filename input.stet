// The ranges of the numbers that callers pass in, and what happens to one that's outside them.

import ./obstacles { Circle }
import ./pose { Pose }

// Within these limits, the square of a length neither overflows nor vanishes.
const largest = 1e100
const smallest_radius = 1e-100

pub type Problem =
  | bad_radius
  | bad_start
  | bad_end
  | too_coarse
  | bad_distance
  | bad_spacing
  | too_many_samples
  | bad_obstacle(Size)

pub Problem is Shown {
  fn text(self) -> Text {
    match self {
      :bad_radius => "the turning radius has to be from {smallest_radius} to {largest}"
      :bad_start => "the start {out_of_range}"
      :bad_end => "the end {out_of_range}"
      :too_coarse => "a turn would be lost in rounding: keep within 1e11 radii of the origin, and 1e11 radians of 0"
      :bad_distance => "a distance along a route can't be negative or NaN"
      :bad_spacing => "the spacing of samples has to be finite and more than 0"
      :too_many_samples => "the samples are too close together to fit in a list"
      :bad_obstacle(index) => "obstacle {index} has a negative radius, or {out_of_range}"
    }
  }
}

const out_of_range: Text = "has a number that's NaN or beyond {largest}"

internal fn check_radius(radius: F64) {
  if not (smallest_radius <= radius <= largest) { fail Problem.bad_radius }
}

internal fn check_distance(distance: F64) {
  if not (distance >= 0.0) { fail Problem.bad_distance }
}

internal fn check_obstacles(circles: [Circle]) {
  for index, circle in circles {
    is_in_range =
      is_usable(circle.center.x) and is_usable(circle.center.y) and is_usable(circle.radius)
    if not is_in_range or circle.radius < 0.0 { fail Problem.bad_obstacle(index) }
  }
}

internal fn is_usable(number: F64) -> Bool { number.abs() <= largest }

internal fn is_usable_pose(pose: Pose) -> Bool {
  is_usable(pose.x) and is_usable(pose.y) and is_usable(pose.heading)
}
