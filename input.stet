// The ranges of the numbers that callers pass in, and what happens to one that's outside them.

import ./obstacles { Circle }
import ./pose { Pose }
import ./slack { Limits, is_too_coarse }

// Within these limits, the square of a length neither overflows nor vanishes.
const largest = 1e100
const smallest_radius = 1e-100

// A hundredth and a few last bits, since 0.7 / 100.0 rounds to less than the 0.007 that's typed in.
const most_tolerance_in_radii = 0.010_000_000_000_000_01

internal const most_list_items = 1 << 48

pub type Problem =
  | bad_radius
  | bad_start
  | bad_end
  | bad_waypoint(Size)
  | no_waypoints
  | bad_heading_count
  | too_coarse
  | bad_distance
  | bad_spacing
  | too_many_samples
  | bad_obstacle(Size)
  | bad_tolerance
  | waypoint_touches(Touch)
  | no_way(Size)
  | routes_apart
  | too_short

// Both are positions in the caller's lists.
pub data Touch { waypoint: Size, obstacle: Size }

pub Problem is Shown {
  fn text(self) -> Text {
    match self {
      :bad_radius => "the turning radius has to be from {smallest_radius} to {largest}"
      :bad_start => "the start {out_of_range}"
      :bad_end => "the end {out_of_range}"
      :bad_waypoint(index) => "waypoint {index} {out_of_range}"
      :no_waypoints => "a route needs at least one waypoint"
      :bad_heading_count => "the number of headings has to be at least 1, and fit in a list"
      :too_coarse => "a turn would be lost in rounding: keep within 1e11 radii of the origin, and 1e11 radians of 0"
      :bad_distance => "a distance along a route can't be negative or NaN"
      :bad_spacing => "the spacing of samples has to be finite and more than 0"
      :too_many_samples => "the samples are too close together to fit in a list"
      :bad_obstacle(index) => "obstacle {index} has a negative radius, or {out_of_range}"
      :bad_tolerance => "the tolerance has to be from 0 to a hundredth of the turning radius"
      :waypoint_touches(touch) => "waypoint {touch.waypoint} touches obstacle {touch.obstacle}"
      :no_way(index) => "no way round the obstacles was found to waypoint {index}"
      :routes_apart => "the second route has to start where the first ends, facing the same way"
      :too_short =>
        "the route would slide too far between waypoints: lower the tolerance or thin the waypoints"
    }
  }
}

const out_of_range: Text = "has a number that's NaN or beyond {largest}"

internal fn checked_limits(radius: F64, tolerance: F64) -> Limits {
  if not (smallest_radius <= radius <= largest) { fail Problem.bad_radius }
  if not (0.0 <= tolerance <= most_tolerance_in_radii * radius) { fail Problem.bad_tolerance }
  Limits { radius, tolerance }
}

// `if_bad` says which of the caller's poses this is.
internal fn check_pose(pose: Pose, radius: F64, if_bad: Problem) {
  if not is_usable_pose(pose) { fail if_bad }
  if is_too_coarse(pose, radius) { fail Problem.too_coarse }
}

internal fn is_accepted(pose: Pose, radius: F64) -> Bool {
  is_usable_pose(pose) and not is_too_coarse(pose, radius)
}

internal fn check_distance(distance: F64) {
  if not (distance >= 0.0) { fail Problem.bad_distance }
}

internal fn check_obstacles(circles: [Circle]) {
  for index, circle in circles {
    is_in_range =
      is_usable(circle.center.x) and is_usable(circle.center.y) and is_usable(circle.radius)
    if not is_in_range or circle.radius < 0.0 { fail Problem.bad_obstacle(index) }
  }
}

fn is_usable_pose(pose: Pose) -> Bool {
  is_usable(pose.x) and is_usable(pose.y) and is_usable(pose.heading)
}

fn is_usable(number: F64) -> Bool { number.abs() <= largest }

// What the README says is accepted, for the claims to use.

internal spec fn is_good_radius(radius: F64) -> Bool { 1e-100 <= radius <= 1e100 }

internal spec fn is_good_tolerance(tolerance: F64, radius: F64) -> Bool {
  0.0 <= tolerance <= 0.010_000_000_000_000_01 * radius
}

internal spec fn is_good_circle(circle: Circle) -> Bool {
  circle.center.x.abs() <= 1e100
    and circle.center.y.abs() <= 1e100
    and 0.0 <= circle.radius <= 1e100
}

internal spec fn is_good_pose(pose: Pose, radius: F64) -> Bool {
  pose.x.abs() <= 1e100
    and pose.y.abs() <= 1e100
    and pose.heading.abs() <= 1e100
    and not is_too_coarse(pose, radius)
}
