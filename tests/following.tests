// Finding poses along a route, sampling it and truncating it.

import dubins { Route, shortest }
import math { pi }
import random
import ../helpers {
  angle_between, at, between, drive, expect_drivable, is_close, letters, origin, random_pose,
  random_route,
}

// A quarter turn left, 6 straight up, and a quarter turn right.
fn dogleg() -> Route { shortest(origin, at(4.0, 10.0, 0.0), 2.0) }

test "poses along a route that can be measured by hand" {
  route = dogleg()
  expect route.pose_at(0.0) == origin
  expect is_close(route.pose_at(pi), at(2.0, 2.0, pi / 2.0))
  expect is_close(route.pose_at(pi + 1.0), at(2.0, 3.0, pi / 2.0))
  expect is_close(route.pose_at(1.5 * pi + 6.0), at(4.0 - 2.0.sqrt(), 8.0 + 2.0.sqrt(), pi / 4.0))
  expect route.pose_at(each(route.length(), 99.0, F64.infinity())) == at(4.0, 10.0, 0.0)
}

test "samples are a spacing apart, and then comes the end" {
  route = shortest(origin, at(2.5, 0.0, 0.0), 1.0)
  expect route.sample(1.0).map(pose => pose.x) == [0.0, 1.0, 2.0, 2.5]
  expect route.sample(each(2.5, 1e308)).map(pose => pose.x) == [0.0, 2.5]
}

test "the end is sampled once when the spacing divides the length" {
  route = dogleg()
  for steps in 1..200 {
    expect route.sample(route.length() / F64(steps)).size == steps + 1
  }
}

test "a line or an arc of some whole steps has just those, wherever it is" (seed: u32) {
  var rng = random.new(seed)
  for reach in [0.0, 1e3, 5e6, 1e9] {
    (start, radius) = (random_pose(edit rng, reach), 10.0.pow(between(edit rng, 1.0, 4.0)))
    (steps, spacing) = (1 + rng.below(20), between(edit rng, 0.1, 1.0))
    for turn in [0.0, 1.0, -1.0] {
      route = shortest(start, drive(start, turn / radius, F64(steps) * spacing), radius)
      expect route.sample(spacing).size == steps + 1
    }
  }
}

test "a spacing that's finer than rounding still leaves no gap before the end" {
  route = shortest(at(1e10, 0.0, 0.0), at(1e10 + 0.125, 0.0, 0.0), 1.0)
  expect route.sample(0.125 / 8192.0).size == 8193
}

test "the end is sampled once when the length is rounded up by its coordinates" {
  route = shortest(at(511.2, 0.0, 0.0), at(513.2, 0.0, 0.0), 1.0)
  expect route.sample(1.0).map(pose => pose.x) == [511.2, 512.2, 513.2]
}

test "a sample that's only just short of the end is kept" {
  end = 2.0 + 1e-12
  route = shortest(origin, at(end, 0.0, 0.0), 1.0)
  expect route.sample(1.0).map(pose => pose.x) == [0.0, 1.0, 2.0, end]
}

test "samples never jump, slide sideways or turn tighter than the radius" (seed: u32) {
  var rng = random.new(seed)
  route = random_route(edit rng)
  spacing = route.radius * between(edit rng, 0.05, 0.2)
  turn = spacing / route.radius
  poses = route.sample(spacing)
  expect poses.first() == route.start and poses.last() == route.end()
  for i in 1..poses.size {
    (from, to) = (poses[i - 1], poses[i])
    gap = from.position().distance_to(to.position())
    expect gap <= spacing + 1e-9
    expect angle_between(from.heading, to.heading) <= turn + 1e-9
    expect -pi < to.heading <= pi
    if i < poses.size - 1 {
      expect gap >= 2.0 * route.radius * (turn / 2.0).sin() - 1e-9
      expect angle_between(from.heading, (to.y - from.y).atan2(to.x - from.x)) <= turn / 2.0 + 1e-9
    }
  }
}

test "truncating keeps just the pieces that were reached" {
  route = dogleg()
  expect letters(route.truncated(route.pieces()[0].length)) == "L"
  expect letters(route.truncated(pi + 1.0)) == "LS"
  expect route.truncated(each(route.length(), 99.0, F64.infinity())) == route
  expect route.truncated(0.0).is_empty() and route.truncated(0.0).end() == origin
}

test "a truncated route is the first part of the whole" (seed: u32) {
  var rng = random.new(seed)
  route = random_route(edit rng)
  distance = rng.float() * route.length()
  part = route.truncated(distance)
  expect part.length() == distance and part.end() == route.pose_at(distance)
  expect part.pieces().sum(piece => piece.length).is_near(distance, 1e-12)
  expect_drivable(part)

  earlier = rng.float() * distance
  expect part.pose_at(earlier) == route.pose_at(earlier)
}

// Returns the distance to each joint between two pieces, and the floats on each side of it.
fn around_joints(route: Route) -> List<F64> {
  var distances = List<F64>(), covered = 0.0
  for piece in route.pieces() {
    covered += piece.length
    distances.extend([covered.nextafter(0.0), covered, covered.nextafter(F64.infinity())])
  }

  distances
}

test "a route can be cut again and again, at a joint or a hair to either side" (seed: u32) {
  var rng = random.new(seed)
  whole = random_route(edit rng)
  var part = copy whole
  for distance in around_joints(whole).sorted().reversed() {
    part = part.truncated(distance)
    expect part.length() == min(distance, whole.length())
    expect part.legs.sum(leg => leg.length()).is_near(part.length(), 1e-15 * part.length())
    expect is_close(part.end(), whole.pose_at(distance))
    expect_drivable(part)
  }
}

test "planning again from partway along never adds a circle" (seed: u32) {
  var rng = random.new(seed)
  leg = random_route(edit rng).legs[0]
  route = shortest(leg.start, leg.end, between(edit rng, 0.3, 3.0))
  for i, pose in route.sample(route.length() / 20.0) {
    left = route.length() * F64(20 - i) / 20.0
    expect shortest(pose, leg.end, route.radius).length().is_near(left, 1e-7)
  }
}

test "an empty route stays where it is" {
  here = at(1.0, 2.0, 3.0)
  route = shortest(here, here, 1.0)
  expect route.pose_at(each(0.0, 1.0)) == here
  expect route.sample(0.1) == [here] and route.truncated(0.0) == route
}

test "a distance or a spacing that's out of range is refused" {
  route = dogleg()
  expect route.pose_at(each(-1e-300, F64.nan())) fails :bad_distance
  expect route.truncated(each(-1.0, F64.nan())) fails :bad_distance
  expect route.sample(each(0.0, -1.0, F64.nan(), F64.infinity())) fails :bad_spacing
  expect route.sample(each(1e-20, 5e-324)) fails :too_many_samples
}
