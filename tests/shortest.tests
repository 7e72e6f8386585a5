// Routes between two poses.

import dubins { Problem, shortest }
import math { pi }
import random
import ../helpers { at, between, expect_drivable, is_close, letters, origin, random_pose }
import ../textbook

test "routes that can be measured by hand" {
  (end, spelled, length) = each(
    (at(10.0, 0.0, 0.0), "S", 10.0),
    (at(2.0, 2.0, pi / 2.0), "L", pi),
    (at(0.0, -4.0, pi), "R", 2.0 * pi),
    (at(0.0, 10.0, pi), "LSL", 2.0 * pi + 6.0),
    (at(4.0, 10.0, 0.0), "LSR", 2.0 * pi + 6.0),
    (at(0.0, 0.0, pi), "RLR", 14.0 * pi / 3.0),
  )

  route = shortest(origin, end, 2.0)
  expect route.length().is_near(length, 1e-12)
  expect letters(route) == spelled
  expect route.start == origin and route.end() == end and route.legs.size == 1
}

test "a route can be driven from start to end, and is as short as the textbook's" (seed: u32) {
  var rng = random.new(seed)
  for _ in 0..50 {
    (start, end) = (random_pose(edit rng, 5.0), random_pose(edit rng, 5.0))
    radius = between(edit rng, 0.1, 4.0)
    route = shortest(start, end, radius)
    expect is_close(route.start, start) and is_close(route.end(), end) and route.radius == radius
    expect route.length().is_near(textbook.shortest_length(start, end, radius), 1e-8)
    expect_drivable(route)
  }
}

test "a radius that's out of range is refused" {
  radius = each(0.0, -1.0, 1e-101, 1e101, F64.infinity(), F64.nan())
  expect shortest(origin, origin, radius) fails :bad_radius
}

test "a pose that's out of range is refused" {
  number = each(F64.nan(), F64.infinity(), -1e101)
  bad = each(at(number, 0.0, 0.0), at(0.0, number, 0.0), at(0.0, 0.0, number))
  expect shortest(bad, origin, 1.0) fails :bad_start
  expect shortest(origin, bad, 1.0) fails :bad_end
}

expect "{Problem.bad_radius}" == "the turning radius has to be from 1e-100 to 1e+100"
