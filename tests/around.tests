// Ways round obstacles, and when `around` refuses. around_model.tests compares it with a model.

import dubins { Circle, Problem, Route, Touch, around, shortest, through }
import math { pi }
import random
import ../helpers {
  at, between, circle, driven_end, expect_drivable, facing, here, is_close, letters, origin,
  rounded, spot,
}

// Plans from the origin to a place on the x axis, facing along it.
fn trip(x: F64, obstacles: [Circle], tolerance: F64 = 0.0) -> Route {
  route = around([facing(origin), facing(at(x, 0.0, 0.0))], 1.0, obstacles, 32, tolerance)
  expect route.is_clear_of(obstacles) and route.start == origin and route.end() == at(x, 0.0, 0.0)
  expect route.waypoint_distances == [0.0, route.length()]
  expect_drivable(route)
  route
}

test "a rock is passed on its nearer side, by a passing place" {
  route = trip(10.0, [circle(5.0, -0.5, 1.0)])
  expect route.length().to_fixed(3) == "10.059" and route.legs.size == 2
  expect is_close(route.legs[0].end, at(5.0, 0.54, 0.0))
}

test "a rock that's dead ahead is passed on the side whose passing place comes first" {
  route = trip(10.0, [circle(5.0, 0.0, 1.0)])
  expect route.length().to_fixed(3) == "10.220" and route.legs.all(leg => leg.end.y >= 0.0)
  expect route == trip(10.0, [circle(5.0, 0.0, 1.0)])
}

test "a point is an obstacle too" {
  expect trip(10.0, [circle(5.0, 0.0, 0.0)]).length().to_fixed(5) == "10.00008"
}

test "a route that's clear is kept, even if it crosses a ring" {
  line = shortest(origin, at(10.0, 0.0, 0.0), 1.0)
  expect trip(10.0, [circle(5.0, 1.01, 1.0), circle(5.0, -1.01, 1.0)]) == line
  expect trip(10.0, []) == line and trip(10.0, [circle(5.0, 1.0005, 1.0)]) == line
}

test "the tolerance is room that's kept from an obstacle" {
  route = trip(10.0, [circle(5.0, 1.0005, 1.0)], 0.001)
  expect route.length().to_fixed(4) == "10.0003" and route.tolerance == 0.001
}

test "a way past a row of close obstacles doesn't jump along it" {
  rocks = List.filled_by(5, i => circle(300.0 + 4.0 * F64(i), 0.0, 2.0))
  route = around([origin, at(1000.0, 0.0, 0.0)].map(facing), 500.0, rocks, tolerance: 5.0)
  expect route.length().to_fixed(3) == "1000.346" and route.is_clear_of(rocks)
}

test "a way round only misses an end beside a waypoint, however close its passing places" (
  seed: u32,
) {
  var rng = random.new(seed)

  // An island takes several passing places, where a rock may only take one.
  (tolerance, size) = (between(edit rng, 0.002, 0.01), each(0.0, 20.0) + rng.float().powi(3))
  middle = size + 3.0
  (dx, dy) = (between(edit rng, 0.2, 3.0) * tolerance, between(edit rng, -1.0, 1.0) * tolerance)
  rocks = List.filled_by(2 + rng.below(4), i => circle(middle + dx * F64(i), dy * F64(i), size))
  route = around([origin, at(2.0 * middle, 0.0, 0.0)].map(facing), 1.0, rocks, tolerance: tolerance)
  expect route.length() >= 2.0 * (middle - tolerance) and route.is_clear_of(rocks)
  for leg in route.legs[1..route.legs.size - 1] {
    expect is_close(driven_end(leg), leg.end, 1e-8, 1e-8)
  }
}

test "another pattern can do without a passing place" {
  route = trip(-10.0, [circle(-5.0, 2.0, 0.5)])
  expect route.legs.size == 1 and letters(route) == "RSR" and route.length().to_fixed(3) == "16.283"
}

test "an island is followed by its nearer shore" {
  route = trip(100.0, [circle(50.0, -5.0, 40.0)])
  expect route.length().to_fixed(3) == "127.608" and route.legs.all(leg => leg.end.y >= 0.0)
}

test "a waypoint off a large island's shore saves going by its distant passing places" {
  (start, end, island) = (spot(9988.07, 581.71), spot(9909.64, 1378.04), [circle(0.0, 0.0, 1e4)])
  expect around([start, end], 1.0, island).length().to_fixed(3) == "2029.876"
  expect around([start, spot(9961.8, 981.15), end], 1.0, island).length().to_fixed(3) == "800.606"
}

test "a rock changes the heading at an earlier waypoint" {
  (waypoints, rocks) =
    ([facing(origin), spot(10.0, 0.0), spot(10.0, 10.0)], [circle(10.0, 6.0, 1.5)])
  direct = through(waypoints, 2.0)
  expect rounded(direct.waypoint_distances) == ["0.000", "10.177", "20.354"]
  expect is_close(direct.legs[0].end, at(10.0, 0.0, pi / 4.0)) and not direct.is_clear_of(rocks)

  route = around(waypoints, 2.0, rocks)
  expect rounded(route.waypoint_distances) == ["0.000", "10.073", "20.743"]
  expect route.length() == route.waypoint_distances[2] and route.is_clear_of(rocks)
  expect is_close(route.pose_at(route.waypoint_distances[1]), at(10.0, 0.0, 3.0 * pi / 16.0))
  expect rounded(route.truncated(18.0).waypoint_distances) == ["0.000", "10.073"]
}

fn wall() -> List<Circle> {
  [-3.0, -1.5, 0.0, 1.5, 3.0, 4.5].map(y => circle(10.0, y, 1.0))
}

test "a wall is passed by its nearer end, however it's listed" {
  route = trip(20.0, wall())
  expect route.length().to_fixed(3) == "21.607" and route.legs.all(leg => leg.end.y <= 0.0)
  expect trip(20.0, wall().reversed()) == route
}

test "planning again on the way round gives the rest of it" {
  route = trip(20.0, wall())
  for (distance, left) in [(3.0, "18.607"), (10.7, "10.907"), (15.0, "6.607")] {
    rest = around([facing(route.pose_at(distance)), facing(route.end())], 1.0, wall())
    expect rest.length().to_fixed(3) == left
  }
}

test "there's no way if there's no room to turn" {
  expect trip(10.0, [circle(1.74, 0.0, 1.0)]).length().to_fixed(3) == "10.455"
  expect trip(10.0, [circle(1.5, 0.0, 1.0)]) fails :no_way(1)
}

test "there's no way to the first waypoint that's walled in" {
  waypoints = [facing(origin), spot(10.0, 0.0), spot(20.0, 0.0), spot(30.0, 0.0)]
  pen = [(17.0, 0.0), (23.0, 0.0), (20.0, 3.0), (20.0, -3.0)].map(((x, y)) => circle(x, y, 2.5))
  expect around(waypoints, 1.0, pen) fails :no_way(2)
}

test "the first waypoint that touches is named, with its first obstacle, before any lack of a way" {
  waypoints = [facing(origin), spot(10.0, 0.0), spot(20.0, 0.0), spot(30.0, 0.0)]
  (no_room, at_last) = (circle(1.5, 0.0, 1.0), circle(30.0, 0.0, 1.0))
  obstacles = [no_room, at_last, circle(20.0, 1.0, 1.0), circle(20.0, 0.0, 1.0)]
  expect around(waypoints, 1.0, obstacles) fails :waypoint_touches(Touch {
    waypoint: 2,
    obstacle: 2,
  })
}

test "a lone waypoint touches what's within the tolerance" {
  near = [circle(0.0, 1.0005, 1.0)]
  expect around([here], 1.0, near) == through([here], 1.0)
  expect around([here], 1.0, near, 32, 0.001) fails :waypoint_touches(Touch {
    waypoint: 0,
    obstacle: 0,
  })
}

test "bad input is refused as it is for a route through waypoints" {
  (good, obstacles) = (spot(0.0, 0.0), [circle(0.0, 0.0, 1.0), circle(0.0, 0.0, -1.0)])
  expect around([good], 0.0, obstacles) fails :bad_radius
  expect around([good], 1.0, obstacles, 32, 0.02) fails :bad_tolerance
  expect around([good], 1.0, obstacles, 0) fails :bad_heading_count
  expect around([], 1.0, obstacles) fails :no_waypoints
  expect around([good, spot(F64.nan(), 0.0)], 1.0, obstacles) fails :bad_waypoint(1)
  expect around([good, spot(0.0, 1e12)], 1.0, obstacles) fails :too_coarse
}

test "the messages for a touch and for no way say which waypoint it is" {
  touch = Problem.waypoint_touches(Touch { waypoint: 2, obstacle: 0 })
  expect "{touch}" == "waypoint 2 touches obstacle 0"
  expect "{Problem.no_way(3)}" == "no way round the obstacles was found to waypoint 3"
}

test "a waypoint that touches an obstacle is refused, but a bad obstacle is refused first" {
  (ahead, at_end) = (circle(5.0, 0.0, 1.0), circle(10.0, 0.5, 1.0))
  expect trip(10.0, [ahead, at_end]) fails :waypoint_touches(Touch { waypoint: 1, obstacle: 1 })
  expect trip(10.0, [ahead, at_end, circle(0.0, 9.0, -1.0)]) fails :bad_obstacle(2)
}
