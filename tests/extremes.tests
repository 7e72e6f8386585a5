// Numbers of every size, which have to be refused or give a finite route.

import dubins { Circle, Point, Pose, Route, Waypoint, around, shortest, through }
import random
import ../helpers { at, between, circle }

fn expect_finite(route: Route) {
  expect 0.0 <= route.length() < F64.infinity()
  middle = route.pose_at(route.length() / 2.0)
  expect middle.x.is_finite() and middle.y.is_finite() and middle.heading.is_finite()

  // A route can swing out to where no obstacle may be put.
  point = Circle { center: Point { x: middle.x, y: middle.y }, radius: 0.0 }
  if max(middle.x.abs(), middle.y.abs()) > 1e100 {
    expect route.is_clear_of([point]) fails :bad_obstacle(0)
  } else {
    expect not route.is_clear_of([point])
  }
}

test "any numbers at all are refused or give a finite route" (start: Pose, end: Pose, radius: F64) {
  expect_finite(shortest(start, end, radius) catch _ { return })
}

test "any tolerance at all is refused or gives a finite route" (
  end: Pose,
  radius: F64,
  given: F64,
) {
  (start, tolerance) = (each(at(0.0, 0.0, 0.0), end), each(given, radius / 100.0))
  expect_finite(shortest(start, end, radius, tolerance) catch _ { return })
}

test "every scale that's in range gives a finite route" (seed: u32) {
  var rng = random.new(seed)
  radius = 10.0.pow(between(edit rng, -99.9, 89.0))
  numbers =
    List.filled_by(6, _ => between(edit rng, -1.0, 1.0) * 10.0.pow(between(edit rng, -20.0, 10.0)))
  start = at(numbers[0] * radius, numbers[1] * radius, numbers[2])
  end = at(numbers[3] * radius, numbers[4] * radius, numbers[5])
  expect_finite(shortest(start, end, radius))
  expect_finite(shortest(start, end, radius, radius / 100.0))
  expect_finite(
    through([start, end, start].map(pose => Waypoint { x: pose.x, y: pose.y }), radius, 3)
  )
}

test "the way round a rock is the same at every scale, and far from the origin" (seed: u32) {
  var rng = random.new(seed)
  (radius, far) = (10.0.pow(between(edit rng, -99.9, 89.0)), 10.0.pow(between(edit rng, 0.0, 10.0)))
  waypoints = [0.0, 10.0].map(x => Waypoint { x: (far + x) * radius, y: 0.0, heading: 0.0 })
  rocks = [circle((far + 5.0) * radius, -0.5 * radius, radius)]
  route = around(waypoints, radius, rocks, 32, each(0.0, radius / 100.0))
  expect route.is_clear_of(rocks) and (route.length() / radius).is_near(10.059, 0.001)
}

test "any other obstacle at all is refused or avoided" (other: Circle) {
  waypoints = [0.0, 10.0].map(x => Waypoint { x, y: 0.0, heading: 0.0 })
  rocks = [circle(5.0, 0.0, 1.0), other]
  route = around(waypoints, 1.0, rocks) catch problem {
    expect problem is :bad_obstacle(1) | :waypoint_touches(_) | :no_way(1)
    return
  }

  expect route.is_clear_of(rocks)
  expect_finite(route)
}

test "a shore whose ring is too coarse to plan on is still kept off" {
  waypoints = [0.0, 10.0].map(x => Waypoint { x, y: 0.0, heading: 0.0 })
  rocks = [circle(5.0, 0.0, 1.0), circle(0.0, 1e13 + 1.0, 1e13)]
  route = around(waypoints, 1.0, rocks)
  expect route.length().is_near(10.220, 0.001) and route.legs[0].end.y < 0.0
}
