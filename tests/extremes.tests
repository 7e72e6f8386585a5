import dubins { Circle, Point, Pose, Route, Waypoint, shortest, through }
import random
import ../helpers { at, between }

fn expect_finite(route: Route) {
  expect 0.0 <= route.length() < F64.infinity()
  middle = route.pose_at(route.length() / 2.0)
  expect middle.x.is_finite() and middle.y.is_finite() and middle.heading.is_finite()

  // A route can swing out to where no obstacle may be put.
  point = Circle { center: Point { x: middle.x, y: middle.y }, radius: 0.0 }
  if max(middle.x.abs(), middle.y.abs()) > 1e100 {
    expect route.is_clear_of([point]) fails :bad_obstacle(0)
  } else {
    expect not route.is_clear_of([point])
  }
}

test "any numbers at all are refused or give a finite route" (start: Pose, end: Pose, radius: F64) {
  expect_finite(shortest(start, end, radius) catch _ { return })
}

test "any tolerance at all is refused or gives a finite route" (
  end: Pose,
  radius: F64,
  given: F64,
) {
  (start, tolerance) = (each(at(0.0, 0.0, 0.0), end), each(given, radius / 100.0))
  expect_finite(shortest(start, end, radius, tolerance) catch _ { return })
}

test "every scale that's in range gives a finite route" (seed: u32) {
  var rng = random.new(seed)
  radius = 10.0.pow(between(edit rng, -99.9, 89.0))
  numbers =
    List.filled_by(6, _ => between(edit rng, -1.0, 1.0) * 10.0.pow(between(edit rng, -20.0, 10.0)))
  start = at(numbers[0] * radius, numbers[1] * radius, numbers[2])
  end = at(numbers[3] * radius, numbers[4] * radius, numbers[5])
  expect_finite(shortest(start, end, radius))
  expect_finite(shortest(start, end, radius, radius / 100.0))
  expect_finite(
    through([start, end, start].map(pose => Waypoint { x: pose.x, y: pose.y }), radius, 3)
  )
}
