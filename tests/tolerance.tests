import dubins { Problem, Waypoint, shortest, through }
import ../helpers { at, origin }

const here = Waypoint { x: 0.0, y: 0.0 }

test "a tolerance that's negative, NaN or over a hundredth of the radius is refused" {
  tolerance = each(-0.001, -5e-324, 0.011, 0.010_000_000_001, F64.nan(), F64.infinity())
  expect shortest(origin, origin, 1.0, tolerance) fails :bad_tolerance
  expect through([here], 1.0, tolerance: tolerance) fails :bad_tolerance
}

test "a hundredth of the radius is accepted, and the route keeps it" {
  (radius, tolerance) = each((1.0, 0.0), (1.0, 0.01), (7.0, 0.07), (0.7, 0.007), (1e-100, 1e-102))
  route = shortest(origin, at(radius, 0.0, 0.0), radius, tolerance)
  expect route.tolerance == tolerance and route.truncated(radius / 2.0).tolerance == tolerance
  expect through([here], radius, tolerance: tolerance).tolerance == tolerance
}

test "a hundredth of any radius is accepted, whether it's typed in or worked out" {
  for digits in 1..2000 {
    radius = F64(digits) / 1e3
    for tolerance in [F64(digits) / 1e5, radius / 100.0, radius * 0.01] {
      expect shortest(origin, origin, radius, tolerance).is_empty()
    }
  }
}

test "a tolerance doesn't change which poses are too coarse" {
  expect shortest(origin, at(9e10, 0.0, 0.0), 1.0, 0.01).length() == 9e10
  expect shortest(origin, at(2e11, 0.0, 0.0), 1.0, 0.01) fails :too_coarse
}

expect "{Problem.bad_tolerance}"
  == "the tolerance has to be from 0 to a hundredth of the turning radius"
