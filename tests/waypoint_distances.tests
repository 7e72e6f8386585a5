// The distances that a route lists for its waypoints.

import dubins { Waypoint, shortest, through }
import ../helpers { at, origin }

fn along_x(xs: [F64]) -> List<Waypoint> { xs.map(x => Waypoint { x, y: 0.0 }) }

test "a route between two poses lists both, even if they're the same" {
  expect shortest(origin, at(7.0, 0.0, 0.0), 1.0).waypoint_distances == [0.0, 7.0]
  expect shortest(origin, origin, 1.0).waypoint_distances == [0.0, 0.0]
}

test "a route through waypoints lists each of them, from 0" {
  expect through(along_x([2.0]), 1.0).waypoint_distances == [0.0]
  expect through(along_x([2.0, 6.0, 6.0, 9.0]), 1.0).waypoint_distances == [0.0, 4.0, 4.0, 7.0]
}

test "a truncated route keeps the distances that are no more than its length" {
  route = through(along_x([0.0, 0.0, 4.0, 4.0, 9.0]), 1.0)
  for (cut, count) in [(0.0, 2), (3.9, 2), (4.0, 4), (8.9, 4), (9.0, 5), (99.0, 5)] {
    expect route.truncated(cut).waypoint_distances == route.waypoint_distances[..count]
  }

  expect route.truncated(8.0).truncated(3.0).waypoint_distances == [0.0, 0.0]
}
