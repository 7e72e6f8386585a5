// Waypoints that are only a few tolerances apart, where the legs' misses could add up.

import dubins { Waypoint, through }

test "a track that lies between two of the headings isn't slid along" {
  track = List.filled_by(101, i => Waypoint { x: 8.0 * F64(i), y: 6.0 * F64(i) })
  expect 998.0 <= through(track, 500.0, tolerance: 5.0).length() <= 1000.0
}
