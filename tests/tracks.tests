// Waypoints that are only a few tolerances apart, where the legs' misses could add up.

import dubins { Pose, Waypoint, around, through }
import math { tau }
import random
import ../helpers { at, between, circle, drive }

test "a track that lies between two of the headings isn't slid along" {
  track = List.filled_by(101, i => Waypoint { x: 8.0 * F64(i), y: 6.0 * F64(i) })
  expect 998.0 <= through(track, 500.0, tolerance: 5.0).length() <= 1000.0
}

test "a straight track that can be driven is driven, at any spacing and tolerance" (seed: u32) {
  var rng = random.new(seed)
  tolerance = 10.0.pow(between(edit rng, -6.0, -2.0))
  start = at(rng.float(), rng.float(), tau * F64(rng.below(8)) / 8.0)
  var poses: List<Pose> = [start]
  for i in 0..2 + rng.below(6) {
    poses.push(drive(poses[i], 0.0, between(edit rng, 0.1, 3.0) * tolerance))
  }

  track = poses.map(pose => Waypoint { x: pose.x, y: pose.y })
  route = through(track, 1.0, 8, tolerance)

  // A rock further on makes the call that goes round obstacles choose the headings itself.
  (rock, end) = (drive(start, 0.0, 5.0), drive(start, 0.0, 10.0))
  way = around(
    track + [Waypoint { x: end.x, y: end.y }],
    1.0,
    [circle(rock.x, rock.y, 0.0)],
    8,
    tolerance,
  )
  for i, pose in poses {
    line = start.position().distance_to(pose.position())
    expect route.waypoint_distances[i].is_near(line, 1e-8)
    expect way.waypoint_distances[i].is_near(line, 1e-8)
  }
}

fn abreast(y: F64) -> Waypoint { Waypoint { x: 0.0, y, heading: 0.0 } }

test "a route that slides too far is refused, and one that only slides to and fro isn't" {
  row = List.filled_by(7, i => abreast(3.0 * F64(i)))
  expect through(row[..6], 500.0, tolerance: 5.0).is_empty()
  expect through(row, 500.0, tolerance: 5.0) fails _
  expect around(row, 500.0, [], tolerance: 5.0) fails _
  expect through(row, 500.0).length().to_fixed(1) == "18867.6"

  moored = List.filled_by(101, i => abreast(0.4 * F64(i % 2)))
  expect through(moored, 500.0, tolerance: 5.0).is_empty()
}
