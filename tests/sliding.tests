// Waypoints that are only a few tolerances apart, where the legs' misses could add up.

import dubins { Pose, Problem, Waypoint, around, shortest, through }
import math { tau }
import random
import ../helpers { at, between, circle, displaced, drive }

test "a track that lies between two of the headings isn't slid along" {
  track = List.filled_by(101, i => Waypoint { x: 8.0 * F64(i), y: 6.0 * F64(i) })
  expect 998.0 <= through(track, 500.0, tolerance: 5.0).length() <= 1000.0
}

test "a straight track that can be driven is driven, at any spacing and tolerance" (seed: u32) {
  var rng = random.new(seed)
  tolerance = 10.0.pow(between(edit rng, -6.0, -2.0))
  start = at(rng.float(), rng.float(), tau * F64(rng.below(8)) / 8.0)
  var poses: List<Pose> = [start]
  for i in 0..2 + rng.below(6) {
    poses.push(drive(poses[i], 0.0, between(edit rng, 0.1, 3.0) * tolerance))
  }

  track = poses.map(pose => Waypoint { x: pose.x, y: pose.y })
  route = through(track, 1.0, 8, tolerance)

  // A rock further on makes the call that goes round obstacles choose the headings itself.
  (rock, end) = (drive(start, 0.0, 5.0), drive(start, 0.0, 10.0))
  way = around(
    track + [Waypoint { x: end.x, y: end.y }],
    1.0,
    [circle(rock.x, rock.y, 0.0)],
    8,
    tolerance,
  )
  for i, pose in poses {
    line = start.position().distance_to(pose.position())
    expect route.waypoint_distances[i].is_near(line, 1e-8)
    expect way.waypoint_distances[i].is_near(line, 1e-8)
  }
}

fn abreast(y: F64) -> Waypoint { Waypoint { x: 0.0, y, heading: 0.0 } }

test "a route that slides too far is refused, and one that only slides to and fro isn't" {
  row = List.filled_by(7, i => abreast(3.0 * F64(i)))
  expect through(row[..6], 500.0, tolerance: 5.0).is_empty()
  expect through(row, 500.0, tolerance: 5.0) fails :too_short
  expect around(row, 500.0, [], tolerance: 5.0) fails :too_short
  expect through(row, 500.0).length().to_fixed(1) == "18867.6"

  moored = List.filled_by(101, i => abreast(0.4 * F64(i % 2)))
  expect through(moored, 500.0, tolerance: 5.0).is_empty()
}

test "a route that slides too far is refused before any obstacle is looked at" {
  row = List.filled_by(7, i => abreast(3.0 * F64(i))) + [Waypoint { ..abreast(18.0), x: 3000.0 }]
  rocks = [circle(1500.0, 18.0, 10.0)]
  expect around(row, 500.0, rocks, tolerance: 5.0) fails :too_short
  expect around(row, 500.0, [circle(1500.0, 18.0, -1.0)], tolerance: 5.0) fails :too_short

  way = around(row[1..], 500.0, rocks, tolerance: 5.0)
  expect way.is_clear_of(rocks) and way.length().to_fixed(3) == "3000.273"
}

test "routes that are joined can slide further than one call allows" {
  row = List.filled_by(11, i => abreast(3.0 * F64(i)))
  first = through(row[..6], 500.0, tolerance: 5.0)
  route = first.joined_to(through(row[5..], 500.0, tolerance: 5.0))
  expect route.is_empty() and route.legs.size == 10 and route.end() == at(0.0, 30.0, 0.0)
  expect route.waypoint_distances == List.filled(11, 0.0)
}

// A plain model, which tries every pair of waypoints.
fn is_too_short(track: [Waypoint], distances: [F64], tolerance: F64) -> Bool {
  for j, to in track {
    for i, from in track[..j] {
      line = (to.x - from.x).hypot(to.y - from.y)
      if line - (distances[j] - distances[i]) > line / 100.0 + 3.0 * tolerance { return true }
    }
  }

  false
}

test "a route is refused just when it's too short between some two of its waypoints" (seed: u32) {
  var rng = random.new(seed)
  for radius in [1e-90, 1.0, 500.0, 1e90] {
    tolerance = radius * between(edit rng, 0.002, 0.01)
    (heading, tide, drift) = (tau * rng.float(), tau * rng.float(), 0.5 * tolerance * rng.float())

    // A ship drifts on the tide, is knocked about, and now and then drives ahead.
    var poses: List<Pose> = [at(0.0, 0.0, heading)], distances: List<F64> = [0.0]
    for i in 0..rng.below(60) {
      drifted = Pose { ..drive(Pose { ..poses[i], heading: tide }, 0.0, drift), heading }
      next = if rng.chance(0.1) {
        drive(poses[i], 0.0, tolerance * 10.0.pow(between(edit rng, -1.0, 3.0)))
      } else {
        displaced(edit rng, drifted, 0.5 * tolerance)
      }

      distances.push(distances[i] + shortest(poses[i], next, radius, tolerance).length())
      poses.push(next)
    }

    track = poses.map(pose => Waypoint { x: pose.x, y: pose.y, heading })
    if is_too_short(track, distances, tolerance) {
      expect through(track, radius, tolerance: tolerance) fails :too_short
    } else {
      expect through(track, radius, tolerance: tolerance).waypoint_distances == distances
    }
  }
}

test "a way round is never too short, even if an obstacle turns it across its track" (seed: u32) {
  var rng = random.new(seed)
  (count, spacing) = (2 + rng.below(12), between(edit rng, 1.0, 4.9))
  track = List.filled_by(count, i => Waypoint { x: spacing * F64(i - count), y: 0.0 })
    + [Waypoint { x: 5000.0, y: 0.0 }]
  way = around(track, 500.0, [circle(40.0, 0.0, 30.0)], 4, 5.0) catch :too_short {
    expect 0.99 * spacing * F64(count - 1) > 15.0
    return
  }

  expect not is_too_short(track, way.waypoint_distances, 5.0)
}

test "rounding alone never makes a route too short, however small its tolerance" {
  row = List.filled_by(100, i => abreast(5e-10 * F64(i)))
  expect through(row, 1.0, tolerance: 1e-300).is_empty()

  // After such a long way, these legs are too short to change the distance.
  creeping = List.filled_by(100, i => Waypoint { x: 1e-7 * F64(i), y: 0.0, heading: 0.0 })
  far = Waypoint { ..creeping[0], x: -1e10 }
  expect through([far] + creeping, 1.0, tolerance: 1e-300).length() == 1e10
}

expect "{Problem.too_short}"
  == "the route would slide too far between waypoints: lower the tolerance or thin the waypoints"
