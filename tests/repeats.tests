// Waypoints in a row that are at exactly the same point.

import dubins { Waypoint, around, through }
import math { pi }
import random
import ../helpers { at, circle, facing, here, letters, origin, random_pose, rounded, spot }

test "a waypoint that's repeated gives an empty leg" {
  route = through([spot(0.0, 0.0), spot(0.0, 4.0), spot(0.0, 4.0), spot(0.0, 9.0)], 1.0)
  expect route.legs.map(leg => leg.pieces.size) == [1, 0, 1]
  expect route.milestones == [4.0, 4.0, 9.0]
  expect route.pose_at(4.0) == at(0.0, 4.0, pi / 2.0)
}

test "a route isn't empty just because some of its legs are" {
  (a, b) = (spot(0.0, 0.0), spot(5.0, 0.0))
  route = through(each([a, a, b], [a, b, b]), 1.0)
  expect not route.is_empty() and letters(route) == "S"
  expect route.sample(9.0) == [origin, at(5.0, 0.0, 0.0)]
}

test "a repeated waypoint is listed twice, and adds nothing" {
  (start, end, rocks) = (facing(origin), spot(10.0, 0.0), [circle(5.0, 0.0, 1.0)])
  length = around([start, end], 1.0, rocks).length()
  expect around([start, start, end, end], 1.0, rocks).waypoint_distances
    == [0.0, 0.0, length, length]
}

test "a repeat of a waypoint that has a heading costs no circle" {
  (start, end) = (Waypoint { ..here, heading: 0.1 }, Waypoint { x: 10.0, y: 1.0 })
  route = through([start, here, end], 1.0)
  expect rounded(route.waypoint_distances) == ["0.000", "0.000", "10.050"]
  expect route.legs[0].pieces.is_empty()

  lists: List<List<Waypoint>> = [[start, end], [start, here, end], [here, start, here, end]]
  for waypoints in lists {
    expect through(waypoints, 1.0).length().to_fixed(3) == "10.050"
    expect around(waypoints, 1.0, [circle(5.0, 0.0, 1.0)]).length().to_fixed(3) == "10.109"
  }
}

test "repeats with no heading never change a route's length, wherever they're put" (seed: u32) {
  var rng = random.new(seed)
  waypoints = List.filled_by(2 + rng.below(2), _ => {
    pose = random_pose(edit rng, 5.0)
    Waypoint { x: pose.x, y: pose.y, heading: if rng.chance(0.6) { pose.heading } else { none } }
  })

  var repeated = List<Waypoint>()
  for waypoint in waypoints {
    repeat = Waypoint { ..waypoint, heading: none }
    repeated.grow_by(rng.below(3), repeat)
    repeated.push(waypoint)
    repeated.grow_by(rng.below(3), repeat)
  }

  direct = through(waypoints, 1.0, 4)
  expect through(repeated, 1.0, 4).length().is_near(direct.length(), 1e-7)

  middle = direct.pose_at(direct.milestones[0] / 2.0)
  rocks = [circle(middle.x, middle.y, 0.0)]
  way = around(waypoints, 1.0, rocks, 4)
  expect around(repeated, 1.0, rocks, 4).length().is_near(way.length(), 1e-7)
}

fn headings_through(waypoints: [Waypoint]) -> List<F64> {
  route = through(waypoints, 1.0)
  [route.start.heading] + route.legs.map(leg => leg.end.heading)
}

test "a repeat takes the nearest heading before it, or else after it" {
  given: List<F64?> = [none, none, 0.1, none, none, 0.2, none]
  expect headings_through(given.map(heading => Waypoint { ..here, heading }))
    == [0.1, 0.1, 0.1, 0.1, 0.1, 0.2, 0.2]
}

test "only a waypoint that's in the row, and at exactly that point, is a repeat" {
  start = Waypoint { ..here, heading: 0.1 }
  expect headings_through([start, Waypoint { x: -0.0, y: -0.0 }]) == [0.1, 0.1]
  expect headings_through([start, Waypoint { x: 0.0, y: 1e-12 }])[1] != 0.1
  expect headings_through([start, Waypoint { x: 9.0, y: 0.0 }, here])[2] != 0.1
}

test "a bad heading is blamed on the waypoint that gives it, and not on a repeat" {
  expect through([here, Waypoint { ..here, heading: F64.nan() }], 1.0) fails :bad_waypoint(1)
}
