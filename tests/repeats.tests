// Waypoints in a row that are at exactly the same point.

import dubins { Waypoint, around, through }
import random
import ../helpers { circle, here, random_pose, rounded }

test "a repeat of a waypoint that has a heading costs no circle" {
  (start, end) = (Waypoint { ..here, heading: 0.1 }, Waypoint { x: 10.0, y: 1.0 })
  route = through([start, here, end], 1.0)
  expect rounded(route.waypoint_distances) == ["0.000", "0.000", "10.050"]
  expect route.legs[0].pieces.is_empty()

  lists: List<List<Waypoint>> = [[start, end], [start, here, end], [here, start, here, end]]
  for waypoints in lists {
    expect through(waypoints, 1.0).length().to_fixed(3) == "10.050"
    expect around(waypoints, 1.0, [circle(5.0, 0.0, 1.0)]).length().to_fixed(3) == "10.109"
  }
}

test "repeats with no heading never change a route's length, wherever they're put" (seed: u32) {
  var rng = random.new(seed)
  waypoints = List.filled_by(2 + rng.below(2), _ => {
    pose = random_pose(edit rng, 5.0)
    Waypoint { x: pose.x, y: pose.y, heading: if rng.chance(0.6) { pose.heading } else { none } }
  })

  var repeated = List<Waypoint>()
  for waypoint in waypoints {
    repeat = Waypoint { ..waypoint, heading: none }
    repeated.grow_by(rng.below(3), repeat)
    repeated.push(waypoint)
    repeated.grow_by(rng.below(3), repeat)
  }

  direct = through(waypoints, 1.0, 4)
  expect through(repeated, 1.0, 4).length().is_near(direct.length(), 1e-7)

  spot = direct.pose_at(direct.milestones[0] / 2.0)
  rocks = [circle(spot.x, spot.y, 0.0)]
  way = around(waypoints, 1.0, rocks, 4)
  expect around(repeated, 1.0, rocks, 4).length().is_near(way.length(), 1e-7)
}

fn headings_through(waypoints: [Waypoint]) -> List<F64> {
  route = through(waypoints, 1.0)
  [route.start.heading] + route.legs.map(leg => leg.end.heading)
}

test "a repeat takes the nearest heading before it, or else after it" {
  given: List<F64?> = [none, none, 0.1, none, none, 0.2, none]
  expect headings_through(given.map(heading => Waypoint { ..here, heading }))
    == [0.1, 0.1, 0.1, 0.1, 0.1, 0.2, 0.2]
}

test "only a waypoint that's in the row, and at exactly that point, is a repeat" {
  start = Waypoint { ..here, heading: 0.1 }
  expect headings_through([start, Waypoint { x: -0.0, y: -0.0 }]) == [0.1, 0.1]
  expect headings_through([start, Waypoint { x: 0.0, y: 1e-12 }])[1] != 0.1
  expect headings_through([start, Waypoint { x: 9.0, y: 0.0 }, here])[2] != 0.1
}

test "a bad heading is blamed on the waypoint that gives it, and not on a repeat" {
  expect through([here, Waypoint { ..here, heading: F64.nan() }], 1.0) fails :bad_waypoint(1)
}
