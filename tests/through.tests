// Routes through waypoints, and the choice of their headings.

import dubins { Pose, Waypoint, shortest, through }
import math { pi, tau }
import random
import ../helpers { angle_between, at, between, expect_drivable, letters, origin, spot }
import ../textbook

test "waypoints in a row are joined by straight runs" {
  route = through([spot(0.0, 0.0), spot(-1.0, -1.0), spot(-1.5, -1.5), spot(-9.0, -9.0)], 5.0)
  expect letters(route) == "SSS" and route.length().is_near(9.0 * 2.0.sqrt(), 1e-12)
}

test "waypoints on a turning circle are joined by its arcs" {
  route = through([spot(2.0, 0.0), spot(0.0, 2.0), spot(-2.0, 0.0), spot(0.0, -2.0)], 2.0, 4)
  expect letters(route) == "LLL" and route.length().is_near(3.0 * pi, 1e-12)
}

test "headings that are given are kept" {
  route = through(
    [Waypoint { x: 0.0, y: 0.0, heading: 0.0 }, Waypoint { x: 3.0, y: 1.0, heading: 2.1 }],
    1.0,
  )
  expect route == shortest(origin, at(3.0, 1.0, 2.1), 1.0)
}

test "one waypoint gives an empty route" {
  route = through([spot(3.0, 4.0)], 1.0)
  expect route.legs == [] and route.length() == 0.0 and route.end() == at(3.0, 4.0, 0.0)
}

test "of combinations that tie, the earliest headings win" {
  route = through([spot(3.0, 4.0), spot(3.0, 4.0)], 1.0)
  expect route.is_empty() and route.start.heading == 0.0 and route.end().heading == 0.0
}

test "a tie at an earlier waypoint goes to the earliest heading too" {
  // Setting out east or west gives mirror images.
  north = Waypoint { x: 0.0, y: 4.0, heading: pi / 2.0 }
  east = Waypoint { x: 0.0, y: 0.0, heading: 0.0 }
  west = Waypoint { ..east, heading: pi }
  expect through([east, north], 1.0).length() == through([west, north], 1.0).length()
  expect through([spot(0.0, 0.0), north], 1.0, 2) == through([east, north], 1.0)
}

test "totals that only tie once they're rounded go by the sums on the way" {
  spots = [spot(4.0, 1.0), spot(0.0, 1.0), spot(4.0, 1.0), spot(1.0, 3.0)]
  chosen = through(spots, 1.0, 2)

  // This turns round on the first leg and not the second, which comes to a last bit more.
  rival = through([spots[0], Waypoint { ..spots[1], heading: 0.0 }, spots[2], spots[3]], 1.0, 2)
  expect rival.length() == chosen.length() and rival.milestones[1] > chosen.milestones[1]
  expect chosen.legs.map(leg => leg.end.heading) == [pi, 0.0, pi]
}

test "there are 32 headings unless you say otherwise" {
  (step, off) = (tau / 32.0, each(-0.4, 0.4))
  for i in 0..32 {
    // A far waypoint is best approached by the heading that's nearest to its bearing.
    bearing = step * (F64(i) + off)
    route = through([spot(0.0, 0.0), spot(99.0 * bearing.cos(), 99.0 * bearing.sin())], 1.0)
    expect angle_between(route.start.heading, step * F64(i)) < 1e-12
  }
}

test "close waypoints on a line that runs between two of the headings need more headings" {
  line = List.filled_by(101, i => spot(8.0 * F64(i), 6.0 * F64(i)))
  expect through(line, 50.0).length().to_fixed(3) == "30418.697"
  expect through(line, 50.0, 64).length().to_fixed(3) == "1000.211"
}

fn allowed_headings(waypoint: Waypoint, count: Size) -> List<F64> {
  if waypoint.heading is some(given) { return [given] }
  List.filled_by(count, i => F64(i) * tau / F64(count))
}

// Tries every combination of headings.
fn least_length(from: Pose?, waypoints: [Waypoint], radius: F64, count: Size) -> F64 {
  next = waypoints.first() else return 0.0
  var least = F64.infinity()
  for heading in allowed_headings(next, count) {
    pose = at(next.x, next.y, heading)
    leg = if from is some(start) { textbook.shortest_length(start, pose, radius) } else { 0.0 }
    least = min(least, leg + least_length(pose, waypoints[1..], radius, count))
  }

  least
}

test "the route visits each waypoint, and no combination of headings is shorter" (seed: u32) {
  var rng = random.new(seed)
  waypoints = List.filled_by(2 + rng.below(4), _ => {
    heading: F64? = if rng.chance(0.2) { between(edit rng, -tau, tau) } else { none }
    Waypoint { x: between(edit rng, -5.0, 5.0), y: between(edit rng, -5.0, 5.0), heading }
  })

  (radius, count) = (between(edit rng, 0.3, 3.0), 1 + rng.below(5))
  route = through(waypoints, radius, count)
  expect route.length().is_near(least_length(none, waypoints, radius, count), 1e-7)
  expect route.legs.size == waypoints.size - 1
  expect_drivable(route)
  for i, waypoint in waypoints {
    pose = if i == 0 { route.start } else { route.pose_at(route.milestones[i - 1]) }
    expect pose.x == waypoint.x and pose.y == waypoint.y
    expect allowed_headings(waypoint, count)
      .any(heading => angle_between(heading, pose.heading) < 1e-12)
  }
}

test "doubling the headings never makes a route longer" (seed: u32) {
  var rng = random.new(seed)

  // A small grid makes repeats, ties and waypoints in a row common.
  waypoints = List.filled_by(5, _ => spot(F64(rng.below(4)), F64(rng.below(4))))
  (coarse, fine) = (through(waypoints, 1.0, 4), through(waypoints, 1.0, 8))
  expect fine.length() <= coarse.length()
  expect_drivable(fine)
}

test "input that's out of range is refused" {
  good = spot(0.0, 0.0)
  expect through([], 1.0) fails :no_waypoints
  expect through([good], 0.0) fails :bad_radius
  expect through([good], 1.0, each(0, -1, Int.max_value())) fails :bad_heading_count
  expect through([good, spot(F64.nan(), 0.0)], 1.0) fails :bad_waypoint(1)
  expect through([Waypoint { ..good, heading: F64.infinity() }, good], 1.0) fails :bad_waypoint(0)
  expect through([good, spot(0.0, 1e12)], 1.0) fails :too_coarse
}
