// Where a route first hits an obstacle, with and without a tolerance.

import dubins { Circle, Hit, Pose, Route, Waypoint, shortest, through }
import math { pi }
import random
import ../helpers {
  Trip, allowance, allowance_between, at, between, blurred_trip, circle, curvature_of, displaced,
  drive, facing, letters, nearest_approach, origin, random_pose, random_route, scenes,
}

fn line() -> Route { shortest(origin, at(10.0, 0.0, 0.0), 1.0) }

// How far a pose is outside a circle. It's negative inside.
fn clearance(pose: Pose, obstacle: Circle) -> F64 {
  (pose.x - obstacle.center.x).hypot(pose.y - obstacle.center.y) - obstacle.radius
}

test "where a line meets a circle" {
  (obstacle, distance) = each(
    (circle(5.0, 0.0, 1.0), 4.0),
    (circle(8.0, -3.0, 5.0), 4.0),
    (circle(5.0, 1.0, 1.0), 5.0),  // It grazes the edge.
    (circle(7.0, 0.0, 0.0), 7.0),
    (circle(-0.5, 0.0, 1.0), 0.0),   // It starts inside.
    (circle(11.0, 0.0, 1.0), 10.0),  // It ends on the edge.
  )

  expect line().first_hit([obstacle]) == Hit { distance, obstacle: 0 }
  expect not line().is_clear_of([obstacle])
}

test "a line misses what's beside, behind or beyond it" {
  misses = [circle(5.0, 1.000001, 1.0), circle(-1.000001, 0.0, 1.0), circle(11.000001, 0.0, 1.0)]
  expect line().is_clear_of(misses) and line().is_clear_of([])
}

test "a miss of less than 1e-9 of the turning radius is a touch, at any scale" {
  radius = each(1e-90, 1e-6, 1.0, 1e6, 1e90)
  route = shortest(origin, at(11.0 * radius, radius, pi / 2.0), radius)
  expect letters(route) == "SL"
  for (gap, is_clear) in [(0.9e-9, false), (1.1e-9, true)] {
    // These are behind the start, beside the line, outside the arc and beyond the end.
    reach = 1.0 + gap
    outside = (1.0 + reach) / 2.0.sqrt()
    for (x, y) in [
      (-reach, 0.0),
      (5.0, reach),
      (10.0 + outside, 1.0 - outside),
      (11.0, 1.0 + reach),
    ] {
      expect route.is_clear_of([circle(x * radius, y * radius, radius)]) == is_clear
    }
  }
}

test "far from the origin, so is a miss of less than 1e-14 of the coordinates" {
  far = each(1e10, -1e10)
  along_x = shortest(at(far, 0.0, 0.0), at(far + 10.0, 0.0, 0.0), 1.0)
  along_y = shortest(at(0.0, far, pi / 2.0), at(0.0, far + 10.0, pi / 2.0), 1.0)
  for (gap, is_clear) in [(0.9e-4, false), (1.1e-4, true)] {
    expect along_x.is_clear_of([circle(far + 5.0, gap, 0.0)]) == is_clear
    expect along_y.is_clear_of([circle(gap, far + 5.0, 0.0)]) == is_clear
  }
}

test "a long run touches what's a hair beyond its end, as it does what's a hair beside it" {
  route = shortest(at(-1e10, 0.0, 0.0), origin, 1.0)
  expect not route.is_clear_of([circle(-1.0, 5e-5, 0.0)])
  expect not route.is_clear_of([circle(5e-5, 0.0, 0.0)])
}

test "where an arc meets a circle" {
  side = each(1.0, -1.0)
  half_turn = shortest(origin, at(0.0, 4.0 * side, pi), 2.0)
  for (obstacle, distance) in [
    (circle(2.0, 2.0 * side, 2.0), pi / 3.0),
    (circle(3.0, 2.0 * side, 1.0), pi),   // It grazes the edge from outside the turn.
    (circle(1.0, 2.0 * side, 1.0), pi),   // And from inside.
    (circle(0.0, 2.0 * side, 2.0), 0.0),  // This is the turning circle itself.
  ] {
    expect half_turn.first_hit([obstacle]) is some(hit) and hit.distance.is_near(distance, 1e-7)
  }

  // One is in the middle of the turn, and the other on the half of its circle that isn't driven.
  expect half_turn.is_clear_of([circle(0.0, 2.0 * side, 1.99), circle(-2.0, 2.0 * side, 1.0)])
}

test "the nearest obstacle is reported, and of two as near, the one that's listed first" {
  obstacles = [circle(8.0, 0.0, 1.0), circle(5.0, 0.0, 2.0), circle(4.0, 0.0, 1.0)]
  expect line().first_hit(obstacles) == Hit { distance: 3.0, obstacle: 1 }
}

test "obstacles that meet at a joint are reported as each one alone would be" (seed: u32) {
  var rng = random.new(each(seed, 0))  // Seed 0 is a known hard case.
  route = random_route(edit rng)
  for piece in route.pieces() {
    // Rounding decides whether each of these is met by this piece, or by the next.
    obstacles = List.filled_by(3, _ => {
      radius = between(edit rng, 0.0, 0.2)
      center = drive(piece.end, 0.0, radius)
      circle(center.x, center.y, radius)
    })

    alone = obstacles.map(obstacle => route.first_hit([obstacle])?.distance else panic("missed"))
    distance = alone.min() else panic("there are three")
    expect route.first_hit(obstacles) is some(hit)
      and hit.distance == distance
      and alone.find(distance) == hit.obstacle
  }
}

test "a hit is never beyond the route's end" (seed: u32) {
  var rng = random.new(each(seed, 16))  // Seed 16 is decided by a last bit.
  route = random_route(edit rng)
  expect route.first_hit([circle(route.end().x, route.end().y, 0.0)]) is some(hit)
    and hit.distance <= route.length()
}

test "a route that's truncated at a hit still touches it, however far it has come" (seed: u32) {
  var rng = random.new(each(seed, 14))  // Seed 14 is a known hard case.
  for far in [3.0, 1e8, 1e10] {
    poses = [random_pose(edit rng, 3.0), random_pose(edit rng, far), random_pose(edit rng, 3.0)]
    route = through(poses.map(facing), 1.0)
    for radius in [0.0, 0.3] {
      spot = route.pose_at(max(route.length() - between(edit rng, 0.0, 5.0), 0.0))
      obstacle = circle(spot.x, spot.y, radius)
      hit = route.first_hit([obstacle]) else panic("it was missed")
      part = route.truncated(hit.distance)
      expect not part.is_clear_of([obstacle])
      expect hit.distance == 0.0 or clearance(part.end(), obstacle).abs() <= allowance(1.0, far)
    }
  }
}

test "an empty route hits only what it's standing in" {
  route = each(shortest(origin, origin, 1.0), line().truncated(0.0))
  obstacles = [circle(2.0, 0.0, 1.0), circle(0.0, 0.5, 1.0)]
  expect route.first_hit(obstacles) == Hit { distance: 0.0, obstacle: 1 }
  expect route.is_clear_of(obstacles[..1])
}

test "a hit is on an obstacle's edge, and no earlier sample is inside one" (seed: u32) {
  var rng = random.new(seed)
  route = random_route(edit rng)
  obstacles = List.filled_by(4, _ => {
    circle(between(edit rng, -9.0, 9.0), between(edit rng, -9.0, 9.0), between(edit rng, 0.0, 3.0))
  })

  var clear_part = route
  if route.first_hit(obstacles) is some(hit) {
    gap = clearance(route.pose_at(hit.distance), obstacles[hit.obstacle])
    expect gap <= 1e-8
    if hit.distance == 0.0 { return }
    expect gap >= -1e-8
    clear_part = route.truncated(hit.distance)
  }

  for pose in clear_part.sample(0.05) {
    expect obstacles.all(obstacle => clearance(pose, obstacle) >= -1e-8)
  }
}

test "a circle that just reaches the route is hit, and one that just doesn't is missed" (
  seed: u32,
) {
  var rng = random.new(seed)
  for radius in [1e-90, 1e-3, 1.0, 1e90] {
    route =
      shortest(random_pose(edit rng, 4.0 * radius), random_pose(edit rng, 4.0 * radius), radius)
    for reach in [2.0, 6.0, 1e5] {
      center = random_pose(edit rng, reach * radius).position()
      nearest =
        route.pieces().map(piece => nearest_approach(piece, center)).min() else panic("no pieces")
      expect not route.is_clear_of([Circle { center, radius: nearest }])

      smaller = nearest - 1e-8 * radius
      if smaller >= 0.0 {
        expect route.is_clear_of([Circle { center, radius: smaller }])
      }
    }
  }
}

test "a miss within a piece's allowance is a touch, on any side and at either end" (seed: u32) {
  var rng = random.new(seed)
  for far in [3.0, 1e6, 1e10] {
    poses = [random_pose(edit rng, 3.0), random_pose(edit rng, far), random_pose(edit rng, 3.0)]
    route = through(poses.map(facing), 1.0)
    for piece in route.pieces() {
      allowed = allowance_between(piece.start, piece.start, 1.0)
      for share in [0.0, rng.float(), 1.0] {
        spot = drive(piece.start, curvature_of(piece), share * piece.length)
        center = drive(Pose { ..spot, heading: between(edit rng, -pi, pi) }, 0.0, 0.7 * allowed)
        obstacle = circle(center.x, center.y, 0.0)
        hit = route.first_hit([obstacle]) else panic("it was missed")
        expect not route.truncated(hit.distance).is_clear_of([obstacle])
      }
    }
  }
}

test "passing within the tolerance is a touch, also once the route is truncated" {
  (near, far) = (circle(5.0, 1.0005, 1.0), circle(5.0, 1.002, 1.0))
  whole = shortest(origin, at(10.0, 0.0, 0.0), 1.0, 0.001)
  route = each(whole, whole.truncated(8.0))
  expect route.first_hit([near]) is some(hit) and hit.distance.is_near(4.968365367080, 1e-11)
  expect route.is_clear_of([far]) and line().is_clear_of([near, far])
}

test "a shore that's within the tolerance is hit before a rock that's further on" {
  (end, obstacles) = (at(2000.0, 0.0, 0.0), [circle(1000.0, 10001.0, 1e4), circle(900.0, 0.0, 1.0)])
  (loose, exact) = (shortest(origin, end, 500.0, 5.0), shortest(origin, end, 500.0))
  hit = loose.first_hit(obstacles) else panic("both were missed")
  expect (hit.distance.to_fixed(3), hit.obstacle) == ("717.115", 0)
  expect loose.truncated(717.0).is_clear_of(obstacles)
  expect exact.first_hit(obstacles) == Hit { distance: 899.0, obstacle: 1 }

  ahead = [circle(1010.0, 0.0, 10.0)]
  expect loose.first_hit(ahead)?.distance == 995.0 and exact.first_hit(ahead)?.distance == 1000.0
}

test "a route that goes nowhere touches what's within its tolerance" {
  route = through([Waypoint { x: 0.0, y: 0.0 }], 1.0, tolerance: 0.001)
  obstacles = [circle(0.0, 0.0011, 0.0), circle(0.0, 0.0009, 0.0)]
  expect route.first_hit(obstacles) == Hit { distance: 0.0, obstacle: 1 }
}

test "a miss by just under the tolerance is a touch, and one by just over is clear" (seed: u32) {
  var rng = random.new(seed)
  for radius in [1e-90, 1e-3, 1.0, 1e90] {
    tolerance = radius * 10.0.pow(between(edit rng, -6.0, -2.0))
    (start, end) = (random_pose(edit rng, 4.0 * radius), random_pose(edit rng, 4.0 * radius))
    route = shortest(start, end, radius, tolerance)
    for reach in [3.0 * tolerance, radius, 6.0 * radius] {
      spot = route.pose_at(between(edit rng, 0.0, 1.2) * route.length())
      center = displaced(edit rng, spot, reach).position()
      nearest =
        route.pieces().map(piece => nearest_approach(piece, center)).min() else panic("no pieces")
      near = Circle { center, radius: max(nearest - 0.99 * tolerance, 0.0) }
      hit = route.first_hit([near]) else panic("it was missed")
      expect not route.truncated(hit.distance).is_clear_of([near])

      smaller = nearest - 1.01 * tolerance
      if smaller >= 0.0 {
        expect route.is_clear_of([Circle { center, radius: smaller }])
      }
    }
  }
}

test "an obstacle is hit whether it's on the pieces as they're listed or as they're driven" (
  seed: u32,
) {
  var rng = random.new(seed)
  for scene in scenes {
    trip = blurred_trip(edit rng, scene, 0.5)
    route = shortest(trip.start, trip.end, trip.radius, trip.tolerance)
    var driven = route.start, spots: List<Pose> = [route.start, route.end()]
    for piece in route.pieces() {
      curvature = curvature_of(piece)
      spots.push(drive(driven, curvature, rng.float() * piece.length))
      driven = drive(driven, curvature, piece.length)
      spots.extend([driven, displaced(edit rng, piece.end, 0.99 * trip.tolerance)])
    }

    for spot in spots {
      obstacle = Circle { center: spot.position(), radius: 0.0 }
      hit = route.first_hit([obstacle]) else panic("it was missed")
      expect not route.truncated(hit.distance).is_clear_of([obstacle])
    }
  }
}

test "a route that's cut before its first hit is clear, and one that's cut there isn't" (
  seed: u32,
) {
  var rng = random.new(seed)
  for scene in scenes {
    for _ in 0..10 {
      Trip { start, end, radius, tolerance, .. } = blurred_trip(edit rng, scene, 0.5)
      route = shortest(start, end, radius, tolerance)

      // Each of these is within the tolerance of the route somewhere, and may cross it.
      obstacles = List.filled_by(1 + rng.below(3), _ => {
        size = radius * 10.0.pow(between(edit rng, -4.0, 1.0))
        spot = route.pose_at(between(edit rng, 0.0, 1.1) * route.length())
        center = displaced(edit rng, spot, size + 0.5 * rng.float() * tolerance).position()
        Circle { center, radius: size }
      })

      hit = route.first_hit(obstacles) else panic("they were missed")
      expect not route.truncated(hit.distance).is_clear_of([obstacles[hit.obstacle]])
      if hit.distance == 0.0 { continue }

      rounding = 2.0 * allowance(radius, scene.reach)
      smaller = obstacles.map(obstacle => Circle { ..obstacle, radius: obstacle.radius - rounding })
      for share in [rng.float(), 1.0 - 1e-12] {
        expect route.truncated(share * hit.distance).is_clear_of(smaller)
      }
    }
  }
}

test "an obstacle on the route is found, however small and wherever it is" (seed: u32) {
  var rng = random.new(seed)
  leg = random_route(edit rng).legs[0]
  offset = each(0.0, 5e6)
  (start, end) =
    (Pose { ..leg.start, x: leg.start.x + offset }, Pose { ..leg.end, x: leg.end.x + offset })
  route = shortest(start, end, between(edit rng, 0.3, 3.0))
  for distance in [0.0, route.pieces()[0].length, rng.float() * route.length(), route.length()] {
    spot = route.pose_at(distance)
    for radius in [0.0, 1e-12, 1e-6] {
      hit = route.first_hit([circle(spot.x, spot.y, radius)]) else panic("it was missed")
      expect hit.distance <= distance + 1e-7
    }
  }
}

test "an obstacle that's out of range is refused, even after one that's hit" {
  bad = each(
    circle(0.0, 0.0, -1.0),
    circle(0.0, 0.0, F64.nan()),
    circle(F64.nan(), 0.0, 1.0),
    circle(0.0, F64.infinity(), 1.0),
  )

  expect line().is_clear_of([circle(0.0, 0.0, 1.0), bad]) fails :bad_obstacle(1)
}
