// What the tests of several modules share.

import math { pi, tau }
import random
import ./headings { Waypoint }
import ./leg { Leg }
import ./obstacles { Circle }
import ./piece { Piece }
import ./pose { Point, Pose }
import ./route { Route, of_shortest_legs }
import ./slack { Limits }

pub const origin = Pose { x: 0.0, y: 0.0, heading: 0.0 }

// The origin, with its heading left to be chosen.
pub const here = Waypoint { x: 0.0, y: 0.0 }

pub const unit = Limits { radius: 1.0 }

pub fn at(x: F64, y: F64, heading: F64) -> Pose { Pose { x, y, heading } }

pub fn spot(x: F64, y: F64) -> Waypoint { Waypoint { x, y } }

pub fn facing(pose: Pose) -> Waypoint { Waypoint { x: pose.x, y: pose.y, heading: pose.heading } }

pub fn circle(x: F64, y: F64, radius: F64) -> Circle { Circle { center: Point { x, y }, radius } }

pub fn rounded(distances: [F64]) -> List<Text> { distances.map(distance => distance.to_fixed(3)) }

pub fn in_32_bits(pose: Pose) -> Pose {
  at(F64(F32(pose.x)), F64(F32(pose.y)), F64(F32(pose.heading)))
}

// README.md's allowance for rounding, written out again so that it shares nothing with slack.stet.
pub fn allowance(radius: F64, largest_coordinate: F64) -> F64 {
  1e-9 * radius + 1e-14 * largest_coordinate
}

pub fn allowance_between(start: Pose, end: Pose, radius: F64) -> F64 {
  allowance(radius, max(max(start.x.abs(), start.y.abs()), max(end.x.abs(), end.y.abs())))
}

// The smaller of the two angles between two headings.
pub fn angle_between(a: F64, b: F64) -> F64 {
  angle = (a - b).abs().floor_mod(tau)
  min(angle, tau - angle)
}

pub fn is_close(a: Pose, b: Pose, distance: F64 = 1e-12, angle: F64 = 1e-12) -> Bool {
  (a.x - b.x).hypot(a.y - b.y) <= distance and angle_between(a.heading, b.heading) <= angle
}

pub fn between(edit rng: random.Rng, low: F64, high: F64) -> F64 {
  low + (high - low) * rng.float()
}

// Returns a pose that's some distance away in any direction, with the same heading.
pub fn displaced(edit rng: random.Rng, pose: Pose, distance: F64) -> Pose {
  moved = drive(Pose { ..pose, heading: between(edit rng, 0.0, tau) }, 0.0, distance)
  Pose { ..moved, heading: pose.heading }
}

pub fn random_pose(edit rng: random.Rng, reach: F64) -> Pose {
  at(
    between(edit rng, -reach, reach),
    between(edit rng, -reach, reach),
    between(edit rng, -tau, tau),
  )
}

// Spells a route's pieces, as in "LSR".
pub fn letters(route: Route) -> Text {
  route.pieces()
    .map(piece => match piece.shape {
      :line => "S"
      :arc(turn) => if turn.side is :left { "L" } else { "R" }
    })
    .join("")
}

pub fn curvature_of(piece: Piece) -> F64 {
  if piece.shape is :arc(turn) { turn.side.sign / turn.radius } else { 0.0 }
}

// Moves along a circle of some curvature, which is positive to the left and 0 for a line. It goes
// by way of the center, so that it shares no formula with the package.
pub fn drive(from: Pose, curvature: F64, distance: F64) -> Pose {
  (x, y, before) = (from.x, from.y, from.heading)
  if curvature == 0.0 {
    return at(x + distance * before.cos(), y + distance * before.sin(), before)
  }

  after = before + curvature * distance
  at(
    x + (after.sin() - before.sin()) / curvature,
    y - (after.cos() - before.cos()) / curvature,
    after,
  )
}

// A place to work in: how far from the origin, and with what turning radius.
pub data Scene { reach: F64, radius: F64 }

pub const scenes = [
  Scene { reach: 10.0, radius: 1.0 },
  Scene { reach: 0.0, radius: 0.003 },
  Scene { reach: 5e6, radius: 7.0 },  // Map coordinates in meters.
  Scene { reach: 1.0, radius: 4e4 },
]

// Returns where a word such as "LSR" leads, given each piece's length in radii.
pub fn end_of(start: Pose, word: Str, lengths: [F64], radius: F64) -> Pose {
  var pose = start
  for i, letter in word.bytes {
    turn = match letter {
      'L' => 1.0
      'R' => -1.0
      else => 0.0
    }

    pose = drive(pose, turn / radius, lengths[i] * radius)
  }

  pose
}

// Returns where a leg leads by its shapes and lengths alone.
pub fn driven_end(leg: Leg) -> Pose {
  var pose = leg.start
  for piece in leg.pieces { pose = drive(pose, curvature_of(piece), piece.length) }

  pose
}

// A plain model of what a route counts as: its length, and twice what each leg misses its end by.
pub fn score_of(route: Route) -> F64 {
  route.length()
    + 2.0 * route.legs.sum(leg => driven_end(leg).position().distance_to(leg.end.position()))
}

// Drives along a route by its shapes and lengths alone, and expects to pass each pose that it
// lists.
pub fn expect_drivable(route: Route, distance: F64 = 1e-9, angle: F64 = 1e-9) {
  var pose = route.start
  for leg in route.legs {
    expect leg.pieces.size <= 3 and is_close(pose, leg.start, distance, angle)
    for piece in leg.pieces {
      expect piece.length > 0.0 and is_close(pose, piece.start, distance, angle)
      curvature = curvature_of(piece)
      expect curvature.abs() <= 1.0 / route.radius
      pose = drive(pose, curvature, piece.length)
      expect is_close(pose, piece.end, distance, angle)
    }

    expect is_close(pose, leg.end, distance, angle)
  }

  expect is_close(pose, route.end(), distance, angle)
}

// A plain model: how near a piece comes to a point. It's at an end, or square on to the piece.
pub fn nearest_approach(piece: Piece, point: Point) -> F64 {
  (start, heading) = (piece.start, piece.start.heading)
  square_on = match piece.shape {
    :line => (point.x - start.x) * heading.cos() + (point.y - start.y) * heading.sin()
    :arc(turn) => {
      sign = turn.side.sign
      center = drive(Pose { ..start, heading: heading + sign * pi / 2.0 }, 0.0, turn.radius)
      bearing = (point.y - center.y).atan2(point.x - center.x)
      (sign * (bearing - heading) + pi / 2.0).floor_mod(tau) * turn.radius
    }
  }

  var nearest = F64.infinity()
  for distance in [0.0, square_on.clamp(0.0, piece.length), piece.length] {
    pose = drive(start, curvature_of(piece), distance)
    nearest = min(nearest, (pose.x - point.x).hypot(pose.y - point.y))
  }

  nearest
}

// Returns a route of one to four legs, within about 10 of the origin.
pub fn random_route(edit rng: random.Rng) -> Route {
  poses = List.filled_by(2 + rng.below(4), _ => random_pose(edit rng, 5.0))
  of_shortest_legs(poses, Limits { radius: between(edit rng, 0.3, 3.0) })
}

// Two poses that are linked by a route of some length, or were before they were blurred.
pub data Trip { start: Pose, end: Pose, length: F64, radius: F64, tolerance: F64 }

// Returns a trip that's on or near the edge of needing a circle. Its poses are out by up to some
// share of its tolerance.
pub fn blurred_trip(edit rng: random.Rng, scene: Scene, share: F64) -> Trip {
  in_radii = if rng.chance(0.5) { 0.01 } else { 10.0.pow(between(edit rng, -7.0, -2.0)) }
  words = ["S", "L", "R", "LR", "RL", "LSL", "LSR", "RSL", "RSR", "RLR", "LRL", "SLS", "SRS"]
  word = words[rng.below(words.size)]
  lengths = List.filled_by(word.size, _ => match rng.below(6) {
    0 => 0.0
    1 => between(edit rng, 0.0, 2.0 * in_radii)
    2 => between(edit rng, 0.0, 2.0 * in_radii.sqrt())
    3 => pi + between(edit rng, -2.0, 2.0) * in_radii.sqrt()
    else => between(edit rng, 0.0, 4.0)
  })

  (start, radius) = (random_pose(edit rng, scene.reach), scene.radius)
  (end, tolerance) = (end_of(start, word, lengths, radius), in_radii * radius)
  Trip {
    start: blurred(edit rng, start, share * tolerance, radius),
    end: blurred(edit rng, end, share * tolerance, radius),
    length: lengths.sum() * radius,
    radius,
    tolerance,
  }
}

// Puts each of a pose's numbers out by up to some distance, and often by all of it.
pub fn blurred(edit rng: random.Rng, pose: Pose, distance: F64, radius: F64) -> Pose {
  errors = List.filled_by(3, _ => distance * between(edit rng, -2.0, 2.0).clamp(-1.0, 1.0))
  at(pose.x + errors[0], pose.y + errors[1], pose.heading + errors[2] / radius)
}
