// With no tolerance, rounding adds no circle and settles no tie.

import dubins { Pose, Route, shortest }
import math { pi, tau }
import random
import ../helpers {
  allowance_between, at, between, drive, end_of, expect_drivable, letters, origin, random_pose,
  scenes,
}

test "identical poses give an empty route, however the heading is written" (seed: u32) {
  var rng = random.new(seed)
  scene = each(scenes)
  start = random_pose(edit rng, scene.reach)
  for turns in [0.0, 1.0, -1.0, 7.0, -1e6, 1e9] {
    route = shortest(start, Pose { ..start, heading: start.heading + turns * tau }, scene.radius)
    expect route.is_empty() and route.pieces() == [] and route.length() == 0.0
  }
}

test "a route of one or two pieces comes back with no loop and no sliver" (seed: u32) {
  var rng = random.new(seed)
  for scene in scenes {
    for word in ["S", "L", "R", "LS", "RS", "SL", "SR", "LR", "RL"] {
      start = random_pose(edit rng, scene.reach)
      lengths = [between(edit rng, 0.01, 1.5), between(edit rng, 0.01, 1.5)]
      route = shortest(start, end_of(start, word, lengths, scene.radius), scene.radius)
      expect letters(route) == word
      expect (route.length() / scene.radius).is_near(lengths[..word.size].sum(), 1e-7)
    }
  }
}

// Lengths that are empty, barely there, or on the edge between two patterns.
fn awkward_length(edit rng: random.Rng) -> F64 {
  tiny = 10.0.pow(between(edit rng, -17.0, -2.0))
  match rng.below(7) {
    0 => 0.0
    1 | 2 => tiny
    3 => F64(rng.between(1, 4)) * pi / 2.0
    4 => pi + tiny * between(edit rng, -1.0, 1.0)
    else => between(edit rng, 0.0, tau)
  }
}

// Where the middle of three arcs is barely over half a circle, the true length is very sensitive to
// the end pose. So storing that pose in floats changes the right answer, by up to this much.
fn magnified_rounding(route: Route) -> F64 {
  if letters(route) != "RLR" and letters(route) != "LRL" { return 0.0 }
  rounding = 4.0 * F64.epsilon() * (route.start.x.hypot(route.start.y) + 4.0 * route.radius)
  past_half = route.pieces()[1].length / route.radius - pi
  4.0 * rounding / max(past_half, (rounding / route.radius).sqrt())
}

test "a middle arc that's barely over half a circle is still exact" {
  start = at(-4551792.998709302, -3533340.862605163, -1.3373647209533157)
  end = at(-4551820.238602097, -3533347.3424364985, -1.3370379432249833)

  // This was worked out to 50 digits.
  expect shortest(start, end, 7.0).length().is_near(43.9853244433, 1e-9)
}

test "no route is longer than one that was driven there" (seed: u32) {
  var rng = random.new(seed)
  for scene in scenes {
    for word in ["LSL", "LSR", "RSL", "RSR", "RLR", "LRL", "SLS", "LRLR", "SRSL"] {
      start = random_pose(edit rng, scene.reach)
      var lengths = List.filled_by(word.size, _ => awkward_length(edit rng))
      if word[1] == 'S' and rng.chance(0.2) { lengths[1] *= 1e5 }
      end = end_of(start, word, lengths, scene.radius)
      route = shortest(start, end, scene.radius)
      allowed = 4.0 * allowance_between(start, end, scene.radius)
      expect route.length() <= lengths.sum() * scene.radius + allowed + magnified_rounding(route)
      expect_drivable(route, allowed, 2e-9)
    }
  }
}

test "a circle that's really needed is kept" {
  end = each(at(-1e-7, 0.0, 0.0), at(0.0, 1e-7, 0.0), at(0.0, 0.0, 1e-7))
  route = shortest(origin, end, 1.0)
  expect route.length().is_near(tau, 1e-6)
  expect_drivable(route)
}

// Sets out afresh from partway along each piece, ten times in a row. The rest of a shortest route
// is the shortest way on.
fn expect_same_way_on(whole: Route) {
  allowed = 1e-6 * whole.radius + 4.0 * allowance_between(whole.start, whole.end(), whole.radius)
  var covered = 0.0
  for piece in whole.pieces() {
    // A distance along a long route is too coarse to pick out a point on a sliver.
    if piece.length > 0.01 * whole.radius {
      var route = copy whole, step = covered + 0.3 * piece.length
      for _ in 0..10 {
        left = route.length() - step
        route = shortest(route.pose_at(step), whole.end(), whole.radius)
        expect route.length().is_near(left, allowed)
        step = 0.05 * piece.length
      }
    }

    covered += piece.length
  }
}

test "planning again adds no circle, however far away the route began" (seed: u32) {
  var rng = random.new(seed)
  for scene in scenes {
    for radii in [4.0, 1e4, 1e7, 1e10] {
      end = random_pose(edit rng, scene.reach)
      away = random_pose(edit rng, radii * scene.radius)
      start = at(end.x + away.x, end.y + away.y, away.heading)
      expect_same_way_on(shortest(start, end, scene.radius))
    }
  }
}

test "on the last turn, the allowance is still there for planning again" (seed: u32) {
  var rng = random.new(seed)
  for scene in scenes {
    for word in ["SL", "SR", "LR", "RL"] {
      start = random_pose(edit rng, scene.reach)
      lengths = [between(edit rng, 0.5, 1.5), between(edit rng, 0.5, 1.5)]
      exact = end_of(start, word, lengths, scene.radius)

      // The end is out of place by most of the allowance, as when rounding has built up.
      allowed = allowance_between(start, exact, scene.radius)
      moved = drive(Pose { ..exact, heading: between(edit rng, -pi, pi) }, 0.0, 0.8 * allowed)
      route = shortest(start, Pose { ..moved, heading: exact.heading }, scene.radius)

      left = between(edit rng, 0.0, 0.4)
      pose = route.pose_at(route.length() - left * scene.radius)
      reached = end_of(pose, word[1..], [left], scene.radius)
      expect reached.position().distance_to(route.end().position()) <= 0.1 * allowed
    }
  }
}

test "a boat on a chart that plans again at every step is never sent round a circle" {
  start = at(5000070.592647185, 4999909.854163811, -1.307285742015318)
  end = at(5000008.009116418, 4999975.462720339, -2.259997565786587)
  var route = shortest(start, end, 7.0)
  while route.length() > 0.1 {
    left = route.length() - 0.1
    route = shortest(route.pose_at(0.1), end, 7.0)
    expect route.length().is_near(left, 1e-6)
  }
}

test "planning again on the last turn of a long route adds no circle" {
  route = shortest(at(-1e8, 3e7, 0.0), at(0.0, 0.0, 2.0), 1.0)
  rest = shortest(route.pose_at(route.length() - 1.0), route.end(), 1.0)
  expect letters(rest) == "L" and rest.length().is_near(1.0, 1e-6)
}

test "a tiny first arc is kept when it aims a long run" {
  route = shortest(origin, at(1e6, 1e-4, 1e-10), 1.0)
  expect letters(route) == "LS"
  expect_drivable(route)
}

test "any route can be driven, whatever the size of its headings and its length" (seed: u32) {
  var rng = random.new(seed)
  for scene in scenes {
    poses = List.filled_by(2, _ => {
      pose = random_pose(edit rng, scene.radius * 10.0.pow(between(edit rng, 0.0, 10.0)))
      Pose { ..pose, heading: pose.heading * 10.0.pow(between(edit rng, 0.0, 10.0)) }
    })

    (start, end) = (poses[0], poses[1])
    of_headings = 1e-14 * max(start.heading.abs(), end.heading.abs())
    allowed = allowance_between(start, end, scene.radius) + of_headings * scene.radius
    expect_drivable(shortest(start, end, scene.radius), 4.0 * allowed, 2.0 * (1e-9 + of_headings))
  }
}

test "a heading of many turns doesn't make a long route jump to its end" {
  end = at(1e8, 0.0, 1.0)
  route = shortest(at(0.0, 0.0, 1e9), end, 1.0)
  expect route.pose_at(route.length() - 2.0).position().distance_to(end.position()) <= 2.0
  expect_drivable(route, 1e-4, 1e-4)
}

test "a tie goes the same way wherever it's set up" (seed: u32) {
  var rng = random.new(seed)
  for scene in scenes {
    start = random_pose(edit rng, scene.reach)
    for (ahead, turned, winner) in [(-5.0, 0.0, "LSL"), (6.0, pi, "LSR"), (0.0, pi, "RLR")] {
      end = Pose { ..drive(start, 0.0, ahead * scene.radius), heading: start.heading + turned }
      expect letters(shortest(start, end, scene.radius)) == winner
    }
  }
}

test "the smallest and largest scales work" {
  radius = each(1e-100, 1e99)
  route = shortest(origin, at(4.0 * radius, 10.0 * radius, 0.0), 2.0 * radius)
  expect letters(route) == "LSR" and (route.length() / radius).is_near(tau + 6.0, 1e-12)
}

test "a turn that would be lost in rounding is refused" {
  expect letters(shortest(origin, at(9e10, 0.0, 0.0), 1.0)) == "S"
  expect shortest(origin, at(2e11, 0.0, 0.0), 1.0) fails :too_coarse
  expect shortest(at(0.0, 0.0, 2e11), origin, 1.0) fails :too_coarse
}
