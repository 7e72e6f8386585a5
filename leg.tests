import math { pi }
import random
import ./helpers { at, between, circle, displaced, driven_end, end_of, origin, random_pose, unit }

// The leeway of a leg between two waypoints.
fn full(limits: Limits) -> Leeway { Leeway.between(:waypoint, :waypoint, limits) }

fn sides(leg: Leg) -> List<Side> {
  leg.pieces.filter_map(piece => if piece.shape is :arc(turn) { turn.side } else { none })
}

test "a leg that's clear is the usual one, with its use of the tolerance" {
  (end, limits) = (at(1.0, 1.0, 1.5708), Limits { radius: 1.0, tolerance: each(0.0, 0.001) })
  usual = shortest_leg(origin, end, limits)
  expect clear_leg(origin, end, [circle(9.0, 9.0, 1.0)], full(limits))?.leg == usual
}

test "a leg that's blocked gives way to the shortest pattern that's clear" {
  end = at(-10.0, 0.0, 0.0)
  (above, below) = (circle(-5.0, 2.0, 0.5), circle(-5.0, -2.0, 0.5))
  expect clear_leg(origin, end, [above], full(unit))?.leg is some(leg)
    and sides(leg) == [:right, :right]
    and leg.length().is_near(10.0 + 2.0 * pi, 1e-12)

  // LSR and RSL are left, and they're mirror images.
  expect clear_leg(origin, end, [above, below], full(unit))?.leg is some(leg)
    and sides(leg) == [:left, :right]
}

test "there's no leg if every pattern is blocked, or if it stays put inside an obstacle" {
  expect clear_leg(origin, at(10.0, 0.0, 0.0), [circle(5.0, 0.0, 0.0)], full(unit)) is none
  expect clear_leg(origin, origin, [circle(0.0, 0.0, 1.0)], full(unit)) is none
}

test "a leg that gives way doesn't use the tolerance" {
  (end, rock) = (at(1.0, 1.0, 1.5708), circle(0.707, 0.293, 0.01))
  loose = clear_leg(origin, end, [rock], full(Limits { radius: 1.0, tolerance: 0.001 }))?.leg
  expect loose is not none and loose == clear_leg(origin, end, [rock], full(unit))?.leg
}

test "a leg between two passing places doesn't miss its end, but still keeps its room" {
  limits = Limits { radius: 1.0, tolerance: 0.001 }
  (end, leeway) = (at(1.0, 1.0, 1.5708), Leeway.between(:passing_place, :passing_place, limits))
  expect clear_leg(origin, end, [], leeway)?.leg == shortest_leg(origin, end, unit)
  expect clear_leg(origin, end, [circle(0.0, -0.0009, 0.0)], leeway) is none
}

test "a leg's score is its length plus twice the distance by which its pieces miss" (seed: u32) {
  var rng = random.new(seed)
  limits = Limits { radius: 3.0, tolerance: 0.03 }
  for word in ["", "L", "R", "S", "LR", "RL", "LSR"] {
    start = random_pose(edit rng, 9.0)
    lengths = List.filled_by(3, _ => 4.0 * rng.float().powi(1 + rng.below(5)))
    end = displaced(edit rng, end_of(start, word, lengths, 3.0), between(edit rng, 0.0, 0.04))
    found = clear_leg(start, end, [], full(limits)) else panic("nothing blocks it")
    miss = driven_end(found.leg).position().distance_to(end.position())
    expect found.score.is_near(found.leg.length() + 2.0 * miss, 1e-7)
    expect leg_score(start, end, limits) == found.score
  }
}
