import math { tau }
import random
import ./helpers { at, between, displaced, end_of, random_pose, scenes }
import ./leg { leg_score }
import ./slack { Limits, rounding_among }

test "no leg scores less than its bound, even where it misses its end" (seed: u32) {
  var rng = random.new(seed)
  for scene in scenes {
    for share in [0.0, 1e-6, 0.01] {
      limits = Limits { radius: scene.radius, tolerance: share * scene.radius }
      for word in ["L", "S", "LR", "LS", "SR", "LSL", "LSR", "RLR"] {
        // Pieces that are very short, and ends that are nearly reached, are where it's tight.
        start = random_pose(edit rng, scene.reach)
        lengths = List.filled_by(3, _ => tau * rng.float().powi(1 + rng.below(9)))
        miss = between(edit rng, 0.0, 1.2) * (limits.tolerance + 1e-9 * scene.radius)
        end = displaced(edit rng, end_of(start, word, lengths, scene.radius), miss)
        bounds = Bounds { rounding: rounding_among([start, end], scene.radius) }
        expect bounds.straight(start.position(), end.position()) <= leg_score(start, end, limits)
      }
    }
  }
}

test "the bound on a way allows for every leg of it to fall short" {
  // With this radius, the allowance for rounding is 0.01.
  (limits, goal) = (Limits { radius: 1e7 }, at(0.0, 0.0, 0.0))
  poses = [0.027, 5.027, 0.009, 0.018].map(x => at(x, 0.0, 0.0))
  expect leg_score(poses[0], poses[3], limits) == 0.0

  least = Bounds { rounding: 0.01 }.to_goal(poses.map(pose => pose.position()), goal.position())
  expect least[0] == 0.0 and least[1].is_near(4.99, 1e-12)
}
