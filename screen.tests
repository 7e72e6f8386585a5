import math { pi, tau }
import random
import ./helpers { at, between, circle, displaced, end_of, origin, random_pose, scenes, unit }
import ./leeway { Leeway }
import ./leg { clear_leg, shortest_leg }
import ./slack { rounding_among }

fn is_allowed(
  start: Pose,
  end: Pose,
  circles: [Circle],
  limits: Limits,
  most_score: F64,
  most_miss: F64 = 0.0,
) -> Bool {
  screen = Screen.new(circles, rounding_among([start, end], limits.radius), limits)
  screen.allows(screen.site(start), screen.site(end), most_score, most_miss)
}

test "a leg is ruled out if it's too long, or blocked on its run or at either end" {
  end = at(10.0, 0.0, 0.0)
  expect is_allowed(origin, end, [], unit, 10.0) and not is_allowed(origin, end, [], unit, 9.9)
  expect not is_allowed(origin, end, [circle(5.0, 0.0, 0.1)], unit, 99.0)

  // These are beside the line between the two, and block the turns to it and from it.
  (facing_up, arriving_up) = (at(0.0, 0.0, pi / 2.0), at(10.0, 0.0, pi / 2.0))
  expect not is_allowed(facing_up, end, [circle(0.0, 0.5, 0.4)], unit, 99.0)
  expect not is_allowed(origin, arriving_up, [circle(10.0, -0.5, 0.4)], unit, 99.0)
}

test "a clear leg is never ruled out, however closely it passes an obstacle" (seed: u32) {
  var rng = random.new(seed)
  for scene in scenes {
    for share in [0.0, 1e-6, 0.01] {
      (radius, tolerance) = (scene.radius, share * scene.radius)
      limits = Limits { radius, tolerance }
      for word in ["L", "S", "LR", "RS", "SR", "LSL", "RSL", "RLR"] {
        start = random_pose(edit rng, scene.reach)
        lengths = List.filled_by(3, _ => tau * rng.float().powi(1 + rng.below(3)))
        miss = between(edit rng, 0.0, 1.2) * (tolerance + 1e-9 * radius)
        end = displaced(edit rng, end_of(start, word, lengths, radius), miss)

        // Each of these is square on to the usual leg, and a hair from touching it.
        usual = shortest_leg(start, end, limits)
        circles = List.filled_by(2, _ => {
          beside = usual.pose_at(rng.float() * usual.length())
          size = radius * 10.0.pow(between(edit rng, -9.0, 0.5))
          gap = (tolerance + 1e-8 * radius) * between(edit rng, 0.5, 3.0)
          across = Pose { ..beside, heading: beside.heading + pi * (F64(rng.below(2)) - 0.5) }
          center = advance(across, :line, size + gap)
          circle(center.x, center.y, size)
        })

        for most_miss in [tolerance, 0.0] {
          leeway = Leeway { radius, most_miss, room: tolerance }
          leg = clear_leg(start, end, circles, leeway)?.leg else continue
          expect is_allowed(start, end, circles, limits, leg.length(), most_miss)
        }
      }
    }
  }
}
