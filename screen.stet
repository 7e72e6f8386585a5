// A quick test that rules out most legs, as blocked or too long, without building their pieces.
//
// It never rules out a leg that's clear. So it only looks for what's plainly a hit, and leaves the
// rest to `clear_leg`.

import math { pi, tau }
import ./obstacles { Circle, entry }
import ./patterns { Lengths, Pattern, Target, fit_all }
import ./piece { Piece, Side, Turn, advance }
import ./pose { Pose }
import ./slack { Limits, slack_between }

// `cores` are the obstacles and the room that's kept from them, made smaller by more than rounding
// could move a piece or an obstacle.
internal type Screen { cores: List<Circle>, rounding: F64, limits: Limits }

// A pose, and the longest arc to each side that can leave it or lead to it outside the cores.
internal type Site { pub readonly pose: Pose, leaving: [F64; 2], arriving: [F64; 2] }

internal fn Screen.new(circles: [Circle], rounding: F64, limits: Limits) -> Screen {
  cores = circles.map(circle => Circle {
    ..circle,
    radius: 0.999 * (circle.radius + limits.tolerance) - rounding,
  })

  Screen { cores: cores.filter(core => core.radius > 0.0), rounding, limits }
}

internal fn Screen.site(self, pose: Pose) -> Site {
  // Driving an arc the other way swaps its side.
  ahead = pose.normalized()
  back = Pose { ..ahead, heading: ahead.heading + pi }
  Site {
    pose,
    leaving: [@longest_arc(ahead, :left), @longest_arc(ahead, :right)],
    arriving: [@longest_arc(back, :right), @longest_arc(back, :left)],
  }
}

fn Screen.longest_arc(self, pose: Pose, side: Side) -> F64 {
  radius = @limits.radius
  turn = Piece { shape: :arc(Turn { side, radius }), start: pose, end: pose, length: tau * radius }
  @cores.filter_map(core => entry(turn, core, Limits { radius })).min() else F64.infinity()
}

// Returns false only if no clear leg has a score of `most_score` or less. A leg that doesn't miss
// its end scores just its length.
internal fn Screen.allows(self, start: Site, end: Site, most_score: F64, most_miss: F64) -> Bool {
  radius = @limits.radius
  target = Target.new(start.pose, end.pose, radius, slack_between(start.pose, end.pose, radius))

  // `clear_leg` may aim at any stand-in within `most_miss`, which these patterns say nothing about.
  if most_miss > 0.0 and not target.stand_ins(most_miss / radius).is_empty() { return true }

  for at, fit in fit_all(target) {
    lengths = fit else continue
    pattern = Pattern.all[at]
    if lengths.total() * radius <= most_score + @rounding
        and lengths.first * radius <= start.leaving[Int(pattern.first)]
        and lengths.last * radius <= end.arriving[Int(pattern.last)]
        and (pattern.middle is not none or not @blocks_run(start.pose, pattern.first, lengths)) {
      return true
    }
  }

  false
}

// Whether a pattern's straight run passes through a core.
fn Screen.blocks_run(self, start: Pose, side: Side, lengths: Lengths) -> Bool {
  radius = @limits.radius
  from = advance(start.normalized(), :arc(Turn { side, radius }), lengths.first * radius)
  (sin, cos) = (from.heading.sin(), from.heading.cos())
  @cores.any(core => {
    (dx, dy) = (core.center.x - from.x, core.center.y - from.y)
    (dy * cos - dx * sin).abs() < core.radius
      and 0.0 <= dx * cos + dy * sin <= lengths.middle * radius
  })
}
