// Lengths that a leg or a way can't be shorter than, which let the search skip most legs.

import ./pose { Point, Pose }
import ./slack { Limits, slack_between }

// `miss` is the most by which a leg's pieces can miss its end.
internal type Bounds { radius: F64, miss: F64 }

// These hold for legs between any of the poses. Rounding makes a leg miss by a few times its slack.
internal fn Bounds.new(poses: [Pose], limits: Limits) -> Bounds {
  var slack = 0.0
  for pose in poses {
    slack = max(slack, slack_between(pose, pose, limits.radius).distance)
  }

  Bounds { radius: limits.radius, miss: limits.tolerance + 10.0 * slack * limits.radius }
}

// No leg between two points is shorter than this.
internal fn Bounds.straight(self, start: Point, end: Point) -> F64 {
  (dx, dy) = (end.x - start.x, end.y - start.y)
  max((dx * dx + dy * dy).sqrt() - @miss, 0.0)
}

// Returns a length for each point that no way from there to the goal is shorter than, by any of the
// other points. The distance itself wouldn't do, since each leg of a way can fall short of its end.
internal fn Bounds.to_goal(self, points: [Point], goal: Point) -> List<F64> {
  var least = points.map(point => @straight(point, goal))
  var open = List<Size>.filled_by(points.size, at => at)
  while open.find_min_by(at => least[at]) is some(nearest) {
    via = open.swap_remove(nearest)
    for at in open {
      least[at] = min(least[at], @straight(points[at], points[via]) + least[via])
    }
  }

  least
}
