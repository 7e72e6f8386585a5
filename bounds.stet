// Scores that a leg or a way can't be under, which let the search skip most legs.

import ./pose { Point }

// `rounding` is the most that rounding can move the end of a leg's pieces by. A miss needs no term
// here, since it adds more to a leg's score than it takes from its length.
internal data Bounds { rounding: F64 }

// No leg between two points scores less than this.
internal fn Bounds.straight(self, start: Point, end: Point) -> F64 {
  (dx, dy) = (end.x - start.x, end.y - start.y)
  max((dx * dx + dy * dy).sqrt() - @rounding, 0.0)
}

// Returns a score for each point that no way from there to the goal is under, by any of the other
// points. The distance itself wouldn't do, since each leg of a way can fall short of its end.
internal fn Bounds.to_goal(self, points: [Point], goal: Point) -> List<F64> {
  var least = points.map(point => @straight(point, goal))
  var open = List<Size>.filled_by(points.size, at => at)
  while open.find_min_by(at => least[at]) is some(nearest) {
    via = open.swap_remove(nearest)
    for at in open {
      least[at] = min(least[at], @straight(points[at], points[via]) + least[via])
    }
  }

  least
}
