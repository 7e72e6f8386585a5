// Whether the misses of a route's legs add up to too much, between any two of its waypoints.
//
// Trying every pair would be slow on a long track. But distances along one direction add up, so a
// single pass finds the worst pair for it, and a few directions usually settle them all.

import math { pi }
import ./headings { Waypoint }
import ./pose { Point }
import ./slack { Limits, slack_near }

// A route has to drive this share of a straight line, less this many tolerances.
const least_share = 0.99
const most_tolerances = 3.0

// The line from one waypoint to a later one, and what's driven between them, with room for
// rounding.
data Stretch { x: F64 = 0.0, y: F64 = 0.0, driven: F64 = 0.0 }

fn Stretch.shortfall(self) -> F64 { least_share * @x.hypot(@y) - @driven }

fn Stretch.shortfall_along(self, direction: Point) -> F64 {
  least_share * (@x * direction.x + @y * direction.y) - @driven
}

// `distances` are those at which the route reaches the waypoints.
internal fn is_too_short(waypoints: [Waypoint], distances: [F64], limits: Limits) -> Bool {
  claim if result { limits.tolerance != 0.0 }

  if limits.tolerance == 0.0 { return false }
  steps = List.filled_by(waypoints.size - 1, i => {
    from = Point { x: waypoints[i].x, y: waypoints[i].y }
    to = Point { x: waypoints[i + 1].x, y: waypoints[i + 1].y }
    rounding =
      slack_near(from, to, Limits { radius: limits.radius }) + F64.epsilon() * distances[i + 1]
    Stretch {
      x: to.x - from.x,
      y: to.y - from.y,
      driven: distances[i + 1] - distances[i] + rounding,
    }
  })

  // Most routes would pass even if all their shortfalls were in one direction.
  limit = most_tolerances * limits.tolerance
  if steps.sum(step => max(step.shortfall(), 0.0)) <= limit { return false }
  [0.0, 0.5, 1.0, 1.5].any(share => falls_short_toward(share * pi, pi / 4.0, steps, limit))
}

// Looks for a stretch whose shortfall is over the limit. It can only overlook one whose direction
// is more than `spread` from the bearing.
// allow(may-not-terminate): the scale rounds to 1 once the spread has been halved some 27 times.
fn falls_short_toward(bearing: F64, spread: F64, steps: [Stretch], limit: F64) -> Bool {
  // This vector is long enough that no line within the spread measures less along it than it is.
  scale = 1.0 / spread.cos()
  direction = Point { x: scale * bearing.cos(), y: scale * bearing.sin() }
  worst = worst_along(direction, steps)
  if worst.shortfall() > limit { return true }

  // Once the scale is 1, the two measures only differ by rounding.
  if worst.shortfall_along(direction) <= limit or scale == 1.0 { return false }
  half = spread / 2.0
  falls_short_toward(bearing - half, half, steps, limit)
    or falls_short_toward(bearing + half, half, steps, limit)
}

// Returns the run of steps that falls furthest short along a direction.
fn worst_along(direction: Point, steps: [Stretch]) -> Stretch {
  var worst = Stretch {}, run = Stretch {}
  for step in steps {
    run = Stretch { x: run.x + step.x, y: run.y + step.y, driven: run.driven + step.driven }
    if run.shortfall_along(direction) > worst.shortfall_along(direction) { worst = run }
    if run.shortfall_along(direction) <= 0.0 { run = Stretch {} }
  }

  worst
}
