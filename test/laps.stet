// Joins a lap to itself until it has a million legs, and then uses that route.

import dubins { Circle, Point, Waypoint, through }
import math { pi }

fn main() {
  corners = [(0.0, 0.0, 0.0), (10.0, 0.0, 0.0), (10.0, 2.0, pi), (0.0, 2.0, pi), (0.0, 0.0, 0.0)]
  lap = through(corners.map(((x, y, heading)) => Waypoint { x, y, heading }), 1.0)
  began = Clock.monotonic()
  var route = copy lap
  for _ in 0..18 { route = route.joined_to(copy route) }
  took = Clock.monotonic() - began
  Console.print("{route.legs.size} legs: {took.float_seconds().to_fixed(1)} s")
  if took > 10s { panic("it took too long") }

  laps = 1 << 18
  if route.legs.size != 4 * laps or route.waypoint_distances.size != 4 * laps + 1 {
    panic("a leg or a waypoint is missing")
  }

  samples = route.sample(lap.length())
  if samples.size != laps + 1 or samples.any(pose => pose.x.hypot(pose.y) > 1e-8) {
    panic("a lap doesn't end where it began")
  }

  infield = Circle { center: Point { x: 5.0, y: 1.0 }, radius: 0.9 }
  if not route.is_clear_of([infield]) { panic("a lap cuts across the infield") }
}
