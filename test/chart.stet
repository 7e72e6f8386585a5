// Times `around` on a chart with 100 scattered obstacles, for the figures in README.md.

import dubins { Circle, Point, Waypoint, around }
import random

const turning_radius = 2.0

fn anywhere(edit rng: random.Rng) -> Point {
  Point { x: 100.0 * rng.float(), y: 100.0 * rng.float() }
}

fn main() {
  var rng = random.new(1)
  rocks =
    List.filled_by(100, _ => Circle { center: anywhere(edit rng), radius: 1.0 + 3.0 * rng.float() })

  var buoys = List<Waypoint>()
  while buoys.size < 10 {
    spot = anywhere(edit rng)
    if rocks.all(rock => rock.center.distance_to(spot) > rock.radius + 1.0) {
      buoys.push(Waypoint { x: spot.x, y: spot.y })
    }
  }

  (start, end) =
    (Waypoint { x: -5.0, y: -5.0, heading: 0.0 }, Waypoint { x: 110.0, y: 110.0, heading: 0.0 })
  timed("a trip across", 5s, () => is_found([start, end], rocks))
  timed("a trip that faces away at both ends", 20s, () => {
    is_found([start, end].map(waypoint => Waypoint { ..waypoint, heading: 4.0 }), rocks)
  })

  timed("ten waypoints", 1m, () => is_found(buoys, rocks))

  pen = [(-3.0, 0.0), (3.0, 0.0), (0.0, -3.0), (0.0, 3.0)].map(((x, y)) => {
    Circle { center: Point { x: end.x + x, y: end.y + y }, radius: 2.5 }
  })

  timed("no way", 1m, () => not is_found([start, end], rocks[..96] + pen))
}

// Whether there's a route, which has to be clear and to go by some passing places.
fn is_found(waypoints: [Waypoint], rocks: [Circle]) -> Bool {
  route = around(waypoints, turning_radius, rocks) catch :no_way(_) { return false }
  if not route.is_clear_of(rocks) or route.legs.size < waypoints.size { panic("a wrong route") }
  true
}

fn timed<E>(name: Str, limit: Duration, is_right: fn() -> Bool fails E) {
  began = Clock.monotonic()
  if not is_right() { panic("a wrong answer") }
  took = Clock.monotonic() - began
  Console.print("{name}: {took.float_seconds().to_fixed(1)} s")
  if took > limit { panic("it took too long") }
}
