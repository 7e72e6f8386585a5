// Follows long tracks whose waypoints are only a few tolerances apart, or less. These are the
// full-size cases of what tests/sliding.tests covers.

import dubins { Circle, Point, Waypoint, through }

fn main() {
  for spacing in [3, 6, 10, 20] {
    for tolerance in [5.0, 2.0, 1.0] { follow_straight(spacing, tolerance) }
  }

  swing_at_anchor()
}

// Every waypoint here is nearly too far from some others, and trying each pair would take minutes.
fn swing_at_anchor() {
  ring = List.filled_by(200_000, i => {
    angle = F64(i) / 10.0
    Waypoint { x: 7.57 * angle.cos(), y: 7.57 * angle.sin(), heading: 0.0 }
  })

  began = Clock.monotonic()
  _ = through(ring, 500.0, tolerance: 5.0)
  took = Clock.monotonic() - began
  Console.print("{ring.size} waypoints: {took.float_seconds().to_fixed(1)} s")
  if took > 30s { panic("it took too long") }
}

fn follow_straight(spacing: Size, tolerance: F64) {
  track = List.filled_by(3000 / spacing + 1, i => Waypoint { x: F64(i * spacing), y: 0.0 })
  route = through(track, 500.0, tolerance: tolerance)
  if route.length().to_fixed(6) != "3000.000000" { panic("it's {route.length()} long") }
  if route.start.heading != 0.0 or route.legs.any(leg => leg.end.heading != 0.0) {
    panic("it faces off its track")
  }

  rock = Circle { center: Point { x: 1500.0, y: 0.0 }, radius: 10.0 }
  hit = route.first_hit([rock]) else panic("the rock was missed")
  if (hit.distance - (1490.0 - tolerance)).abs() > 1e-6 { panic("it hits at {hit.distance}") }
}
