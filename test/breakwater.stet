// Goes round a row of 100 obstacles, whose passing places are less than a tolerance apart.

import dubins { Circle, Point, Waypoint, around }

fn main() {
  ends = [0.0, 1000.0].map(x => Waypoint { x, y: 0.0, heading: 0.0 })
  rocks = List.filled_by(100, i => {
    Circle { center: Point { x: 300.0 + 4.0 * F64(i), y: 0.0 }, radius: 2.0 }
  })

  route = around(ends, 500.0, rocks, tolerance: 5.0)
  if route.length().to_fixed(3) != "1000.295" { panic("it's {route.length()} long") }
  if not route.is_clear_of(rocks) { panic("it's blocked") }
  if route.legs.size != 2 or route.legs.any(leg => leg.pieces.is_empty()) { panic("it jumps") }
}
