// Where a piece first meets a circular obstacle. This is worked out from the geometry, since
// samples could step over a small obstacle.

import math { tau }
import ./patterns { Length }
import ./piece { Piece, Turn, advance }
import ./pose { Point }
import ./slack { Limits, slack_near }

// The circle's inside and its edge both count. A radius of 0 makes it a point.
pub data Circle { center: Point, radius: F64 }

// `distance` is along the route, and `obstacle` is a position in the caller's list.
pub data Hit { distance: F64, obstacle: Size }

// Where a piece is in a route. Its leg runs between two milestones, and `covered` is the length of
// that leg's earlier pieces.
internal data Place { from: Length, to: Length, covered: Length }

// Returns the distance along the route of a point on the piece. Rounding can't take it past the
// leg's end, or leave it short of the point, where a route that was cut there would miss it.
fn Place.distance_at(self, into_piece: Length) -> Length {
  claim min(@from + (@covered + into_piece), @to) <= result <= @to
  claim if @from <= @to { @from <= result }
  claim result <= (@from + (@covered + into_piece)) * (1.0 + 1e-15)

  sum = @from + (@covered + into_piece)
  is_short = sum - @from - @covered < into_piece
  min(if is_short { sum * (1.0 + 4.0 * F64.epsilon()) } else { sum }, @to)
}

// Returns the earliest of the hit so far, and those on one more piece.
//
// A later piece can still win, since an obstacle at a joint may be met on either side of it.
internal fn first_hit_on(
  piece: Piece,
  place: Place,
  obstacles: [Circle],
  limits: Limits,
  so_far: Hit?,
) -> Hit? {
  proved require if so_far is some(hit) { hit.distance >= 0.0 }

  claim if result is some(hit) { hit.distance >= 0.0 }
  claim is_no_later(result, piece, place, obstacles, limits)
  claim if so_far is some(hit) { is_by(result, hit.distance, hit.obstacle) }
  claim identical(result, so_far) or is_on(result, piece, place, obstacles, limits)

  if so_far is some(hit) and hit.distance < min(place.from + place.covered, place.to) { return hit }

  var first = so_far
  for obstacle, circle in obstacles {
    into_piece = entry(piece, circle, limits) else continue
    distance = place.distance_at(into_piece)
    if first is some(hit) and (hit.distance, hit.obstacle) <= (distance, obstacle) { continue }
    first = Hit { distance, obstacle }
  }

  first
}

// Whether a hit comes before this distance, or at it with an obstacle that's listed no later.
internal spec fn is_by(first: Hit?, distance: F64, obstacle: Int) -> Bool {
  first is some(hit)
    and (hit.distance < distance or (hit.distance == distance and hit.obstacle <= obstacle))
}

// Whether a hit is no later than any that this piece has, with any of the obstacles.
internal spec fn is_no_later(
  first: Hit?,
  piece: Piece,
  place: Place,
  obstacles: [Circle],
  limits: Limits,
) -> Bool {
  every obstacle, circle in obstacles {
    if entry(piece, circle, limits) is some(into) {
      is_by(first, place.distance_at(into), obstacle)
    }
  }
}

// Whether a hit is where this piece meets the obstacle that it names.
internal spec fn is_on(
  first: Hit?,
  piece: Piece,
  place: Place,
  obstacles: [Circle],
  limits: Limits,
) -> Bool {
  first is some(hit)
    and hit.obstacle < obstacles.size
    and entry(piece, obstacles[hit.obstacle], limits) is some(into)
    and hit.distance == place.distance_at(into)
}

// Returns the position of the first circle in the list that a piece touches.
internal fn first_touched(piece: Piece, circles: [Circle], limits: Limits) -> Size? {
  claim (result is none) == misses(piece, circles, limits)
  claim if result is some(first) { is_first_touched(first, piece, circles, limits) }

  circles.find_where(circle => entry(piece, circle, limits) is not none)
}

internal spec fn misses(piece: Piece, circles: [Circle], limits: Limits) -> Bool {
  every circle in circles { entry(piece, circle, limits) is none }
}

internal spec fn is_first_touched(
  first: Int,
  piece: Piece,
  circles: [Circle],
  limits: Limits,
) -> Bool {
  0 <= first < circles.size
    and entry(piece, circles[first], limits) is not none
    and every i in 0..first { entry(piece, circles[i], limits) is none }
}

// Returns how far along a piece it first touches a circle, as if that were larger by the tolerance.
// A miss that could be due to rounding counts as a touch.
internal fn entry(piece: Piece, circle: Circle, limits: Limits) -> Length? {
  start = piece.start.position()
  reach = circle.radius + slack_near(start, circle.center, limits)

  // Most obstacles are too far away to be worth any trigonometry.
  farthest = piece.length + reach
  if (circle.center.x - start.x).abs() > farthest or (circle.center.y - start.y).abs() > farthest {
    return none
  }

  if start.distance_to(circle.center) <= reach { return 0.0 }
  seen = Circle {
    center: piece.start.view_of(circle.center),
    radius: circle.radius + limits.tolerance,
  }

  distance = match piece.shape {
    :line => try line_entry(seen, reach)
    :arc(turn) => try arc_entry(turn, seen, reach)
  }

  if distance <= piece.length { return distance }

  // The piece stops short, but that could be rounding too.
  end = advance(piece.start, piece.shape, piece.length).position()
  if end.distance_to(circle.center) <= reach { piece.length } else { none }
}

// These two start at the origin, facing along the x axis and outside the circle, and go on forever.

fn line_entry(circle: Circle, reach: F64) -> F64? {
  nearest = circle.center.y.abs()
  if nearest > reach or circle.center.x < 0.0 { return none }
  max(circle.center.x - other_side(circle.radius, nearest), 0.0)
}

fn arc_entry(turn: Turn, circle: Circle, reach: F64) -> F64? {
  // From the turn's center, the circle's is this far ahead, and this far toward the start.
  (ahead, outward) = (circle.center.x, turn.radius - turn.side.sign * circle.center.y)
  between_centers = ahead.hypot(outward)
  (nearest, farthest) = ((between_centers - turn.radius).abs(), between_centers + turn.radius)
  if nearest > reach { return none }

  // The arc is inside the circle for this angle on each side of its nearest point. This form of the
  // law of cosines has no division, and stays precise for a small obstacle.
  half = 2.0 * other_side(circle.radius, nearest).atan2(other_side(farthest, circle.radius))
  max(ahead.atan2(outward).floor_mod(tau) - half, 0.0) * turn.radius
}

// Returns the third side of a right triangle. It's 0 for a graze, where `side` can be a shade too
// long.
fn other_side(hypotenuse: F64, side: F64) -> F64 {
  if side >= hypotenuse { 0.0 } else { ((hypotenuse - side) * (hypotenuse + side)).sqrt() }
}
