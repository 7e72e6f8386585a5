// The part of a route from one pose to the next.

import ./patterns { Fit, Length, Target, shortest_fit }
import ./piece { Piece, Shape, Side, Turn, advance }
import ./pose { Pose }
import ./slack { slack_between }

pub type Leg { pub readonly start: Pose, pub readonly end: Pose, pub readonly pieces: List<Piece> }
  claim @pieces.size <= 3

pub Leg is Equal

internal fn shortest_leg(start: Pose, end: Pose, radius: F64) -> Leg {
  fit = fit_between(start, end, radius)
  var pieces = List<Piece>(), pose = start.normalized()
  for (side, radii) in [
    (some(fit.pattern.first), fit.lengths.first),
    (fit.pattern.middle, fit.lengths.middle),
    (some(fit.pattern.last), fit.lengths.last),
  ] {
    length = radii * radius
    if length > 0.0 {
      shape = shape_of(side, radius)
      reached = advance(pose, shape, length)
      pieces.push(Piece { shape, start: pose, end: reached, length })
      pose = reached
    }
  }

  // The pieces reach the end to within rounding. The caller gets the very pose that they asked for.
  if edit pieces.last() is some(last) { last.end = end.normalized() }
  Leg { start: start.normalized(), end: end.normalized(), pieces }
}

// Returns `shortest_leg(start, end, radius).length()`, without building the pieces.
internal fn leg_length(start: Pose, end: Pose, radius: F64) -> Length {
  lengths = fit_between(start, end, radius).lengths
  lengths.first * radius + lengths.middle * radius + lengths.last * radius
}

fn fit_between(start: Pose, end: Pose, radius: F64) -> Fit {
  shortest_fit(Target.new(start, end, radius, slack_between(start, end, radius)))
}

fn shape_of(side: Side?, radius: F64) -> Shape {
  if side is some(toward) { :arc(Turn { side: toward, radius }) } else { :line }
}

pub fn Leg.length(self) -> F64 { @pieces.sum(piece => piece.length) }

// Returns the position of the piece that a distance falls in, and how far into that piece it is. A
// joint belongs to the later piece, so the leg's end is in none.
fn Leg.locate(self, distance: F64) -> (Size, F64)? {
  var covered = 0.0
  for index, piece in @pieces {
    if distance < covered + piece.length { return (index, distance - covered) }
    covered += piece.length
  }

  none
}

internal fn Leg.pose_at(self, distance: F64) -> Pose {
  (index, rest) = @locate(distance) else return @end
  advance(@pieces[index].start, @pieces[index].shape, rest)
}

internal fn Leg.truncated(self, distance: F64) -> Leg {
  (index, rest) = @locate(distance) else return self
  var pieces = copy @pieces[..index]
  if rest > 0.0 { pieces.push(@pieces[index].truncated(rest)) }
  Leg { start: @start, end: pieces.last()?.end else @start, pieces }
}
