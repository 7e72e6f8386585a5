// The part of a route from one pose to the next.

part proofs/leg

import ./patterns { Fit, Length, Lengths, Target, fit_all, is_first_shortest, shortest_fit }
import ./piece { Piece, Shape, Side, Turn, advance }
import ./pose { Pose }
import ./slack { Limits, slack_between }

pub type Leg { pub readonly start: Pose, pub readonly end: Pose, pub readonly pieces: List<Piece> }
  claim @pieces.size <= 3
  claim every piece in @pieces { piece.length > 0.0 }

  // The pieces lead from the start to the end, and each begins exactly where the last one ended.
  claim @pieces.is_empty() or identical(@pieces[0].start, @start)
  claim @pieces.is_empty() or identical(@pieces[@pieces.size - 1].end, @end)
  claim every i in 1..@pieces.size { identical(@pieces[i].start, @pieces[i - 1].end) }

pub Leg is Equal

internal fn shortest_leg(start: Pose, end: Pose, limits: Limits) -> Leg {
  claim identical(result.start, start.normalized()) and identical(result.end, end.normalized())
  claim result.turns_at(limits.radius)
  claim result.is_shortest(start, end, limits)
  claim if 0.0 < limits.radius < F64.infinity() { result.length() == cost(start, end, limits) }

  (fit, radius) = (fit_between(start, end, limits), limits.radius)

  // This step keeps the proof about the length quick.
  prove if 0.0 < radius < F64.infinity() { scaled_total(fit.lengths, radius) >= 0.0 }
  fitted_leg(fit, start, end, radius)
}

fn fitted_leg(fit: Fit, start: Pose, end: Pose, radius: F64) -> Leg {
  claim identical(result.start, start.normalized()) and identical(result.end, end.normalized())
  claim result.turns_at(radius)
  claim spells(result.pieces, words[Int(fit.pattern)].bytes, fit.lengths, radius)
  claim if scaled_total(fit.lengths, radius) >= 0.0 {
    result.length() == scaled_total(fit.lengths, radius)
  }

  var pieces = List<Piece>(), pose = start.normalized()
  for (side, radii) in [
    (some(fit.pattern.first), fit.lengths.first),
    (fit.pattern.middle, fit.lengths.middle),
    (some(fit.pattern.last), fit.lengths.last),
  ] {
    length = radii * radius
    if length > 0.0 {
      shape = shape_of(side, radius)
      reached = advance(pose, shape, length)
      pieces.push(Piece { shape, start: pose, end: reached, length })
      pose = reached
    }
  }

  // The pieces reach the end to within rounding and the tolerance. The caller gets the very pose
  // that they asked for.
  if edit pieces.last() is some(last) { last.end = end.normalized() }

  // A last turn is placed by the end, and leaves that miss to the piece before it. From a turn
  // that's a hair out of place, the shortest way on to the end can be a whole circle longer.
  final = pieces.size - 1
  if final > 0 and pieces[final].shape is :arc(_) {
    joint = advance(end.normalized(), pieces[final].shape, -pieces[final].length)
    pieces[final - 1].end = joint
    pieces[final].start = joint
  }

  proof spelled_length(pieces, words[Int(fit.pattern)].bytes, fit.lengths, radius)
  Leg { start: start.normalized(), end: end.normalized(), pieces }
}

// The order that settles ties, as the README gives it.
const words: List<Text> = ["LSL", "LSR", "RSL", "RSR", "RLR", "LRL"]

// Whether a leg is the shortest to its end, or with a tolerance, to one of that end's stand-ins.
internal spec fn Leg.is_shortest(self, start: Pose, end: Pose, limits: Limits) -> Bool {
  opaque
  Limits { radius, tolerance } = limits
  slack = slack_between(start, end, radius)
  target = Target.new(start, end, radius, slack)
  if @is_shortest_to(target, slack.distance, radius) { return true }
  if tolerance > 0.0 and target.stand_ins(tolerance / radius) returns stand_ins {
    return any stand_in in stand_ins { @is_shortest_to(stand_in, slack.distance, radius) }
  }

  false
}

// Whether a leg's pieces are those of the first pattern that's within rounding of the shortest.
spec fn Leg.is_shortest_to(self, target: Target, slack: F64, radius: F64) -> Bool {
  if fit_all(target) returns fits {
    return any winner in 0..6 {
      is_first_shortest(fits, winner, slack)
        and fits[winner] is some(lengths)
        and spells(@pieces, words[winner].bytes, lengths, radius)
    }
  }

  false
}

// Whether pieces have a word's shapes and these lengths in radii, leaving out any of no length.
spec fn spells(pieces: [Piece], word: [u8], lengths: Lengths, radius: F64) -> Bool {
  word.size == 3
    and identical(
      pieces.map(piece => (piece.shape, piece.length)),
      stretch(word[0], lengths.first, radius)
        + stretch(word[1], lengths.middle, radius)
        + stretch(word[2], lengths.last, radius),
    )
}

spec fn stretch(letter: u8, radii: F64, radius: F64) -> List<(Shape, F64)> {
  shape: Shape = match letter {
    'L' => :arc(Turn { side: :left, radius })
    'R' => :arc(Turn { side: :right, radius })
    else => :line
  }

  if radii * radius > 0.0 { [(shape, radii * radius)] } else { [] }
}

// Measures the shortest leg without building its pieces.
internal fn leg_length(start: Pose, end: Pose, limits: Limits) -> Length {
  claim result == cost(start, end, limits)
  claim result == shortest_leg(start, end, limits).length()

  scaled_total(fit_between(start, end, limits).lengths, limits.radius)
}

// A leg's length. One that can't be measured would make the search panic, so it's never compared.
internal spec fn cost(start: Pose, end: Pose, limits: Limits) -> Length {
  opaque
  radius = limits.radius
  if fit_between(start, end, limits) returns fit and scaled_total(fit.lengths, radius) >= 0.0 {
    return scaled_total(fit.lengths, radius)
  }

  F64.infinity()
}

fn scaled_total(lengths: Lengths, radius: F64) -> F64 {
  lengths.first * radius + lengths.middle * radius + lengths.last * radius
}

// Aims at the end itself, unless a pose within the tolerance of it saves over a tenth of the
// radius.
fn fit_between(start: Pose, end: Pose, limits: Limits) -> Fit {
  Limits { radius, tolerance } = limits
  target = Target.new(start, end, radius, slack_between(start, end, radius))
  var best = shortest_fit(target)
  if tolerance > 0.0 {
    for stand_in in target.stand_ins(tolerance / radius) {
      fit = shortest_fit(stand_in)
      if scaled_total(fit.lengths, radius) + radius / 10.0 < scaled_total(best.lengths, radius) {
        best = fit
      }
    }
  }

  best
}

fn shape_of(side: Side?, radius: F64) -> Shape {
  if side is some(toward) { :arc(Turn { side: toward, radius }) } else { :line }
}

// Whether all of a leg's arcs have exactly this radius.
internal spec fn Leg.turns_at(self, radius: F64) -> Bool {
  every piece in @pieces {
    if piece.shape is :arc(turn) { identical(turn.radius, radius) }
  }
}

pub fn Leg.length(self) -> F64 {
  claim result == length_of(@pieces, @pieces.size)
  claim if @pieces.is_empty() { result == 0.0 } else { result > 0.0 }

  @pieces.sum(piece => piece.length)
}

// The length of the first few of a leg's pieces, added in order.
internal spec fn length_of(pieces: [Piece], count: Int) -> F64 {
  if 0 < count <= pieces.size {
    length_of(pieces, count - 1) + pieces[count - 1].length
  } else {
    0.0
  }
}

// Returns the position of the piece that a distance falls in, and how far into that piece it is. A
// joint belongs to the later piece, so the leg's end is in none.
fn Leg.locate(self, distance: F64) -> (Size, F64)? {
  claim if distance >= @length() { result is none }
  claim every i in 0..@pieces.size {
    from = length_of(@pieces, i)
    if from <= distance < length_of(@pieces, i + 1) {
      result is some((index, rest)) and index == i and identical(rest, distance - from)
    }
  }

  var covered = 0.0
  for index, piece in @pieces {
    invariant identical(covered, length_of(@pieces, index))
    invariant every i in 0..index { not (distance < length_of(@pieces, i + 1)) }

    if distance < covered + piece.length { return (index, distance - covered) }
    covered += piece.length
  }

  none
}

internal fn Leg.pose_at(self, distance: F64) -> Pose {
  claim if distance >= @length() { identical(result, @end) }
  claim every i, piece in @pieces {
    if length_of(@pieces, i) <= distance < length_of(@pieces, i + 1) {
      identical(result, advance(piece.start, piece.shape, distance - length_of(@pieces, i)))
    }
  }

  (index, rest) = @locate(distance) else return @end
  advance(@pieces[index].start, @pieces[index].shape, rest)
}

internal fn Leg.truncated(self, distance: F64) -> Leg {
  claim identical(result.start, @start)
  claim every radius: F64 {
    if @turns_at(radius) { result.turns_at(radius) }
  }

  // The pieces before the cut are kept, the one that it's in is shortened, and the rest are gone.
  claim if distance >= @length() { identical(result, self) }
  claim every i, piece in @pieces {
    from = length_of(@pieces, i)
    if from <= distance < length_of(@pieces, i + 1) {
      cut: List<Piece> = if distance > from { [piece.truncated(distance - from)] } else { [] }
      identical(result.pieces, @pieces[..i] + cut)
    }
  }

  (index, rest) = @locate(distance) else return self
  var pieces = copy @pieces[..index]
  if rest > 0.0 { pieces.push(@pieces[index].truncated(rest)) }
  Leg { start: @start, end: pieces.last()?.end else @start, pieces }
}
