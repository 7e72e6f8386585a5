// The part of a route from one pose to the next.
//
// A leg has two measures. Its *length* is what's driven, and never counts a miss. Its *score* is
// its length plus twice the distance by which it uses the tolerance to miss its end, and is what
// headings and passing places are chosen by. A name that begins with `spec_` is a measure as the
// claims define it, which is kept apart from the code that works it out.

part proofs/leg

import ./input { is_good_radius, is_good_tolerance }
import ./leeway { Leeway }
import ./obstacles { Circle, first_touched, misses }
import ./patterns {
  Fit, Length, Lengths, Miss, Pattern, Target, first_shortest, fit_all, is_first_shortest,
  shortest_fit,
}
import ./piece { Piece, Shape, Side, Turn, advance, standing_at }
import ./pose { Pose }
import ./slack { Limits, slack_between }

pub type Leg { pub readonly start: Pose, pub readonly end: Pose, pub readonly pieces: List<Piece> }
  claim @pieces.size <= 3
  claim every piece in @pieces { piece.length > 0.0 }

  // The pieces lead from the start to the end, and each begins exactly where the last one ended.
  claim @pieces.is_empty() or identical(@pieces[0].start, @start)
  claim @pieces.is_empty() or identical(@pieces[@pieces.size - 1].end, @end)
  claim every i in 1..@pieces.size { identical(@pieces[i].start, @pieces[i - 1].end) }

pub Leg is Equal

internal fn shortest_leg(start: Pose, end: Pose, limits: Limits) -> Leg {
  claim identical(result.start, start.normalized()) and identical(result.end, end.normalized())
  claim result.turns_at(limits.radius)
  claim result.is_shortest(start, end, limits)
  claim if 0.0 < limits.radius < F64.infinity() {
    result.length() == spec_leg_length(start, end, limits)
  }

  aimed_leg(aim_between(start, end, limits), start, end, limits.radius)
}

fn aimed_leg(aim: Target, start: Pose, end: Pose, radius: F64) -> Leg {
  claim if 0.0 < radius < F64.infinity() { result.length() == spec_target_length(aim, radius) }

  fit = shortest_fit(aim)

  // This step keeps the proof about the length quick.
  prove if 0.0 < radius < F64.infinity() { scaled_length(fit.lengths, radius) >= 0.0 }
  fitted_leg(fit, start, end, radius)
}

internal data Scored { leg: Leg, score: F64 }

// Returns the shortest leg if it's clear, or else the shortest pattern that is. Those patterns go
// to the end itself, since a leg may only use the tolerance to save length.
internal fn clear_leg(start: Pose, end: Pose, circles: [Circle], leeway: Leeway) -> Scored? {
  spec with_room = Limits { radius: leeway.radius, tolerance: leeway.room }
  claim if result?.leg is some(leg) {
    identical(leg.start, start.normalized())
      and identical(leg.end, end.normalized())
      and leg.turns_at(leeway.radius)
      and leg.avoids(circles, with_room)
  }

  spec shortest =
    shortest_leg(start, end, Limits { radius: leeway.radius, tolerance: leeway.most_miss })
  claim if shortest.avoids(circles, with_room) { identical(result?.leg, some(shortest)) }
  claim if not shortest.avoids(circles, with_room) {
    fits = clear_fits(start, end, circles, with_room)
    if result?.leg is some(leg) {
      any winner in 0..6 {
        is_first_shortest(fits, winner, slack_between(start, end, leeway.radius).distance)
          and fits[winner] is some(lengths)
          and spells(leg.pieces, words[winner].bytes, lengths, leeway.radius)
      }
    } else {
      every fit in fits { fit is none }
    }
  }

  aim = aim_between(start, end, leeway.for_aiming())
  usual = aimed_leg(aim, start, end, leeway.radius)
  if usual.is_clear_of(circles, leeway.for_obstacles()) {
    return Scored { score: usual.length() + miss_penalty(aim, leeway.radius), leg: usual }
  }

  fits = clear_fits(start, end, circles, leeway.for_obstacles())
  winner = try first_shortest(fits, slack_between(start, end, leeway.radius).distance)
  lengths = fits[winner] else panic("the winner is clear")
  other = fitted_leg(Fit { pattern: Pattern.all[winner], lengths }, start, end, leeway.radius)
  Scored { score: other.length(), leg: other }
}

// Returns a leg with no pieces, for two poses that are too near to drive between.
internal fn empty_leg(start: Pose, end: Pose) -> Leg { Leg { start, end, pieces: [] } }

// Returns each pattern's lengths, or none if it isn't feasible or is blocked.
fn clear_fits(start: Pose, end: Pose, circles: [Circle], limits: Limits) -> List<Lengths?> {
  spec slack = slack_between(start, end, limits.radius)
  spec feasible = fit_all(Target.new(start, end, limits.radius, slack))
  claim result.size == 6
  claim every at, pattern in Pattern.all {
    is_clear = feasible[at] is some(lengths)
      and fitted_leg(Fit { pattern, lengths }, start, end, limits.radius).avoids(circles, limits)
    identical(result[at], if is_clear { feasible[at] } else { none })
  }

  radius = limits.radius
  fits = fit_all(Target.new(start, end, radius, slack_between(start, end, radius)))
  Pattern.all.map(pattern => {
    lengths = try fits[Int(pattern)]
    leg = fitted_leg(Fit { pattern, lengths }, start, end, radius)
    if leg.is_clear_of(circles, limits) { lengths } else { none }
  })
}

// This is the leg's share of `Route.is_clear_of`.
fn Leg.is_clear_of(self, circles: [Circle], limits: Limits) -> Bool {
  claim result == @avoids(circles, limits)

  @pieces.all(piece => first_touched(piece, circles, limits) is none)
    and first_touched(standing_at(@start), circles, limits) is none
    and first_touched(standing_at(@end), circles, limits) is none
}

internal spec fn Leg.avoids(self, circles: [Circle], limits: Limits) -> Bool {
  misses(standing_at(@start), circles, limits)
    and misses(standing_at(@end), circles, limits)
    and every piece in @pieces { misses(piece, circles, limits) }
}

fn fitted_leg(fit: Fit, start: Pose, end: Pose, radius: F64) -> Leg {
  claim identical(result.start, start.normalized()) and identical(result.end, end.normalized())
  claim result.turns_at(radius)
  claim spells(result.pieces, words[Int(fit.pattern)].bytes, fit.lengths, radius)
  claim if scaled_length(fit.lengths, radius) >= 0.0 {
    result.length() == scaled_length(fit.lengths, radius)
  }

  var pieces = List<Piece>(), pose = start.normalized()
  for (side, radii) in [
    (some(fit.pattern.first), fit.lengths.first),
    (fit.pattern.middle, fit.lengths.middle),
    (some(fit.pattern.last), fit.lengths.last),
  ] {
    length = radii * radius
    if length > 0.0 {
      shape = shape_of(side, radius)
      reached = advance(pose, shape, length)
      pieces.push(Piece { shape, start: pose, end: reached, length })
      pose = reached
    }
  }

  // The pieces reach the end to within rounding and the tolerance. The caller gets the very pose
  // that they asked for.
  if edit pieces.last() is some(last) { last.end = end.normalized() }

  // A last turn is placed by the end, and leaves that miss to the piece before it. From a turn
  // that's a hair out of place, the shortest way on to the end can be a whole circle longer.
  final = pieces.size - 1
  if final > 0 and pieces[final].shape is :arc(_) {
    joint = advance(end.normalized(), pieces[final].shape, -pieces[final].length)
    pieces[final - 1].end = joint
    pieces[final].start = joint
  }

  proof spelled_length(pieces, words[Int(fit.pattern)].bytes, fit.lengths, radius)
  Leg { start: start.normalized(), end: end.normalized(), pieces }
}

// The order that settles ties, as the README gives it.
const words: List<Text> = ["LSL", "LSR", "RSL", "RSR", "RLR", "LRL"]

// Whether a leg's pieces are those of the first pattern that's within rounding of the shortest.
internal spec fn Leg.is_shortest(self, start: Pose, end: Pose, limits: Limits) -> Bool {
  opaque
  slack = slack_between(start, end, limits.radius)
  if fit_all(aim_between(start, end, limits)) returns fits {
    return any winner in 0..6 {
      is_first_shortest(fits, winner, slack.distance)
        and fits[winner] is some(lengths)
        and spells(@pieces, words[winner].bytes, lengths, limits.radius)
    }
  }

  false
}

// Whether pieces have a word's shapes and these lengths in radii, leaving out any of no length.
spec fn spells(pieces: [Piece], word: [u8], lengths: Lengths, radius: F64) -> Bool {
  word.size == 3
    and identical(
      pieces.map(piece => (piece.shape, piece.length)),
      stretch(word[0], lengths.first, radius)
        + stretch(word[1], lengths.middle, radius)
        + stretch(word[2], lengths.last, radius),
    )
}

spec fn stretch(letter: u8, radii: F64, radius: F64) -> List<(Shape, F64)> {
  shape: Shape = match letter {
    'L' => :arc(Turn { side: :left, radius })
    'R' => :arc(Turn { side: :right, radius })
    else => :line
  }

  if radii * radius > 0.0 { [(shape, radii * radius)] } else { [] }
}

// Returns the shortest leg's score, without building its pieces.
internal fn leg_score(start: Pose, end: Pose, limits: Limits) -> Length {
  claim result == spec_leg_score(start, end, limits)
  claim result
    == shortest_leg(start, end, limits).length()
      + 2.0 * aim_between(start, end, limits).miss * limits.radius

  aim = aim_between(start, end, limits)
  target_length(aim, limits.radius) + miss_penalty(aim, limits.radius)
}

// A leg's score is its length plus this. A miss counts double, so that to slide over a distance
// costs more than to drive it.
fn miss_penalty(aim: Target, radius: F64) -> F64 { 2.0 * aim.miss * radius }

// As with `spec_leg_length`, a score that can't be measured is never compared.
internal spec fn spec_leg_score(start: Pose, end: Pose, limits: Limits) -> Length {
  opaque
  if aim_between(start, end, limits) returns aim {
    sum = spec_leg_length(start, end, limits) + 2.0 * aim.miss * limits.radius
    if sum >= 0.0 { return sum }
  }

  0.0
}

fn target_length(target: Target, radius: F64) -> Length {
  claim result == spec_target_length(target, radius)

  scaled_length(shortest_fit(target).lengths, radius)
}

// A leg's length. One that can't be measured would make the search panic, so it's never compared.
// What it counts as is then a free choice, and 0 lets `score_is_between` hold with no exception.
internal spec fn spec_leg_length(start: Pose, end: Pose, limits: Limits) -> Length {
  opaque
  if aim_between(start, end, limits) returns aim { return spec_target_length(aim, limits.radius) }
  0.0
}

spec fn spec_target_length(target: Target, radius: F64) -> Length {
  opaque
  if shortest_fit(target) returns fit and scaled_length(fit.lengths, radius) >= 0.0 {
    return scaled_length(fit.lengths, radius)
  }

  F64.infinity()
}

fn scaled_length(lengths: Lengths, radius: F64) -> F64 {
  lengths.first * radius + lengths.middle * radius + lengths.last * radius
}

// Returns what a leg is fitted to. That's its end, unless a stand-in within the tolerance saves
// over a tenth of the radius.
fn aim_between(start: Pose, end: Pose, limits: Limits) -> Target {
  // Other claims say "the leg's end" by calling this, so it's held to that or one of its stand-ins.
  spec slack = slack_between(start, end, limits.radius)
  spec asked = Target.new(start, end, limits.radius, slack)
  claim identical(result.slack, slack)
  claim identical(result, asked)
    or (limits.tolerance > 0.0
      and any stand_in in asked.stand_ins(limits.tolerance / limits.radius) {
        identical(result, stand_in)
      })

  Limits { radius, tolerance } = limits
  target = Target.new(start, end, radius, slack_between(start, end, radius))
  if tolerance > 0.0 {
    best_aim(target, target.stand_ins(tolerance / radius), radius)
  } else {
    target
  }
}

// Tries each stand-in in turn, and changes to it if it saves enough.
fn best_aim(target: Target, stand_ins: [Target], radius: F64) -> Target {
  claim identical(result, target) or any stand_in in stand_ins { identical(result, stand_in) }
  claim if radius > 0.0 {
    identical(result, target) or saves_enough(result, target, radius)
  }

  claim if radius > 0.0 {
    every stand_in in stand_ins { not saves_enough(stand_in, result, radius) }
  }

  var best = target
  for at, stand_in in stand_ins {
    invariant identical(best, target) or any seen in stand_ins[..at] { identical(best, seen) }
    invariant if radius > 0.0 {
      identical(best, target) or saves_enough(best, target, radius)
    }

    invariant if radius > 0.0 {
      every seen in stand_ins[..at] { not saves_enough(seen, best, radius) }
    }

    if target_length(stand_in, radius) + radius / 10.0 < target_length(best, radius) {
      prove if radius > 0.0 {
        spec_target_length(stand_in, radius) <= spec_target_length(best, radius)
      }

      best = stand_in
    }
  }

  best
}

spec fn saves_enough(aim: Target, other: Target, radius: F64) -> Bool {
  spec_target_length(aim, radius) + radius / 10.0 < spec_target_length(other, radius)
}

fn shape_of(side: Side?, radius: F64) -> Shape {
  if side is some(toward) { :arc(Turn { side: toward, radius }) } else { :line }
}

// Whether all of a leg's arcs have exactly this radius.
internal spec fn Leg.turns_at(self, radius: F64) -> Bool {
  every piece in @pieces {
    if piece.shape is :arc(turn) { identical(turn.radius, radius) }
  }
}

internal spec fn Leg.turns_between(self, tightest: F64, widest: F64) -> Bool {
  every piece in @pieces {
    if piece.shape is :arc(turn) { tightest <= turn.radius <= widest }
  }
}

pub fn Leg.length(self) -> F64 {
  claim result == length_of(@pieces, @pieces.size)
  claim if @pieces.is_empty() { result == 0.0 } else { result > 0.0 }

  @pieces.sum(piece => piece.length)
}

// The length of the first few of a leg's pieces, added in order.
internal spec fn length_of(pieces: [Piece], count: Int) -> F64 {
  if 0 < count <= pieces.size {
    length_of(pieces, count - 1) + pieces[count - 1].length
  } else {
    0.0
  }
}

// Returns the position of the piece that a distance falls in, and how far into that piece it is. A
// joint belongs to the later piece, so the leg's end is in none.
fn Leg.locate(self, distance: F64) -> (Size, F64)? {
  claim if distance >= @length() { result is none }
  claim every i in 0..@pieces.size {
    from = length_of(@pieces, i)
    if from <= distance < length_of(@pieces, i + 1) {
      result is some((index, rest)) and index == i and identical(rest, distance - from)
    }
  }

  var covered = 0.0
  for index, piece in @pieces {
    invariant identical(covered, length_of(@pieces, index))
    invariant every i in 0..index { not (distance < length_of(@pieces, i + 1)) }

    if distance < covered + piece.length { return (index, distance - covered) }
    covered += piece.length
  }

  none
}

internal fn Leg.pose_at(self, distance: F64) -> Pose {
  claim if distance >= @length() { identical(result, @end) }
  claim every i, piece in @pieces {
    if length_of(@pieces, i) <= distance < length_of(@pieces, i + 1) {
      identical(result, advance(piece.start, piece.shape, distance - length_of(@pieces, i)))
    }
  }

  (index, rest) = @locate(distance) else return @end
  advance(@pieces[index].start, @pieces[index].shape, rest)
}

internal fn Leg.truncated(self, distance: F64) -> Leg {
  claim identical(result.start, @start)
  claim every radius: F64 {
    if @turns_at(radius) { result.turns_at(radius) }
  }

  claim every tightest: F64 {
    every widest: F64 {
      if @turns_between(tightest, widest) { result.turns_between(tightest, widest) }
    }
  }

  // The pieces before the cut are kept, the one that it's in is shortened, and the rest are gone.
  claim if distance >= @length() { identical(result, self) }
  claim every i, piece in @pieces {
    from = length_of(@pieces, i)
    if from <= distance < length_of(@pieces, i + 1) {
      cut: List<Piece> = if distance > from { [piece.truncated(distance - from)] } else { [] }
      identical(result.pieces, @pieces[..i] + cut)
    }
  }

  (index, rest) = @locate(distance) else return self
  var pieces = copy @pieces[..index]
  if rest > 0.0 { pieces.push(@pieces[index].truncated(rest)) }
  Leg { start: @start, end: pieces.last()?.end else @start, pieces }
}
