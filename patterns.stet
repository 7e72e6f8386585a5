// The six Dubins patterns, and the choice among them.
//
// Everything here is measured in turning radii, so an arc's length is also its angle. The start is
// at the origin and faces along the x axis, which puts the center of its left turn at (0, 1).

import math { tau }
import ./piece { Side }
import ./pose { Point, Pose, normalize }
import ./slack { Slack }

// L is a left arc, R a right arc and S a straight run. A tie goes to the earlier row.
internal table Pattern | first: Side | middle: Side? | last: Side {
  lsl                  | :left       | none          | :left
  lsr                  | :left       | none          | :right
  rsl                  | :right      | none          | :left
  rsr                  | :right      | none          | :right
  rlr                  | :right      | :left         | :right
  lrl                  | :left       | :right        | :left
}

internal type Length = F64 where it >= 0.0

// A tolerance is a hundredth of the radius at most, so this has room for rounding. Twice this is
// still less than the tenth that a leg has to save in order to miss its end.
internal type Miss = F64 where 0.0 <= it <= 0.03125

// The lengths of a pattern's three pieces.
internal data Lengths { first: Length, middle: Length, last: Length }

internal fn Lengths.total(self) -> Length { @first + @middle + @last }

internal data Fit { pattern: Pattern, lengths: Lengths }

// The end pose, as seen from the start. `facing` is the unit vector of its heading. If it
// stands in for the true end, `miss` is its distance from that.
internal type Target {
  position: Point,
  heading: F64,
  facing: Point,
  pub readonly slack: Slack,
  pub readonly miss: Miss = 0.0,
}

internal fn Target.new(start: Pose, end: Pose, radius: F64, slack: Slack) -> Target {
  // Wrapping rounds a heading, and a long run magnifies that. So aim from the one that's driven.
  (from, to) = (start.normalized(), end.normalized())
  seen = from.view_of(to.position())
  heading = to.heading - from.heading
  Target {
    position: Point { x: seen.x / radius, y: seen.y / radius },
    heading,
    facing: Point { x: heading.cos(), y: heading.sin() },
    slack,
  }
}

fn Target.mirrored(self) -> Target {
  Target {
    position: Point { x: @position.x, y: -@position.y },
    heading: -@heading,
    facing: Point { x: @facing.x, y: -@facing.y },
    slack: @slack,
    miss: @miss,
  }
}

// Returns the vector from the center of the start's left turn to that of one of the target's turns.
fn Target.between_centers(self, last: Side) -> Point {
  Point { x: @position.x - last.sign * @facing.y, y: @position.y + last.sign * @facing.x - 1.0 }
}

// Returns the targets within some distance of this one that need no straight run, and two turns at
// most. They're the edge where the shortest route jumps by a circle, so a target that's just over
// that edge has one of them nearby.
//
// The start comes first, and then the nearest. To prefer a farther one for being a hair shorter
// would let a vehicle that keeps planning again drift to the limit, and then over it.
internal fn Target.stand_ins(self, within: F64) -> List<Target> {
  claim every stand_in in result {
    identical(stand_in.slack, @slack) and stand_in.miss <= within
  }

  var found = List<Target>()
  for first in Side.all {
    for last in Side.all {
      // The two turns' circles have to be the same one, or else touch.
      from_left = @between_centers(last)
      centers = Point { x: from_left.x, y: from_left.y + (1.0 - first.sign) }
      (apart, wanted) = (norm(centers), if first == last { 0.0 } else { 2.0 })
      miss = (apart - wanted).abs()
      if miss <= within {
        share = if first == last { 1.0 } else { 1.0 - wanted / apart }
        position = Point { x: @position.x - share * centers.x, y: @position.y - share * centers.y }
        stand_in = Target { ..self, position, miss }

        // Circles can touch behind the start or beyond the end, where the shortest way may be three
        // turns. That's no edge, and what it saved would be gone at the next plan.
        if shortest_fit(stand_in).pattern.middle is none { found.push(stand_in) }
      }
    }
  }

  found.sort_by(stand_in => stand_in.position.distance_to(@position))
  to_start = norm(@position)
  if to_start <= within and normalize(@heading).abs() <= within {
    (origin, ahead) = (Point { x: 0.0, y: 0.0 }, Point { x: 1.0, y: 0.0 })
    found.insert(0, Target {
      ..self,
      position: origin,
      heading: 0.0,
      facing: ahead,
      miss: to_start,
    })
  }

  found
}

// Returns the earliest pattern whose length is within the slack of the least.
internal fn shortest_fit(target: Target) -> Fit {
  claim is_first_shortest(fit_all(target), Int(result.pattern), target.slack.distance)
  claim identical(fit_all(target)[Int(result.pattern)], some(result.lengths))

  fits = fit_all(target)
  winner = first_shortest(fits, target.slack.distance) else panic("LSL is always feasible")
  Fit { pattern: Pattern.all[winner], lengths: fits[winner] else panic("the winner is feasible") }
}

internal fn fit_all(target: Target) -> [Lengths?; 6] {
  claim every pattern: Pattern { identical(result[Int(pattern)], fit(pattern, target)) }

  var fits: [Lengths?; 6] = [none; 6]
  for at, pattern in Pattern.all { fits[at] = fit(pattern, target) }
  fits
}

// No candidate beats the winner, and each one before it is infeasible or is beaten.
internal spec fn is_first_shortest(candidates: [Lengths?], winner: Int, slack: F64) -> Bool {
  0 <= winner < candidates.size
    and candidates[winner] is some(best)
    and not is_beaten(best, candidates, slack)
    and every earlier in candidates[..winner] {
      if earlier is some(lengths) { is_beaten(lengths, candidates, slack) }
    }
}

// Whether some candidate is shorter by more than rounding.
spec fn is_beaten(lengths: Lengths, candidates: [Lengths?], slack: F64) -> Bool {
  any candidate in candidates {
    candidate is some(other) and other.total() + slack < lengths.total()
  }
}

// Returns the position of the first candidate that's within `slack` of the shortest.
internal fn first_shortest(candidates: [Lengths?], slack: Length) -> Size? {
  claim (result is none) == candidates.all(candidate => candidate is none)
  claim if result is some(winner) { is_first_shortest(candidates, winner, slack) }

  var least = F64.infinity()
  for at, candidate in candidates {
    invariant least >= 0.0
    invariant every seen in candidates[..at] {
      if seen is some(lengths) { least <= lengths.total() }
    }

    invariant least == F64.infinity()
      or any seen in candidates[..at] { seen is some(lengths) and lengths.total() == least }

    if candidate is some(lengths) and lengths.total() < least { least = lengths.total() }
  }

  candidates.find_where(
    candidate => candidate is some(lengths) and lengths.total() <= least + slack
  )
}

// Returns none if the pattern can't reach the target.
fn fit(pattern: Pattern, target: Target) -> Lengths? {
  // A pattern that begins to the right is the mirror image of one that begins to the left.
  seen = if pattern.first is :left { target } else { target.mirrored() }
  if pattern.middle is not none { return left_right_left(seen) }
  left_straight_turn(seen, if pattern.last == pattern.first { :left } else { :right })
}

// Where a piece should be empty, rounding can make the exact tangent go round a full circle, leave
// a sliver, or not exist. So the ways that leave out a piece are tried too, and they win a tie.
fn left_straight_turn(target: Target, last: Side) -> Lengths? {
  centers = target.between_centers(last)
  candidates = [
    with_run_along(target, last, 0.0, Point { x: 1.0, y: 0.0 }),
    with_run_along(target, last, target.heading, target.facing),
    if last is :right { without_run(target, centers) } else { none },
    with_exact_tangent(target, last, centers),
  ]

  candidates[try first_shortest(candidates, target.slack.distance)]
}

// Seen along the straight run, the last circle's center is this far to the right of the first's.
fn shift(last: Side) -> F64 {
  if last is :left { 0.0 } else { 2.0 }
}

// Tries a run with a given heading, which has to arrive to within the slack. Testing the miss, and
// not the angle, allows for a long run's leverage and for a short one's uncertain direction.
fn with_run_along(target: Target, last: Side, heading: F64, facing: Point) -> Lengths? {
  centers = target.between_centers(last)
  ahead = centers.x * facing.x + centers.y * facing.y
  miss = centers.y * facing.x - centers.x * facing.y + shift(last)
  if miss.abs() > target.slack.distance or ahead < -target.slack.distance { return none }
  around_run(target, last, heading, if ahead > target.slack.distance { ahead } else { 0.0 })
}

// Tries a left arc and then a right one, which needs their circles to touch.
fn without_run(target: Target, centers: Point) -> Lengths? {
  if (norm(centers) - 2.0).abs() > target.slack.distance { return none }
  around_run(target, :right, centers.x.atan2(-centers.y), 0.0)
}

fn with_exact_tangent(target: Target, last: Side, centers: Point) -> Lengths? {
  run_squared = centers.x * centers.x + centers.y * centers.y - shift(last) * shift(last)
  if run_squared < 0.0 { return none }
  run = run_squared.sqrt()
  heading =
    (centers.y * run + centers.x * shift(last)).atan2(centers.x * run - centers.y * shift(last))
  around_run(target, last, heading, run)
}

// Adds the arcs that lead to a straight run with this heading, and from it to the target's.
fn around_run(target: Target, last: Side, heading: F64, run: Length) -> Lengths {
  final = sweep(last.sign * (target.heading - heading))

  // Only the last arc is rounded away. Even a tiny first arc matters, since it aims the run.
  is_rounding = final <= target.slack.angle or final >= tau - target.slack.angle
  Lengths { first: sweep(heading), middle: run, last: if is_rounding { 0.0 } else { final } }
}

// This needs no slack. Rounding can only spoil it where an outer arc is nearly empty or the middle
// one is half a circle, and there a pattern with a straight run does as well.
fn left_right_left(target: Target) -> Lengths? {
  centers = target.between_centers(:left)
  distance = norm(centers)
  if distance > 4.0 { return none }

  // Two circles touch both of the outer ones. Dubins showed that the one with the shorter arc never
  // gives the shortest route.
  middle = tau - 2.0 * (distance / 4.0).asin()
  first = centers.y.atan2(centers.x) + middle / 2.0
  Lengths { first: sweep(first), middle, last: sweep(target.heading - first + middle) }
}

// Returns the length of the arc that changes the heading by this angle, toward the arc's own side.
fn sweep(angle: F64) -> Length { angle.floor_mod(tau) }

fn norm(vector: Point) -> F64 { (vector.x * vector.x + vector.y * vector.y).sqrt() }
