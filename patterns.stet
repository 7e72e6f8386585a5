// The six Dubins patterns, and the choice among them.
//
// Everything here is measured in turning radii, so an arc's length is also its angle. The start is
// at the origin and faces along the x axis, which puts the center of its left turn at (0, 1).

import math { tau }
import ./piece { Side }
import ./pose { Point, Pose }

// L is a left arc, R a right arc and S a straight run. A tie goes to the earlier row.
internal table Pattern | first: Side | middle: Side? | last: Side {
  lsl                  | :left       | none          | :left
  lsr                  | :left       | none          | :right
  rsl                  | :right      | none          | :left
  rsr                  | :right      | none          | :right
  rlr                  | :right      | :left         | :right
  lrl                  | :left       | :right        | :left
}

internal type Length = F64 where it >= 0.0

// The lengths of a pattern's three pieces.
internal data Lengths { first: Length, middle: Length, last: Length }

internal fn Lengths.total(self) -> Length { @first + @middle + @last }

internal data Fit { pattern: Pattern, lengths: Lengths }

// The end pose, as seen from the start. `facing` is the unit vector of its heading.
internal type Target { position: Point, heading: F64, facing: Point }

internal fn Target.new(start: Pose, end: Pose, radius: F64) -> Target {
  seen = start.view_of(end.position())
  heading = end.heading - start.heading
  Target {
    position: Point { x: seen.x / radius, y: seen.y / radius },
    heading,
    facing: Point { x: heading.cos(), y: heading.sin() },
  }
}

fn Target.mirrored(self) -> Target {
  Target {
    position: Point { x: @position.x, y: -@position.y },
    heading: -@heading,
    facing: Point { x: @facing.x, y: -@facing.y },
  }
}

// Returns the vector from the center of the start's left turn to that of one of the target's turns.
fn Target.between_centers(self, last: Side) -> Point {
  Point { x: @position.x - last.sign * @facing.y, y: @position.y + last.sign * @facing.x - 1.0 }
}

internal fn shortest_fit(target: Target) -> Fit {
  var best: Fit? = none
  for pattern in Pattern.all {
    lengths = fit(pattern, target) else continue
    if best is some(other) and other.lengths.total() <= lengths.total() { continue }
    best = Fit { pattern, lengths }
  }

  best else panic("LSL is always feasible")
}

// Returns none if the pattern can't reach the target.
fn fit(pattern: Pattern, target: Target) -> Lengths? {
  // A pattern that begins to the right is the mirror image of one that begins to the left.
  seen = if pattern.first is :left { target } else { target.mirrored() }
  if pattern.middle is not none { return left_right_left(seen) }
  left_straight_turn(seen, if pattern.last == pattern.first { :left } else { :right })
}

fn left_straight_turn(target: Target, last: Side) -> Lengths? {
  centers = target.between_centers(last)

  // Seen along the straight run, the last circle's center is this far to the right of the first's.
  shift = 1.0 - last.sign
  run_squared = centers.x * centers.x + centers.y * centers.y - shift * shift
  if run_squared < 0.0 { return none }

  run = run_squared.sqrt()
  heading = (centers.y * run + centers.x * shift).atan2(centers.x * run - centers.y * shift)
  Lengths {
    first: sweep(heading),
    middle: run,
    last: sweep(last.sign * (target.heading - heading)),
  }
}

fn left_right_left(target: Target) -> Lengths? {
  centers = target.between_centers(:left)
  distance = (centers.x * centers.x + centers.y * centers.y).sqrt()
  if distance > 4.0 { return none }

  // Two circles touch both of the outer ones. Dubins showed that the one with the shorter arc never
  // gives the shortest route.
  middle = tau - 2.0 * (distance / 4.0).asin()
  first = centers.y.atan2(centers.x) + middle / 2.0
  Lengths { first: sweep(first), middle, last: sweep(target.heading - first + middle) }
}

// Returns the length of the arc that changes the heading by this angle, toward the arc's own side.
fn sweep(angle: F64) -> Length { angle.floor_mod(tau) }
