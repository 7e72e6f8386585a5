// Shortest routes for something that only moves forward and has a minimum turning radius.
//
// Lengths are in whatever unit the caller likes. Headings are in radians, from the x axis toward
// the y axis.

pub module

import ./input
import ./leg
import ./obstacles
import ./piece
import ./pose
import ./route

pub type Point = pose.Point
pub type Pose = pose.Pose
pub type Side = piece.Side
pub type Turn = piece.Turn
pub type Shape = piece.Shape
pub type Piece = piece.Piece
pub type Leg = leg.Leg
pub type Route = route.Route
pub type Circle = obstacles.Circle
pub type Hit = obstacles.Hit
pub type Problem = input.Problem

// Returns the shortest route from one pose to another, which has a single leg.
pub fn shortest(start: Pose, end: Pose, radius: F64) -> Route fails Problem {
  input.check_radius(radius)
  if not input.is_usable_pose(start) { fail :bad_start }
  if not input.is_usable_pose(end) { fail :bad_end }
  route.joining([start, end], radius)
}
