// A finished route, and what can be asked of it.

import ./leg { Leg, shortest_leg }
import ./piece { Piece }
import ./pose { Pose }

// `milestones` has the distance from the route's start to the end of each leg.
pub type Route {
  pub readonly radius: F64,
  pub readonly start: Pose,
  pub readonly legs: List<Leg>,
  pub readonly milestones: List<F64>,
}
  claim @milestones.size == @legs.size

pub Route is Equal

// Joins each pose to the next by the shortest leg.
internal fn joining(poses: [Pose], radius: F64) -> Route {
  require poses.size > 0

  var route = Route { radius, start: poses[0].normalized(), legs: [], milestones: [] }
  for i in 1..poses.size { route.add(shortest_leg(poses[i - 1], poses[i], radius)) }
  route
}

fn Route.add(edit self, take leg: Leg) {
  @milestones.push(@length() + leg.length())
  @legs.push(leg)
}

pub fn Route.length(self) -> F64 { @milestones.last() else 0.0 }

pub fn Route.end(self) -> Pose { @legs.last()?.end else @start }

// Returns the arcs and lines of all the legs, in order.
pub fn Route.pieces(self) -> List<Piece> { @legs.flat_map(leg => leg.pieces) }

pub fn Route.is_empty(self) -> Bool { @legs.all(leg => leg.pieces.is_empty()) }
