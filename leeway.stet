// What the tolerance means for one leg of a way round obstacles.

import ./slack { Limits }

// What a pose is to a way round.
internal type Role = waypoint | passing_place

// A tolerance is two things: how far a leg may miss its end, and the room that it keeps from
// obstacles. All of these are in the caller's units.
internal data Leeway { radius: F64, most_miss: F64, room: F64 }

// Every leg keeps the full room. But passing places have no rounding to forgive, so a leg between
// two of them may not miss its end.
//
// The search picks a way's legs, and `route.of_clear_legs` then builds them again. Both have to ask
// this, or the route could differ from the one that was found clear.
internal fn Leeway.between(start: Role, end: Role, limits: Limits) -> Leeway {
  may_miss = start is :waypoint or end is :waypoint
  Leeway {
    radius: limits.radius,
    most_miss: if may_miss { limits.tolerance } else { 0.0 },
    room: limits.tolerance,
  }
}

internal fn Leeway.for_aiming(self) -> Limits { Limits { radius: @radius, tolerance: @most_miss } }

internal fn Leeway.for_obstacles(self) -> Limits { Limits { radius: @radius, tolerance: @room } }
