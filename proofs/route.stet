// Why the search for a hit can stop before the route's end.

part of route

// A hit that's before a leg's start is before anything on that leg, or on a later one.
proof fn later_legs_lose(route: Route, hit: Hit, circles: [Circle], index: Int) {
  require 0 <= index <= route.legs.size, route.has_none_before(hit, circles, index)
  require hit.distance < milestone_before(route.milestones, index)
  claim route.has_none_before(hit, circles, route.legs.size)
  decreases route.legs.size - index

  if index < route.legs.size {
    leg = route.legs[index]
    prove is_no_later(
      hit,
      standing_at(leg.end),
      place_of_pose(route.milestones[index]),
      circles,
      route.radius,
    )
    prove every j, piece in leg.pieces {
      is_no_later(hit, piece, route.place_of(index, j), circles, route.radius)
    } by {
      later_piece_loses(hit, piece, route.place_of(index, j), circles, route.radius)
    }

    later_legs_lose(route, hit, circles, index + 1)
  }
}

proof fn later_piece_loses(hit: Hit, piece: Piece, place: Place, circles: [Circle], radius: F64) {
  require hit.distance < place.from <= place.to
  claim is_no_later(hit, piece, place, circles, radius)
}
