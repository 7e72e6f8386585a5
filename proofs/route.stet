// Why the search for a hit can stop before the route's end.

part of route

// A hit that's before a leg's start is before anything on that leg, or on a later one.
proof fn later_legs_lose(route: Route, hit: Hit, circles: [Circle], index: Int) {
  require 0 <= index <= route.legs.size, route.has_none_before(hit, circles, index)
  require hit.distance < milestone_before(route.milestones, index)
  claim route.has_none_before(hit, circles, route.legs.size)
  decreases route.legs.size - index

  if index < route.legs.size { later_legs_lose(route, hit, circles, index + 1) }
}
