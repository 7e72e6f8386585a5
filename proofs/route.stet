// Why the search for a hit can stop before the route's end, and why distances stay in order.

part of route

// A hit that's before a leg's start is before anything on that leg, or on a later one.
proof fn later_legs_lose(route: Route, hit: Hit, circles: [Circle], index: Int) {
  require 0 <= index <= route.legs.size, route.has_none_before(hit, circles, index)
  require hit.distance < milestone_before(route.milestones, index)
  claim route.has_none_before(hit, circles, route.legs.size)
  decreases route.legs.size - index

  if index < route.legs.size { later_legs_lose(route, hit, circles, index + 1) }
}

proof fn stops_are_in_order(stops: [Size], milestones: [F64], distances: [F64]) {
  require are_stops(stops, distances.size, milestones.size + 1)
  require every i in 0..milestones.size { 0.0 <= milestone_before(milestones, i) <= milestones[i] }
  require every i, stop in stops { identical(distances[i], milestone_before(milestones, stop)) }
  claim are_in_order(distances, milestone_before(milestones, milestones.size))

  prove every j in 0..milestones.size {
    every i in 0..j { milestones[i] <= milestones[j] }
  }
}

// Rounding can make two sums equal, but can't swap them.
proof fn sums_keep_order(length: F64, nearer: F64, farther: F64) {
  require length >= 0.0, 0.0 <= nearer <= farther
  claim length <= length + nearer <= length + farther
}

proof fn milestones_carry_on(first: [F64], next: [F64], length: F64, both: [F64]) {
  require every i in 0..first.size { 0.0 <= milestone_before(first, i) <= first[i] }
  require every i in 0..next.size { 0.0 <= milestone_before(next, i) <= next[i] }
  require length == milestone_before(first, first.size), is_extended(first, next, length, both)
  claim every i in 0..both.size { 0.0 <= milestone_before(both, i) <= both[i] }
  claim every i in 0..next.size + 1 {
    milestone_before(both, first.size + i) == length + milestone_before(next, i)
  }

  prove length >= 0.0
  prove every i in first.size..both.size { 0.0 <= milestone_before(both, i) <= both[i] } by {
    sums_keep_order(length, milestone_before(next, i - first.size), next[i - first.size])
  }
}

proof fn waypoints_carry_on(first: [F64], next: [F64], length: F64, more: F64, both: [F64]) {
  require length >= 0.0, more >= 0.0, are_in_order(first, length), are_in_order(next, more)
  require is_extended(first, next, length, both)
  claim are_in_order(both, length + more)

  sums_keep_order(length, more, more)
  prove every j in first.size..both.size { length <= both[j] <= length + more }
}

spec fn is_extended(first: [F64], next: [F64], length: F64, both: [F64]) -> Bool {
  both.size == first.size + next.size
    and (every i in 0..first.size { identical(both[i], first[i]) })
    and every i in first.size..both.size { identical(both[i], length + next[i - first.size]) }
}
