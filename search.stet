// Finds the shortest clear ways from one waypoint to the next, by Dijkstra's search.

import ./leg { clear_leg }
import ./obstacles { Circle }
import ./pose { Pose }
import ./slack { Limits }

// The shortest way to one of a waypoint's poses. It continues the arrival at the waypoint before
// that has the position `previous`, by way of the passing places in `passed`.
internal data Arrival { pose: Pose, length: F64, previous: Size, passed: List<Pose> }

// A pose, and the shortest way to it that's been found. A start has no `previous`.
type Node { pose: Pose, length: F64 = F64.infinity(), previous: Size? = none }

// Returns the shortest way to each of the ends that can be reached, in their order.
internal fn next_arrivals(
  starts: [Arrival],
  places: [Pose],
  ends: [Pose],
  circles: [Circle],
  limits: Limits,
) -> List<Arrival> {
  var nodes = starts.map(start => Node { pose: start.pose, length: start.length })
  nodes.append((places + ends).map(pose => Node { pose }))
  first_end = starts.size + places.size

  var open = List<Size>.filled_by(nodes.size - starts.size, i => starts.size + i)
  for from in 0..starts.size { try_legs(edit nodes, from, open, circles, limits) }
  while open.find_min_by(at => nodes[at].length) is some(nearest) {
    settled = open.remove(nearest)
    if nodes[settled].previous is none { break }
    if settled < first_end { try_legs(edit nodes, settled, open, circles, limits) }
  }

  nodes[first_end..].filter_map(end => arrival_at(end, nodes))
}

fn try_legs(edit nodes: List<Node>, from: Size, open: [Size], circles: [Circle], limits: Limits) {
  for to in open {
    leg = clear_leg(nodes[from].pose, nodes[to].pose, circles, limits) else continue
    length = nodes[from].length + leg.length()
    if nodes[to].previous is some(rival) and (nodes[to].length, rival) < (length, from) { continue }
    nodes[to].length = length
    nodes[to].previous = from
  }
}

fn arrival_at(end: Node, nodes: [Node]) -> Arrival? {
  var at = try end.previous, passed = List<Pose>()
  while nodes[at].previous is some(before) {
    passed.push(nodes[at].pose)
    at = before
  }

  passed.reverse()
  Arrival { pose: end.pose, length: end.length, previous: at, passed }
}
