// Waypoints in a row that are at exactly the same point.

import dubins { Waypoint, around, through }
import ../helpers { circle }

const here = Waypoint { x: 0.0, y: 0.0 }

test "a repeat of a waypoint that has a heading costs no circle" {
  (start, end) = (Waypoint { ..here, heading: 0.1 }, Waypoint { x: 10.0, y: 1.0 })
  route = through([start, here, end], 1.0)
  expect route.waypoint_distances.map(at => at.to_fixed(3)) == ["0.000", "0.000", "10.050"]
  expect route.legs[0].pieces.is_empty()

  lists: List<List<Waypoint>> = [[start, end], [start, here, end], [here, start, here, end]]
  for waypoints in lists {
    expect through(waypoints, 1.0).length().to_fixed(3) == "10.050"
    expect around(waypoints, 1.0, [circle(5.0, 0.0, 1.0)]).length().to_fixed(3) == "10.109"
  }
}
