// Chooses the headings and the passing places of a route that has to go round obstacles.
//
// As in headings.stet, it's enough to keep the best way to each of a waypoint's poses, and to
// extend those to the next waypoint's.

import ./input { Problem }
import ./obstacles { Circle }
import ./pose { Pose }
import ./rings { passing_places }
import ./search { Way, best_ways, is_among }
import ./slack { Limits }

// The poses that a route's legs link, and the position among them of each waypoint's.
internal data Plan { poses: List<Pose>, stops: List<Size> }

// Whether these are rising positions, from the first pose to the last.
internal spec fn are_stops(stops: [Size], waypoint_count: Int, pose_count: Int) -> Bool {
  0 < stops.size == waypoint_count
    and stops[0] == 0
    and stops[stops.size - 1] == pose_count - 1
    and (every stop in stops { stop < pose_count })
    and every i in 1..stops.size { stops[i - 1] < stops[i] }
}

// Picks one pose from each list, and passing places between them, so that clear legs link them all
// and their scores add up to the least.
internal fn best_plan(choices: [List<Pose>], circles: [Circle], limits: Limits) -> Plan {
  require choices.size > 0, choices[0].size > 0

  claim if succeeds { are_stops(result.stops, choices.size, result.poses.size) }
  claim if succeeds {
    every i, stop in result.stops { is_among(result.poses[stop], choices[i]) }
  }

  claim if fails { fails :no_way(stop) and 0 < stop < choices.size }

  places = passing_places(circles, limits)
  var ways: List<List<Way>> = [
    choices[0].map(pose => Way { pose, score: 0.0, previous: 0, passed: [] }),
  ]
  for stop in 1..choices.size {
    is_last = stop == choices.size - 1
    reached = best_ways(ways[stop - 1], places, choices[stop], is_last, circles, limits)
    if reached.is_empty() { fail Problem.no_way(stop) }
    ways.push(reached)
  }

  traced_back(ways)
}

// Follows the best way to the last waypoint back to the first.
fn traced_back(ways: [List<Way>]) -> Plan {
  proved require ways.size > 0, every way in ways[0] { way.passed.is_empty() }

  claim are_stops(result.stops, ways.size, result.poses.size)
  claim every i, stop in result.stops {
    any way in ways[i] { identical(result.poses[stop], way.pose) }
  }

  last = ways[ways.size - 1]
  var pick = last.find_min_by(way => way.score) else panic("every waypoint was reached")
  var picks = List<Size>.filled(ways.size, 0)
  for stop in reverse 0..ways.size {
    picks[stop] = pick
    pick = ways[stop][pick].previous
  }

  var poses = List<Pose>(), stops = List<Size>()
  for stop, reached in ways {
    invariant if stop == 0 {
      poses.is_empty() and stops.is_empty()
    } else {
      are_stops(stops, stop, poses.size)
    }

    poses.extend(reached[picks[stop]].passed)
    stops.push(poses.size)
    poses.push(reached[picks[stop]].pose)
  }

  Plan { poses, stops }
}
