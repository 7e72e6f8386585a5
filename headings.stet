// Chooses a heading for each waypoint, by dynamic programming.
//
// What follows a waypoint depends only on the pose there. So it's enough to keep the shortest way
// to each of a waypoint's poses, and to extend those to the next waypoint's.

import math { tau }
import ./leg { leg_length }
import ./patterns { Length }
import ./pose { Pose }

// A heading that's given is kept, and one that's left out is chosen.
pub data Waypoint { x: F64, y: F64, heading: F64? = none }

// Returns the poses that a route may have at a waypoint.
internal fn poses_at(waypoint: Waypoint, heading_count: Size) -> List<Pose> {
  (x, y) = (waypoint.x, waypoint.y)
  if waypoint.heading is some(heading) { return [Pose { x, y, heading }] }
  List.filled_by(heading_count, i => Pose { x, y, heading: tau * (F64(i) / F64(heading_count)) })
}

// The shortest way to a pose: its length, and the position of its pose at the waypoint before.
type Arrival { length: Length, previous: Size }

// Picks one pose from each list, so that the legs between them add up to the least.
internal fn best_combination(choices: [List<Pose>], radius: F64) -> List<Pose> {
  require choices.size > 0, every poses in choices { poses.size > 0 }

  var arrivals: List<List<Arrival>> = [
    List.filled(choices[0].size, Arrival { length: 0.0, previous: 0 }),
  ]
  for stop in 1..choices.size {
    next =
      choices[stop].map(pose => best_arrival(choices[stop - 1], arrivals[stop - 1], pose, radius))
    arrivals.push(next)
  }

  last = arrivals[choices.size - 1]
  var pick = last.find_min_by(arrival => arrival.length) else panic("every waypoint has a pose")
  var picked = choices.map(poses => poses[0])
  for stop in reverse 0..choices.size {
    picked[stop] = choices[stop][pick]
    pick = arrivals[stop][pick].previous
  }

  picked
}

// Returns the shortest way to a pose, given the shortest to each pose of the waypoint before.
fn best_arrival(starts: [Pose], so_far: [Arrival], end: Pose, radius: F64) -> Arrival {
  require starts.size == so_far.size, starts.size > 0

  var best = Arrival { length: so_far[0].length + leg_length(starts[0], end, radius), previous: 0 }
  for previous in 1..starts.size {
    length = so_far[previous].length + leg_length(starts[previous], end, radius)
    if length < best.length { best = Arrival { length, previous } }
  }

  best
}
