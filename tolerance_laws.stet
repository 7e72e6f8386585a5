// Laws that compare a call that has a tolerance with one that has none. This file is only here for
// its proofs.

import ./dubins { Pose, Problem, Route, Waypoint, shortest, through }
import ./headings { allowed, is_combination, scores_no_more_with_tolerance, score_to }
import ./leg { is_exact_or_saves }
import ./slack { Limits }

// A leg is the very one that no tolerance gives, unless it's shorter by over a tenth of the radius.
pub fn shortest_both_ways(start: Pose, end: Pose, radius: F64, tolerance: F64) -> (Route, Route)
    fails Problem {
  claim if succeeds {
    identical(result.0.legs[0], result.1.legs[0])
      or result.0.length() + radius / 10.0 < result.1.length()
  }

  (loose, exact) = (shortest(start, end, radius, tolerance), shortest(start, end, radius))
  proof is_exact_or_saves(start, end, Limits { radius, tolerance })
  prove identical(loose.legs[0], exact.legs[0])
    or loose.legs[0].length() + radius / 10.0 < exact.legs[0].length()
  prove loose.length() + radius / 10.0 == loose.legs[0].length() + radius / 10.0
  (loose, exact)
}

// A tolerance never makes a route through waypoints longer, whichever headings it leads to.
pub fn through_both_ways(
  waypoints: [Waypoint],
  radius: F64,
  heading_count: Int,
  tolerance: F64,
) -> (Route, Route) fails Problem {
  claim if succeeds { result.0.length() <= result.1.length() }

  loose = through(waypoints, radius, heading_count, tolerance)
  exact = through(waypoints, radius, heading_count)
  spec choices = allowed(waypoints, heading_count)
  prove every picks: List<Size> {
    if is_combination(choices, picks) {
      loose.length() <= score_to(choices, picks, Limits { radius }, waypoints.size - 1)
    }
  } by {
    scores_no_more_with_tolerance(choices, picks, Limits { radius, tolerance }, waypoints.size - 1)
  }

  (loose, exact)
}
