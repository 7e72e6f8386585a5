// Chooses a heading for each waypoint, by dynamic programming.
//
// What follows a waypoint depends only on the pose there. So it's enough to keep the best way to
// each of a waypoint's poses, and to extend those to the next waypoint's. That's the one whose
// legs' scores have the least total, where a leg's score is its length plus a penalty for any miss.

part proofs/headings

import math { tau }
import ./input { is_good_radius, is_good_tolerance }
import ./leg { leg_score, score_is_between, spec_leg_score }
import ./patterns { Length }
import ./pose { Pose, normalize }
import ./slack { Limits }

// A heading that's given is kept. One that's left out is chosen, unless the waypoint is one of a
// row at the same point, and another of those has one.
pub data Waypoint { x: F64, y: F64, heading: F64? = none }

// Returns the poses that a route may have at each waypoint.
internal fn choices_at(waypoints: [Waypoint], heading_count: Size) -> List<List<Pose>> {
  claim result.size == waypoints.size
  claim every i, poses in result {
    (poses.size == heading_count or poses.size == 1)
      and every pose in poses { is_at(pose.normalized(), waypoints[i]) }
  }

  claim identical(result, allowed(waypoints, heading_count))

  given = given_headings(waypoints)
  List.filled_by(waypoints.size, i => {
    poses_at(Waypoint { ..waypoints[i], heading: given[i] }, heading_count)
  })
}

// Waypoints in a row at the same point share the headings that are given there, since to face
// another way would take a circle. Each has the nearest before it, or else after it.
fn given_headings(waypoints: [Waypoint]) -> List<F64?> {
  claim result.size == waypoints.size
  claim every i, heading in result { identical(heading, given_at(waypoints, i)) }

  var given = waypoints.map(waypoint => waypoint.heading)
  for i in 1..given.size {
    invariant every j in 0..min(i, given.size) { identical(given[j], given_before(waypoints, j)) }
    invariant every j in i..given.size { identical(given[j], waypoints[j].heading) }

    if given[i] is none and is_repeat(waypoints, i) { given[i] = given[i - 1] }
  }

  for i in reverse 0..given.size {
    invariant every j in 0..i { identical(given[j], given_before(waypoints, j)) }
    invariant every j in i..given.size { identical(given[j], given_at(waypoints, j)) }

    if given[i] is none and is_repeat(waypoints, i + 1) { given[i] = given[i + 1] }
  }

  given
}

// Whether there's a waypoint at this position, and it's at the very point of the one before.
fn is_repeat(waypoints: [Waypoint], i: Int) -> Bool {
  0 < i < waypoints.size
    and waypoints[i].x == waypoints[i - 1].x
    and waypoints[i].y == waypoints[i - 1].y
}

spec fn given_at(waypoints: [Waypoint], i: Int) -> F64? {
  given_before(waypoints, i) else given_after(waypoints, i)
}

spec fn given_before(waypoints: [Waypoint], i: Int) -> F64? {
  decreases i

  here = try waypoints.get(i)
  if here.heading is not none or i == 0 or not is_same_point(here, waypoints[i - 1]) {
    return here.heading
  }

  given_before(waypoints, i - 1)
}

spec fn given_after(waypoints: [Waypoint], i: Int) -> F64? {
  decreases waypoints.size - i

  here = try waypoints.get(i)
  if here.heading is not none
      or i + 1 == waypoints.size
      or not is_same_point(here, waypoints[i + 1]) {
    return here.heading
  }

  given_after(waypoints, i + 1)
}

spec fn is_same_point(a: Waypoint, b: Waypoint) -> Bool { (a.x, a.y) == (b.x, b.y) }

// Returns the poses that a route may have at a waypoint, whatever its neighbors are.
internal fn poses_at(waypoint: Waypoint, heading_count: Size) -> List<Pose> {
  claim result.size == if waypoint.heading is none { heading_count } else { 1 }
  claim every pose in result { is_at(pose.normalized(), waypoint) }
  claim identical(result, allowed_poses(waypoint, heading_count))

  (x, y) = (waypoint.x, waypoint.y)
  if waypoint.heading is some(heading) { return [Pose { x, y, heading }] }
  List.filled_by(heading_count, i => Pose { x, y, heading: tau * (F64(i) / F64(heading_count)) })
}

// The heading that was given, or else each whole number of steps round the circle, from 0.
internal spec fn allowed_poses(waypoint: Waypoint, heading_count: Size) -> List<Pose> {
  headings: List<F64> = if waypoint.heading is some(given) {
    [given]
  } else {
    range_list(0, heading_count).map(step => tau * (F64(step) / F64(heading_count)))
  }

  headings.map(heading => Pose { x: waypoint.x, y: waypoint.y, heading })
}

internal spec fn allowed(waypoints: [Waypoint], heading_count: Size) -> List<List<Pose>> {
  range_list(0, waypoints.size).map(i => {
    allowed_poses(Waypoint { ..waypoints[i], heading: given_at(waypoints, i) }, heading_count)
  })
}

// Whether a pose is exactly at a waypoint, with the heading that was given for it, if any.
internal spec fn is_at(pose: Pose, waypoint: Waypoint) -> Bool {
  identical(pose.x, waypoint.x)
    and identical(pose.y, waypoint.y)
    and if waypoint.heading is some(given) { identical(pose.heading, normalize(given)) }
}

// The best way to a pose: its score, and the position of its pose at the waypoint before.
type Arrival { score: Length, previous: Size }

// Picks one pose from each list, by its position, so that the scores of the legs between them add
// up to the least.
internal fn best_combination(choices: [List<Pose>], limits: Limits) -> List<Size> {
  require choices.size > 0, every poses in choices { poses.size > 0 }

  spec last_stop = choices.size - 1
  claim is_combination(choices, result)
  claim scores_least(choices, result, limits)
  claim wins_ties(choices, result, limits)

  arrivals = all_arrivals(choices, limits)
  last = arrivals[choices.size - 1]
  var pick = last.find_min_by(arrival => arrival.score) else panic("every waypoint has a pose")
  spec best = pick
  prove every arrival in last { last[best].score <= arrival.score }
  var picks = List<Size>.filled(choices.size, 0)
  for stop in reverse 0..choices.size {
    invariant if stop == choices.size { pick == best } else { picks[last_stop] == best }
    invariant if 0 < stop < choices.size { pick == arrivals[stop][picks[stop]].previous }
    invariant every i in stop + 1..choices.size { picks[i - 1] == arrivals[i][picks[i]].previous }

    picks[stop] = pick
    pick = arrivals[stop][pick].previous
  }

  proof is_attained(choices, arrivals, picks, limits, last_stop)
  prove every rival: List<Size> {
    if is_combination(choices, rival) {
      last[rival[last_stop]].score <= score_to(choices, rival, limits, last_stop)
    }
  } by {
    is_lower_bound(choices, arrivals, rival, limits, last_stop)
  }

  proof earliest_wins(choices, arrivals, picks, limits)
  picks
}

// Returns the best way to each pose of each waypoint.
fn all_arrivals(choices: [List<Pose>], limits: Limits) -> List<List<Arrival>> {
  require choices.size > 0, every poses in choices { poses.size > 0 }

  claim result.size == choices.size and is_table(choices, result, limits)

  var arrivals: List<List<Arrival>> = [
    List.filled(choices[0].size, Arrival { score: 0.0, previous: 0 }),
  ]
  for stop in 1..choices.size {
    invariant arrivals.size == stop and is_table(choices, arrivals, limits)

    arrivals.push(next_arrivals(choices[stop - 1], arrivals[stop - 1], choices[stop], limits))
  }

  arrivals
}

fn next_arrivals(starts: [Pose], so_far: [Arrival], ends: [Pose], limits: Limits) -> List<Arrival> {
  require starts.size == so_far.size, starts.size > 0

  claim are_best_arrivals(starts, so_far, ends, limits, result)

  ends.map(end => best_arrival(starts, so_far, end, limits))
}

// Returns the best way to a pose, given the best to each pose of the waypoint before.
fn best_arrival(starts: [Pose], so_far: [Arrival], end: Pose, limits: Limits) -> Arrival {
  require starts.size == so_far.size, starts.size > 0

  claim is_best_arrival(starts, so_far, end, limits, result)

  var best = Arrival { score: so_far[0].score + leg_score(starts[0], end, limits), previous: 0 }
  for previous in 1..starts.size {
    invariant best.score
      == so_far[best.previous].score + spec_leg_score(starts[best.previous], end, limits)
    invariant every i in 0..previous {
      best.score <= so_far[i].score + spec_leg_score(starts[i], end, limits)
    }

    // Only a smaller score replaces the best, so a tie goes to the earliest heading.
    invariant best.previous < previous
    invariant every i in 0..best.previous {
      best.score < so_far[i].score + spec_leg_score(starts[i], end, limits)
    }

    score = so_far[previous].score + leg_score(starts[previous], end, limits)
    if score < best.score { best = Arrival { score, previous } }
  }

  best
}

internal spec fn is_combination(choices: [List<Pose>], picks: [Size]) -> Bool {
  picks.size == choices.size and every i in 0..picks.size { picks[i] < choices[i].size }
}

internal spec fn scores_least(choices: [List<Pose>], picks: [Size], limits: Limits) -> Bool {
  last_stop = choices.size - 1
  every rival: List<Size> {
    if is_combination(choices, rival) {
      score_to(choices, picks, limits, last_stop) <= score_to(choices, rival, limits, last_stop)
    }
  }
}

internal spec fn wins_ties(choices: [List<Pose>], picks: [Size], limits: Limits) -> Bool {
  every rival: List<Size> {
    every stop in 0..choices.size { wins_tie_at(choices, picks, rival, limits, stop) }
  }
}

// An earlier heading is only passed over if it makes a worse way to the pose that's picked next,
// or at the last waypoint, a worse route.
spec fn wins_tie_at(
  choices: [List<Pose>],
  picks: [Size],
  rival: [Size],
  limits: Limits,
  stop: Int,
) -> Bool {
  next = min(stop + 1, choices.size - 1)
  if not (0 <= stop <= next and is_combination(choices, picks) and is_combination(choices, rival)) {
    return true
  }

  if rival[stop] < picks[stop] and (next == stop or rival[next] == picks[next]) {
    return score_to(choices, picks, limits, next) < score_to(choices, rival, limits, next)
  }

  true
}

// The total score of a combination's legs, as far as one of its waypoints.
internal spec fn score_to(choices: [List<Pose>], picks: [Size], limits: Limits, stop: Int) -> F64 {
  claim result >= 0.0
  decreases stop

  if not (0 < stop < choices.size and is_combination(choices, picks)) { return 0.0 }
  score_to(choices, picks, limits, stop - 1)
    + spec_leg_score(choices[stop - 1][picks[stop - 1]], choices[stop][picks[stop]], limits)
}
