import math { pi }
import random
import ./helpers { at, circle }
import ./rings { passing_places }

// A plain model: Dijkstra's search, which tries every leg from each pose as soon as it's settled.
fn plain_ways(
  starts: [Way],
  places: [Pose],
  ends: [Pose],
  circles: [Circle],
  limits: Limits,
) -> List<Way> {
  unreached =
    (places + ends).map(pose => Way { pose, score: F64.infinity(), previous: 0, passed: [] })
  var ways = starts + unreached
  var last_from = List<Size>.filled(ways.size, 0), open = List<Size>.filled_by(ways.size, i => i)
  first_end = starts.size + places.size
  while open.find_min_by(i => ways[i].score) is some(nearest) {
    from = open.remove(nearest)
    way = ways[from]
    if from >= first_end or not way.score.is_finite() { continue }

    (previous, passed): (Size, List<Pose>) = if from < starts.size {
      (from, [])
    } else {
      (way.previous, way.passed + [way.pose])
    }

    for to in open.filter(i => i >= starts.size) {
      most_miss = if from >= starts.size and to < first_end { 0.0 } else { limits.tolerance }
      leeway = Leeway { radius: limits.radius, most_miss, room: limits.tolerance }
      found = clear_leg(way.pose, ways[to].pose, circles, leeway) else continue
      score = way.score + found.score
      if (score, from) < (ways[to].score, last_from[to]) {
        ways[to] = Way { pose: ways[to].pose, score, previous, passed }
        last_from[to] = from
      }
    }
  }

  ways[first_end..].filter(way => way.score.is_finite())
}

// A small grid makes ties, rows and rings that touch common.
test "the search finds the very ways that a plain one does, with the same ties" (seed: u32) {
  var rng = random.new(seed)
  limits = Limits { radius: 1.0, tolerance: if rng.chance(0.5) { 0.01 } else { 0.0 } }
  circles = List.filled_by(2, _ => {
    circle(F64(2 + rng.below(4)), F64(rng.below(3) - 1), F64(rng.below(4)) / 2.0)
  })

  starts = List.filled_by(4, i => {
    Way { pose: at(0.0, 0.0, F64(i) * pi / 2.0), score: F64(rng.below(3)), previous: 0, passed: [] }
  })

  (places, ends) =
    (passing_places(circles, limits), starts.map(start => Pose { ..start.pose, x: 7.0 }))
  plain = plain_ways(starts, places, ends, circles, limits)
  expect best_ways(starts, places, ends, false, circles, limits) == plain
  expect best_ways(starts, places, ends, true, circles, limits).first()
    == plain.min_by(way => way.score)
}

// Each place is a hair to one side of the last, so a leg that could miss its end would stay put.
test "a way is no shorter for passing places that are within the tolerance of each other" {
  limits = Limits { radius: 1.0, tolerance: 0.01 }
  places = List.filled_by(21, i => at(3.0 + 0.009 * F64(i), 0.002 * F64(i % 2), 0.0))
  start = Way { pose: at(0.0, 0.0, 0.0), score: 0.0, previous: 0, passed: [] }
  [way] = best_ways([start], places, [at(9.0, 0.0, 0.0)], true, [], limits) else panic("no way")
  expect way.passed.all(place => place.y == 0.0) and way.score.is_near(9.0, 1e-12)
}
