// A tolerance's range, and the circles that it saves.

import dubins { Pose, Problem, Waypoint, shortest, through }
import math { pi, tau }
import random
import ../helpers {
  Trip, allowance, at, between, blurred, blurred_trip, displaced, end_of, expect_drivable, here,
  in_32_bits, letters, origin, scenes, score_of,
}

test "a tolerance that's negative, NaN or over a hundredth of the radius is refused" {
  tolerance = each(-0.001, -5e-324, 0.011, 0.010_000_000_001, F64.nan(), F64.infinity())
  expect shortest(origin, origin, 1.0, tolerance) fails :bad_tolerance
  expect through([here], 1.0, tolerance: tolerance) fails :bad_tolerance
}

test "a hundredth of the radius is accepted, and the route keeps it" {
  (radius, tolerance) = each((1.0, 0.0), (1.0, 0.01), (7.0, 0.07), (0.7, 0.007), (1e-100, 1e-102))
  route = shortest(origin, at(radius, 0.0, 0.0), radius, tolerance)
  expect route.tolerance == tolerance and route.truncated(radius / 2.0).tolerance == tolerance
  expect through([here], radius, tolerance: tolerance).tolerance == tolerance
}

test "a hundredth of any radius is accepted, whether it's typed in or worked out" {
  for digits in 1..2000 {
    radius = F64(digits) / 1e3
    for tolerance in [F64(digits) / 1e5, radius / 100.0, radius * 0.01] {
      expect shortest(origin, origin, radius, tolerance).is_empty()
    }
  }
}

test "a tolerance doesn't change which poses are too coarse" {
  expect shortest(origin, at(9e10, 0.0, 0.0), 1.0, 0.01).length() == 9e10
  expect shortest(origin, at(2e11, 0.0, 0.0), 1.0, 0.01) fails :too_coarse
}

expect "{Problem.bad_tolerance}"
  == "the tolerance has to be from 0 to a hundredth of the turning radius"

test "a quarter turn that's typed in takes no circle" {
  end = at(1.0, 1.0, 1.5708)
  expect shortest(origin, end, 1.0).length().is_near(7.854, 0.0005)
  expect shortest(origin, end, 1.0, 0.0) == shortest(origin, end, 1.0)

  route = shortest(origin, end, 1.0, 0.001)
  expect route.length().is_near(1.571, 0.003) and route.start == origin and route.end() == end
}

test "a whole turn that's typed in is no turn at all" {
  expect shortest(origin, at(0.0, 0.0, 6.2832), 1.0, 0.001).is_empty()
}

test "waypoints on a quarter turn that are typed in take no circle" {
  waypoints = [
    Waypoint { x: 0.0, y: 0.0, heading: 0.0 },
    Waypoint { x: 0.707, y: 0.293 },
    Waypoint { x: 1.0, y: 1.0, heading: 1.5708 },
  ]
  expect through(waypoints, 1.0, 32).length().is_near(13.090, 0.0005)

  route = through(waypoints, 1.0, 32, 0.002)
  expect route.length().is_near(1.571, 0.012) and route.legs[0].end == at(0.707, 0.293, pi / 4.0)
}

test "a rounded end may only take its circle when it's planned to again, and a tolerance cures it" {
  end = at(0.44939275, 0.02023633, 0.09)
  route = shortest(origin, end, 5.0)
  expect route.length().to_fixed(3) == "0.450"
  expect shortest(route.pose_at(0.1), end, 5.0).length().to_fixed(3) == "31.766"
  expect shortest(route.pose_at(0.1), end, 5.0, 1e-6).length().to_fixed(3) == "0.350"
}

// Returns what's left of a fish's route before each step, and at the end.
fn fish_lengths(tolerance: F64) -> List<F64> {
  end = at(4.0, 10.0, 0.0)
  var route = shortest(origin, end, 2.0, tolerance), lengths: List<F64> = [route.length()]
  while route.length() > 0.1 and lengths.size < 200 {
    route = shortest(in_32_bits(route.pose_at(0.1)), end, 2.0, tolerance)
    lengths.push(route.length())
  }

  lengths
}

test "a fish that's kept in 32 bits gets nearer at every step" {
  exact = fish_lengths(0.0)
  expect exact.find_where(left => left.is_near(2.98, 0.005)) is some(step)
    and exact[step + 1].is_near(15.45, 0.005)

  lengths = fish_lengths(0.002)
  for i in 1..lengths.size { expect lengths[i] < lengths[i - 1] }
  expect lengths.size == 1 + 122
}

test "poses that are out by a tenth of the tolerance cost no circle" (seed: u32) {
  var rng = random.new(seed)
  for scene in scenes {
    for _ in 0..50 {
      trip = blurred_trip(edit rng, scene, 0.1)
      route = shortest(trip.start, trip.end, trip.radius, trip.tolerance)

      // A leg passes up a saving of a tenth of the radius.
      expect route.length() <= trip.length + trip.radius / 10.0 + 3.0 * trip.tolerance
    }
  }
}

test "a boat on a chart that plans again every 2 mm is never sent round a circle" {
  end = at(4999996.0, 5000014.0, 2.5)
  var route = shortest(at(5e6, 5e6, 0.0), end, 7.0, 0.007)
  expect route.length().is_near(35.346, 0.0005)
  while route.length() > 0.002 {
    next = shortest(route.pose_at(0.002), end, 7.0, 0.007)
    expect next.length() < route.length() + 0.7
    route = next
  }
}

test "planning again costs no circle while the errors add up to a tenth of the tolerance" (
  seed: u32,
) {
  var rng = random.new(seed)
  for scene in scenes {
    trip = blurred_trip(edit rng, scene, 0.0)
    var route = shortest(trip.start, trip.end, trip.radius, trip.tolerance)
    for _ in 0..100 {
      // Small steps give each plan the chance to add to what the last one missed by.
      first = route.pieces().first() else break
      step = if rng.chance(0.8) { trip.tolerance * rng.float() } else { first.length * rng.float() }
      pose = blurred(edit rng, route.pose_at(step), trip.tolerance / 1000.0, trip.radius)
      left = max(route.length() - step, 0.0)
      route = shortest(pose, trip.end, trip.radius, trip.tolerance)
      expect route.length() <= left + trip.radius / 10.0 + 3.0 * trip.tolerance
    }
  }
}

test "a route that uses nearly all of its tolerance can be planned again from anywhere on it" (
  seed: u32,
) {
  var rng = random.new(seed)
  for scene in scenes {
    for _ in 0..10 {
      trip = blurred_trip(edit rng, scene, 0.0)
      end = displaced(edit rng, trip.end, between(edit rng, 0.5, 1.5) * trip.tolerance)

      // Following a route rounds its poses, which can take a miss that's at the very limit past it.
      rounding = 2.0 * allowance(trip.radius, scene.reach)
      route = shortest(trip.start, end, trip.radius, trip.tolerance - rounding)
      for _ in 0..5 {
        step = rng.float() * route.length()
        rest = shortest(route.pose_at(step), end, trip.radius, trip.tolerance)
        expect rest.length() <= route.length() - step + trip.radius / 10.0 + 3.0 * trip.tolerance
      }
    }
  }
}

test "a leg of three turns isn't shortened in a way that the next plan would lose" {
  start = at(-8.13052891945283, -1.4886830272405298, -6.167040692900786)
  end = at(-8.250319713483437, 0.49491985824933593, -3.126368636190372)
  route = shortest(start, end, 1.0, 0.01)
  expect shortest(route.pose_at(0.05), end, 1.0, 0.01).length().is_near(route.length() - 0.05, 1e-9)
}

test "a circle that's really needed is kept, and so is a tiny line" {
  (inside, ahead) = (at(0.98, 1.0, pi / 2.0), at(0.0005, 0.0, 0.0))
  (around, line) = (shortest(origin, inside, 1.0, 0.001), shortest(origin, ahead, 1.0, 0.001))
  expect around.legs == shortest(origin, inside, 1.0).legs
    and around.length().is_near(7.834, 0.0005)
  expect line.legs == shortest(origin, ahead, 1.0).legs
  expect letters(line) == "S" and line.length() == 0.0005
}

test "a saving of just over a tenth of the radius is taken, and one of just under isn't" {
  // The nearer the second turn is to half a circle, the less it costs to miss it.
  var taken = List<F64>(), passed_up = List<F64>()
  for step in 0..400 {
    turned = pi - 0.0001 * F64(step)
    exact = end_of(origin, "LR", [pi / 2.0, turned], 3.0)
    end = Pose { ..exact, x: exact.x - 1e-7 }
    length = shortest(origin, end, 3.0).length()
    saving = length - 3.0 * (pi / 2.0 + turned)
    is_taken = shortest(origin, end, 3.0, 0.001).length() < length
    if is_taken { taken.push(saving) } else { passed_up.push(saving) }
  }

  expect taken.min() is some(least) and 0.3 < least < 0.303
  expect passed_up.max() is some(most) and 0.297 < most < 0.3
}

test "a leg is the one that no tolerance gives, or saves a lot and misses by little" (seed: u32) {
  var rng = random.new(seed)
  for scene in scenes {
    for _ in 0..50 {
      share = 10.0.pow(between(edit rng, -2.0, 1.0))
      Trip { start, end, radius, tolerance, .. } = blurred_trip(edit rng, scene, share)
      (route, exact) = (shortest(start, end, radius, tolerance), shortest(start, end, radius))
      expect route.start == exact.start and route.end() == exact.end()
      expect route.legs == exact.legs or route.length() < exact.length() - radius / 10.0

      // A leg may miss by one tolerance at most, which is the room that obstacles are given.
      rounding = 4.0 * allowance(radius, scene.reach)
      expect_drivable(route, tolerance + rounding, (tolerance + rounding) / radius)
    }
  }
}

// Tries every combination of eight headings, with each leg as `shortest` gives it.
fn least_score(from: Pose, waypoints: [Waypoint], radius: F64, tolerance: F64) -> F64 {
  next = waypoints.first() else return 0.0
  var least = F64.infinity()
  for step in 0..8 {
    pose = at(next.x, next.y, tau * F64(step) / 8.0)
    leg = score_of(shortest(from, pose, radius, tolerance))
    least = min(least, leg + least_score(pose, waypoints[1..], radius, tolerance))
  }

  least
}

test "through waypoints that are a little out, no combination of headings scores less" (seed: u32) {
  var rng = random.new(seed)
  (radius, tolerance) = (between(edit rng, 0.3, 3.0), 0.002)

  // Turns of whole eighths of a circle lead to waypoints that are on the edge of needing a loop.
  var pose = origin, waypoints: List<Waypoint> = [Waypoint { ..here, heading: 0.0 }], driven = 0.0
  for _ in 0..3 {
    angle = F64(rng.below(4)) * tau / 8.0
    pose = end_of(pose, if rng.chance(0.5) { "L" } else { "R" }, [angle], radius)
    driven += angle * radius
    spot = displaced(edit rng, pose, tolerance / 10.0)
    waypoints.push(Waypoint { x: spot.x, y: spot.y })
  }

  route = through(waypoints, radius, 8, tolerance)
  expect score_of(route).is_near(least_score(origin, waypoints[1..], radius, tolerance), 1e-9)
  expect route.length() <= min(driven + radius / 2.0, through(waypoints, radius, 8).length())
  for i, leg in route.legs {
    expect leg.end.x == waypoints[i + 1].x and leg.end.y == waypoints[i + 1].y
  }
}
