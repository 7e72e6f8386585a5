// Joining two routes, and using the route that results.

import dubins { Circle, Pose, Problem, Route, around, shortest, through }
import math { pi, tau }
import random
import ../helpers {
  at, between, circle, displaced, expect_drivable, facing, here, in_32_bits, is_close, origin,
  random_pose, rounded, spot,
}

fn straight(from: F64, to: F64, tolerance: F64 = 0.0) -> Route {
  shortest(at(from, 0.0, 0.0), at(to, 0.0, 0.0), 1.0, tolerance)
}

fn out() -> Route { straight(0.0, 10.0) }

fn turn() -> Route { shortest(at(10.0, 0.0, 0.0), at(10.0, 2.0, pi), 1.0) }

test "a joined route drives the first and then the second" {
  first = out()
  route = first.joined_to(turn())
  expect route.length().to_fixed(3) == "13.142" and route.legs == first.legs + turn().legs
  expect rounded(route.milestones) == ["10.000", "13.142"]
  expect rounded(route.waypoint_distances) == ["0.000", "10.000", "13.142"]
  expect is_close(route.pose_at(10.0 + pi / 2.0), at(11.0, 1.0, pi / 2.0))
  expect first.length() == 10.0
}

test "a joined route is sampled, checked and truncated like any other" {
  route = out().joined_to(turn())
  samples = route.sample(4.0)
  expect samples.size == 5 and samples[..3] == [origin, at(4.0, 0.0, 0.0), at(8.0, 0.0, 0.0)]
  expect is_close(samples[3], at(10.909, 1.416, 2.0), 0.0005) and samples[4] == at(10.0, 2.0, pi)
  expect route.first_hit([circle(11.0, 1.0, 0.5)]) is some(hit)
    and hit.distance.to_fixed(3) == "11.065"
  expect route.truncated(11.0).waypoint_distances == [0.0, 10.0]
}

test "a route that's partly driven is joined to a way round, whose start is listed" {
  rocks = [circle(10.0, -0.5, 1.0)]
  rest = around([at(5.0, 0.0, 0.0), at(15.0, 0.0, 0.0)].map(facing), 1.0, rocks)
  route = straight(0.0, 20.0).truncated(5.0).joined_to(rest)
  expect route.length().to_fixed(3) == "15.059" and route.legs.size == 3
  expect rounded(route.waypoint_distances) == ["0.000", "5.000", "15.059"]
  expect route.is_clear_of(rocks)
}

test "a lap is joined to itself" {
  home = through([at(10.0, 2.0, pi), at(0.0, 2.0, pi), origin].map(facing), 1.0)
  lap = out().joined_to(turn()).joined_to(home)
  expect lap.length().to_fixed(3) == "26.283"
  expect rounded(lap.waypoint_distances) == ["0.000", "10.000", "13.142", "23.142", "26.283"]

  twice = lap.joined_to(lap)
  expect twice.length().to_fixed(3) == "52.566"
  expect twice.legs.size == 8 and twice.waypoint_distances.size == 9
}

test "a round trip is only a lap if it ends facing the way that it started" {
  corners = [(10.0, 0.0), (10.0, 10.0), (0.0, 10.0)].map(((x, y)) => spot(x, y))
  trip = through([here] + corners + [here], 1.0)
  expect trip.length().to_fixed(3) == "40.479"
  expect trip.joined_to(trip) fails :routes_apart

  lap = through([facing(origin)] + corners + [facing(origin)], 1.0)
  twice = lap.joined_to(lap)
  expect lap.length().to_fixed(3) == "41.075"
  expect twice.length().to_fixed(2) == "82.15" and twice.legs.size == 8
}

test "a single waypoint adds nothing, and an empty leg adds its end" {
  single = through([facing(out().end())], 1.0)
  expect out().joined_to(single) == out() and single.joined_to(turn()) == turn()

  waiting = out().joined_to(straight(10.0, 10.0))
  expect waiting.legs.size == 2 and waiting.waypoint_distances == [0.0, 10.0, 10.0]
}

test "the end of a truncated second route isn't a waypoint" {
  route = out().joined_to(straight(10.0, 20.0).truncated(3.0))
  expect route.length() == 13.0 and route.end() == at(13.0, 0.0, 0.0)
  expect route.waypoint_distances == [0.0, 10.0]
  expect route.joined_to(straight(13.0, 15.0)).waypoint_distances == [0.0, 10.0, 13.0, 15.0]
}

test "a cut at a waypoint lists it once, and a cut at a passing place lists the second's start" {
  line = out().joined_to(straight(10.0, 20.0))
  expect line.truncated(10.0).joined_to(turn()) == out().joined_to(turn())
  expect line.truncated(0.0).joined_to(out()) == out()

  way = around([origin, at(10.0, 0.0, 0.0)].map(facing), 1.0, [circle(5.0, -0.5, 1.0)])
  driven = way.truncated(way.milestones[0])
  route = driven.joined_to(shortest(driven.end(), origin, 1.0))
  expect route.waypoint_distances == [0.0, driven.length(), route.length()]
}

test "routes that would leave a jump or a kink are refused" {
  start = each(at(11.0, 0.0, 0.0), at(10.0, 1e-8, 0.0), at(10.0, 0.0, 1e-8), at(10.0, 0.0, pi))
  expect out().joined_to(shortest(start, origin, 1.0)) fails :routes_apart
  expect out().joined_to(through([facing(start)], 1.0)) fails :routes_apart
  expect through([facing(start)], 1.0).joined_to(turn()) fails :routes_apart
  expect out().joined_to(out()) fails :routes_apart
}

test "a gap that could be rounding gets a leg with no pieces" {
  first = shortest(origin, at(10.0, 2.0, pi), 1.0)
  start = each(at(10.0 + 1e-12, 2.0, pi), at(10.0, 2.0, pi - 1e-12), at(10.0, 2.0, 1e-12 - pi))
  second = shortest(start, origin, 1.0)
  route = first.joined_to(second)
  gap = route.legs[1]
  expect route.legs == first.legs + [gap] + second.legs
  expect gap.pieces.is_empty() and gap.start == first.end() and gap.end == start
  expect route.milestones == [first.length(), first.length(), first.length() + second.length()]
  expect route.waypoint_distances == [0.0, first.length(), route.length()]
  expect_drivable(route)
}

test "the sign of a zero is no gap" {
  expect out().joined_to(shortest(at(10.0, -0.0, -0.0), origin, 1.0)).legs.size == 2
}

test "a lap that only closes to within rounding is joined to itself, wherever it is" {
  center = each(0.0, 5e6, 1e10)
  angles = [0.0, 0.25, 0.5, 0.75, 1.0].map(share => 0.3 + share * tau)
  poses = angles.map(angle => at(center + 9.0 * angle.sin(), center - 9.0 * angle.cos(), angle))
  lap = through(poses.map(facing), 1.0)
  twice = lap.joined_to(lap)
  expect lap.end() != lap.start
  expect twice.length() == 2.0 * lap.length() and twice.waypoint_distances.size == 9
}

test "either route's tolerance allows a gap of that much, and no more" {
  (before, after) = each((0.01, 0.0), (0.0, 0.01), (0.01, 0.01))
  first = shortest(origin, at(10.0, 0.0, 0.0), 2.0, before)
  for start in [at(10.0, 0.0099, 0.0), at(9.9901, 0.0, 0.0), at(10.0, 0.0, -0.0049)] {
    route = first.joined_to(shortest(start, origin, 2.0, after))
    expect route.legs.size == 3

    // Driving blind carries the gap's turn of 0.005 along the whole way home.
    expect_drivable(route, 0.1, 0.005)
  }

  for start in [at(10.0, 0.0101, 0.0), at(10.008, 0.008, 0.0), at(10.0, 0.0, -0.0051)] {
    expect first.joined_to(shortest(start, origin, 2.0, after)) fails :routes_apart
  }
}

test "a wide turn's tolerance allows no kink in a tight one" {
  wide = shortest(origin, at(10.0, 0.0, 0.0), 100.0, 1.0)
  expect wide.joined_to(shortest(at(10.0, 0.0, 0.011), origin, 1.0)) fails :routes_apart
}

test "a route with no legs keeps its pose across a gap, and what that touches" {
  single = through([facing(at(0.0, 0.009, 0.0))], 1.0, tolerance: 0.01)
  (before, after) = (single.joined_to(out()), straight(-10.0, 0.0).joined_to(single))
  expect before.start == single.start and after.end() == single.start

  rocks = [circle(0.0, 0.018, 0.0)]
  expect not before.is_clear_of(rocks) and not after.is_clear_of(rocks)
}

test "a fish that's kept in 32 bits joins up all that it has driven" {
  end = at(4.0, 10.0, 0.0)
  var plan = shortest(origin, end, 2.0, 0.002), driven = plan.truncated(0.0)
  length = plan.length()
  while plan.length() > 0.1 {
    driven = driven.joined_to(plan.truncated(0.1))
    plan = shortest(in_32_bits(driven.end()), end, 2.0, 0.002)
  }

  route = driven.joined_to(plan)
  expect route.start == origin and route.end() == end and route.length().is_near(length, 0.002)
  expect_drivable(route, 0.002, 0.001)
}

expect "{Problem.routes_apart}"
  == "the second route has to start where the first ends, facing the same way"

test "a joined route has the smaller radius, so no arc is tighter" {
  (first, second) = each((1.0, 2.0), (2.0, 1.0))
  corner = at(5.0, 5.0, 1.0)
  route = shortest(origin, corner, first).joined_to(shortest(corner, origin, second))
  expect route.radius == 1.0
  expect_drivable(route)
}

test "two clear routes join into a clear one, also when it's truncated or joined again" {
  (route, rocks) = (out().joined_to(straight(10.0, 20.0, 0.01)), [circle(5.0, 1.005, 1.0)])
  expect route.is_clear_of(rocks) and route.truncated(8.0).is_clear_of(rocks)
  expect route.joined_to(straight(20.0, 30.0, 0.01)).is_clear_of(rocks)
  expect route.first_hit([circle(15.0, 1.005, 1.0)]) is some(hit)
    and hit.distance.to_fixed(3) == "14.900"
}

test "a joined route lists the larger tolerance, and a near miss of that part is still a hit" {
  (first, second) = each((0.01, 0.0), (0.0, 0.01))
  joint = at(10.0, 0.0, 0.0)
  route =
    shortest(origin, joint, 1.0, first).joined_to(shortest(joint, at(20.0, 0.0, 0.0), 1.0, second))
  expect route.tolerance == 0.01
  expect route.is_clear_of([circle(5.0, 1.005, 1.0)]) == (first == 0.0)
  expect route.is_clear_of([circle(15.0, 1.005, 1.0)]) == (second == 0.0)
}

test "a route that's cut at the joint still touches what the second part's start does" {
  (route, rocks) = (out().joined_to(straight(10.0, 20.0, 0.01)), [circle(10.0, 1.005, 1.0)])
  expect out().is_clear_of(rocks)
  expect route.first_hit(rocks)?.distance == 10.0
  expect route.truncated(10.0).first_hit(rocks)?.distance == 10.0
  expect route.truncated(9.99).is_clear_of(rocks) and route.truncated(9.99).tolerance == 0.01
}

test "a graze that's within the rounding of a wide turn is still a hit beside a tight one" {
  wide = shortest(origin, at(1e6, 1e6, pi / 2.0), 1e6)
  rocks = [circle(0.0, 1e6, 1e6 - 1e-4)]
  expect not wide.is_clear_of(rocks)

  before = straight(-1e3, 0.0).joined_to(wide)
  after = wide.joined_to(shortest(wide.end(), at(1e6, 2e6, 0.0), 1.0))
  for route in [before, after, after.truncated(1e6)] {
    expect route.radius == 1.0 and not route.is_clear_of(rocks)
  }
}

// Returns a route from a pose, which may be empty, truncated or already joined.
fn any_route(edit rng: random.Rng, start: Pose, radius: F64) -> Route {
  var poses: List<Pose> = [start]
  for _ in 0..rng.below(4) {
    poses.push(if rng.chance(0.2) { poses[poses.size - 1] } else { random_pose(edit rng, 5.0) })
  }

  var route = through(poses.map(facing), radius)
  if rng.chance(0.3) {
    route = route.joined_to(any_route(edit rng, route.end(), radius))
  }

  match rng.below(3) {
    0 => route
    1 => route.truncated(rng.float() * route.length())
    else => route.truncated(route.waypoint_distances[rng.below(route.waypoint_distances.size)])
  }
}

fn any_pair(edit rng: random.Rng) -> (Route, Route) {
  radius = between(edit rng, 0.3, 3.0)
  first = any_route(edit rng, random_pose(edit rng, 5.0), radius)
  second = any_route(edit rng, first.end(), radius * each(1.0, 0.5, 2.0))
  (first, second)
}

test "at any distance I'm where I would be by following the parts in turn" (seed: u32) {
  var rng = random.new(seed)
  (first, second) = any_pair(edit rng)
  route = first.joined_to(second)
  expect route.legs == first.legs + second.legs
  expect route.length() == first.length() + second.length()
  expect_drivable(route)

  var distances = List.filled_by(20, _ => 1.1 * rng.float() * route.length())
  for joint in route.milestones {
    distances.extend([joint.nextafter(0.0), joint, joint.nextafter(F64.infinity())])
  }

  for distance in distances {
    rest = distance - first.length()
    expected = if rest < 0.0 { first.pose_at(distance) } else { second.pose_at(rest) }
    expect is_close(route.pose_at(distance), expected, 1e-11, 1e-11)
    expect is_close(route.truncated(distance).end(), expected, 1e-11, 1e-11)
  }
}

fn waypoints_of(route: Route) -> List<Pose> {
  route.waypoint_distances.map(distance => route.pose_at(distance))
}

test "the waypoints of both parts are reached in order, and their shared one once" (seed: u32) {
  var rng = random.new(seed)
  (first, second) = any_pair(edit rng)
  var expected = waypoints_of(first)
  if expected.last() == first.end() { _ = expected.pop() }
  expect waypoints_of(first.joined_to(second)) == expected + waypoints_of(second)
}

test "an obstacle is first hit where the first part hits it, or else the second" (seed: u32) {
  var rng = random.new(seed)
  (first, second) = any_pair(edit rng)
  route = first.joined_to(second)
  place = random_pose(edit rng, 5.0)
  rocks = [circle(place.x, place.y, between(edit rng, 0.0, 3.0))]
  expect_hit_as_parts(route, first, second, rocks)
}

// Returns a route from a pose or from within its tolerance of that. It may have no legs, stay put,
// be truncated, or join parts that each have their own radius and tolerance.
fn mixed_route(edit rng: random.Rng, near: Pose) -> Route {
  radius = [0.5, 1.0, 50.0][rng.below(3)]
  tolerance = [0.0, 0.001, 0.005][rng.below(3)]
  var poses: List<Pose> = [displaced(edit rng, near, F64(rng.below(2)) * 0.9 * tolerance)]
  for i in 0..rng.below(3) {
    poses.push(
      if rng.chance(0.3) {
        displaced(edit rng, poses[i], 0.9 * tolerance)
      } else {
        random_pose(edit rng, 5.0)
      }
    )
  }

  var route = through(poses.map(facing), radius, tolerance: tolerance)
  if rng.chance(0.4) { route = route.joined_to(mixed_route(edit rng, route.end())) }
  if rng.chance(0.3) { route.truncated(rng.float() * route.length()) } else { route }
}

fn expect_hit_as_parts(route: Route, first: Route, second: Route, rocks: [Circle]) {
  later = second.first_hit(rocks).map(hit => first.length() + hit.distance)
  if (first.first_hit(rocks)?.distance else later) is some(expected) {
    hit = route.first_hit(rocks) else panic("a part hits it")
    expect hit.distance.is_near(expected, 1e-11)
    expect not route.truncated(hit.distance).is_clear_of(rocks)
  } else {
    expect route.is_clear_of(rocks)
  }
}

test "each part is checked as it was alone, whatever the others were planned with" (seed: u32) {
  var rng = random.new(seed)
  first = mixed_route(edit rng, origin)
  second = mixed_route(edit rng, first.end())
  route = first.joined_to(second)
  (early, late) = (rng.float() * first.length(), rng.float() * second.length())
  places = route.legs.map(leg => leg.end) + [
    route.start,
    first.pose_at(early),
    second.pose_at(late),
    route.pose_at(rng.float() * route.length()),
  ]
  for place in places {
    // These fall between the radii's allowances for rounding, and between the tolerances.
    for gap in [0.7e-9, 1e-8, 0.0009, 0.002, 0.0049, 0.006] {
      rocks = [Circle { center: displaced(edit rng, place, gap).position(), radius: 0.0 }]
      expect_hit_as_parts(route, first, second, rocks)
      for cut in [0.0, late] {
        expect_hit_as_parts(
          route.truncated(first.length() + cut),
          first,
          second.truncated(cut),
          rocks,
        )
      }

      if not first.is_empty() {
        expect route.truncated(early).first_hit(rocks) == first.truncated(early).first_hit(rocks)
      }
    }
  }
}
