// A finished route, and what can be asked of it.

part proofs/route

import ./detour { are_stops }
import ./input { Problem, check_distance, check_obstacles, is_good_circle, most_list_items }
import ./leg { Leg, clear_leg, cost, empty_leg, length_of, shortest_leg }
import ./obstacles { Circle, Hit, Place, entry, first_hit_on, is_no_later, is_on, misses }
import ./piece { Piece, standing_at }
import ./pose { Pose }
import ./slack { Limits, are_alike, roomier, rounding_of_length }

// `milestones` has the distance from the route's start to the end of each leg, and
// `waypoint_distances` has the distance to each of the caller's waypoints that it reaches.
//
// A joined route's parts may have different turning radii and tolerances. `radius` is then the
// smallest, while `widest_radius` and `tolerance` are the largest, which joining and sampling go
// by. Obstacles are checked by each part's own limits. `leg_limits` has those for each leg's
// pieces, and `pose_limits` has them for the start and then each leg's end.
pub type Route {
  pub readonly radius: F64,
  widest_radius: F64,
  pub readonly tolerance: F64,
  pub readonly start: Pose,
  pub readonly legs: List<Leg>,
  pub readonly milestones: List<F64>,
  pub readonly waypoint_distances: List<F64>,
  leg_limits: List<Limits>,
  pose_limits: List<Limits>,
}
  claim @leg_limits.size == @legs.size and @pose_limits.size == @legs.size + 1
  claim @milestones.size == @legs.size
  claim every i in 0..@milestones.size { 0.0 <= milestone_before(@milestones, i) <= @milestones[i] }

  // The waypoints are listed in order, from 0, and none is beyond the end.
  claim @waypoint_distances.size > 0 and @waypoint_distances[0] == 0.0
  claim are_in_order(@waypoint_distances, milestone_before(@milestones, @legs.size))

  // No arc is tighter than the radius.
  claim 0.0 < @radius <= @widest_radius
  claim every leg in @legs { leg.turns_between(@radius, @widest_radius) }

  // Each leg begins exactly where the route had got to.
  claim @legs.is_empty() or is_same(@legs[0].start, @start)
  claim every i in 1..@legs.size { is_same(@legs[i].start, @legs[i - 1].end) }

pub Route is Equal

internal spec fn milestone_before(milestones: [F64], index: Int) -> F64 {
  if 0 < index <= milestones.size { milestones[index - 1] } else { 0.0 }
}

// Whether the first few milestones are the running totals of the legs' lengths.
internal spec fn adds_up(legs: [Leg], milestones: [F64], count: Int) -> Bool {
  count <= legs.size and count <= milestones.size and every i in 0..count {
    milestones[i] == milestone_before(milestones, i) + legs[i].length()
  }
}

spec fn are_in_order(distances: [F64], length: F64) -> Bool {
  every j in 0..distances.size {
    0.0 <= distances[j] <= length and every i in 0..j { distances[i] <= distances[j] }
  }
}

// Two poses may still differ in the sign of a zero.
spec fn is_same(a: Pose, b: Pose) -> Bool { identical(a, b) or a == b }

// Whether a route has just one turning radius, and every arc has exactly that.
internal spec fn Route.turns_at(self, radius: F64) -> Bool {
  @radius == radius and @widest_radius == radius and every leg in @legs { leg.turns_at(radius) }
}

// Whether all of a route is checked against obstacles by these limits.
internal spec fn Route.is_checked_by(self, limits: Limits) -> Bool {
  (every own in @leg_limits { identical(own, limits) })
    and every own in @pose_limits { identical(own, limits) }
}

// Joins each pose to the next by the shortest leg.
internal fn joining(poses: [Pose], limits: Limits) -> Route {
  require poses.size > 0, limits.radius > 0.0

  claim result.turns_at(limits.radius) and result.is_checked_by(limits)
  claim identical(result.limits(), limits) and identical(result.start, poses[0].normalized())
  claim result.legs.size == poses.size - 1
  claim every i, leg in result.legs { identical(leg.end, poses[i + 1].normalized()) }
  claim every i, leg in result.legs {
    shortest_leg(poses[i], poses[i + 1], limits) returns _
      and identical(leg, shortest_leg(poses[i], poses[i + 1], limits))
  }

  claim every i, leg in result.legs { leg.is_shortest(poses[i], poses[i + 1], limits) }
  claim if 0.0 < limits.radius < F64.infinity() {
    every i, leg in result.legs { leg.length() == cost(poses[i], poses[i + 1], limits) }
  }

  claim adds_up(result.legs, result.milestones, result.legs.size)
  claim identical(result.waypoint_distances, [0.0] + result.milestones)

  legs = List.filled_by(poses.size - 1, i => shortest_leg(poses[i], poses[i + 1], limits))
  milestones = milestones_of(legs)
  waypoint_distances = List.filled_by(poses.size, stop => distance_to_leg(milestones, stop))
  Limits { radius, tolerance } = limits
  Route {
    radius,
    widest_radius: radius,
    tolerance,
    start: poses[0].normalized(),
    legs,
    milestones,
    waypoint_distances,
    leg_limits: List.filled(poses.size - 1, limits),
    pose_limits: List.filled(poses.size, limits),
  }
}

// Joins each pose to the next by a leg that's clear. `stops` are the positions of the waypoints.
internal fn steering(poses: [Pose], stops: [Size], circles: [Circle], limits: Limits) -> Route {
  require poses.size > 0, limits.radius > 0.0
  proved require are_stops(stops, stops.size, poses.size)

  claim result.turns_at(limits.radius) and result.is_checked_by(limits)
  claim identical(result.limits(), limits) and result.legs.size == poses.size - 1
  claim every i, pose in poses { identical(result.pose_after(i), pose.normalized()) }
  claim result.has_clear_legs(poses, stops, circles)
  claim if poses.size > 1 { result.avoids(circles) }
  claim adds_up(result.legs, result.milestones, result.legs.size)
  claim result.waypoint_distances.size == stops.size
  claim every i, stop in stops {
    identical(result.waypoint_distances[i], milestone_before(result.milestones, stop))
  }

  at_waypoints = Set.of(stops)
  legs = List.filled_by(poses.size - 1, i => {
    is_exact = not at_waypoints.has(i) and not at_waypoints.has(i + 1)
    clear_leg(poses[i], poses[i + 1], circles, limits, is_exact)?.leg
      else panic("the search found it clear")
  })

  milestones = milestones_of(legs)
  waypoint_distances = stops.map(stop => distance_to_leg(milestones, stop))
  proof stops_are_in_order(stops, milestones, waypoint_distances)
  Limits { radius, tolerance } = limits
  Route {
    radius,
    widest_radius: radius,
    tolerance,
    start: poses[0].normalized(),
    legs,
    milestones,
    waypoint_distances,
    leg_limits: List.filled(poses.size - 1, limits),
    pose_limits: List.filled(poses.size, limits),
  }
}

// Whether each leg is the one that `clear_leg` gives between two of these poses, and is exact
// unless one of them is a waypoint's.
internal spec fn Route.has_clear_legs(
  self,
  poses: [Pose],
  stops: [Size],
  circles: [Circle],
) -> Bool {
  poses.size == @legs.size + 1 and every i, leg in @legs {
    is_exact = not (stops.has(i) or stops.has(i + 1))
    clear_leg(poses[i], poses[i + 1], circles, @limits(), is_exact) returns _
      and identical(some(leg), clear_leg(poses[i], poses[i + 1], circles, @limits(), is_exact)?.leg)
  }
}

fn milestones_of(legs: [Leg]) -> List<F64> {
  claim result.size == legs.size and adds_up(legs, result, legs.size)
  claim every i in 0..legs.size { 0.0 <= milestone_before(result, i) <= result[i] }

  var milestones = List<F64>(), covered = 0.0
  for i, leg in legs {
    invariant milestones.size == i
    invariant covered == milestone_before(milestones, i) and covered >= 0.0
    invariant adds_up(legs, milestones, i)

    covered += leg.length()
    milestones.push(covered)
  }

  milestones
}

internal fn Route.limits(self) -> Limits {
  Limits { radius: @widest_radius, tolerance: @tolerance }
}

// Returns where the route is after this many legs.
internal fn Route.pose_after(self, count: Size) -> Pose {
  require count <= @legs.size

  if count == 0 { @start } else { @legs[count - 1].end }
}

pub fn Route.length(self) -> F64 {
  claim result == milestone_before(@milestones, @legs.size)
  claim every milestone in @milestones { 0.0 <= milestone <= result }

  @milestones.last() else 0.0
}

pub fn Route.end(self) -> Pose {
  claim identical(result, if @legs.is_empty() { @start } else { @legs[@legs.size - 1].end })

  @legs.last()?.end else @start
}

// Returns the arcs and lines of all the legs, in order.
pub fn Route.pieces(self) -> List<Piece> { @legs.flat_map(leg => leg.pieces) }

pub fn Route.is_empty(self) -> Bool {
  claim result == (@pieces().size == 0)
  claim result == every leg in @legs { leg.length() == 0.0 }

  @legs.all(leg => leg.pieces.is_empty())
}

// Returns the pose at some distance along the route. Past the route's end, that's the end.
pub fn Route.pose_at(self, distance: F64) -> Pose fails Problem {
  claim succeeds == (distance >= 0.0)
  claim if distance >= @length() { succeeds and identical(result, @end()) }
  claim every i, leg in @legs {
    from = milestone_before(@milestones, i)
    if from <= distance < @milestones[i] {
      succeeds and identical(result, leg.pose_at(distance - from))
    }
  }

  check_distance(distance)
  (index, rest) = @locate(distance) else return @end()
  @legs[index].pose_at(rest)
}

// Returns the poses at 0, `spacing`, twice that and so on, and then the end, which may be nearer.
pub fn Route.sample(self, spacing: F64) -> List<Pose> fails Problem {
  claim if succeeds { 0.0 < spacing < F64.infinity() }
  claim if 0.0 < spacing < F64.infinity() and @length() / spacing <= 1e14 { succeeds }
  claim if succeeds {
    result.size > 0 and identical(result[result.size - 1], @end())
  }

  claim if succeeds and not @is_empty() { result.size > 1 and identical(result[0], @start) }
  claim if succeeds and not @is_empty() {
    every i in 1..result.size - 1 { identical(result[i], @pose_at(F64(i) * spacing)) }
  }

  if not (spacing > 0.0 and spacing.is_finite()) { fail :bad_spacing }

  steps = @length() / spacing
  var count = steps.ceil().to_int(0, most_list_items - 1) else fail :too_many_samples

  // Where the spacing divides the length, rounding mustn't make the end appear twice.
  last_step = @length() - F64(count - 1) * spacing
  rounding = rounding_of_length(@length(), @end().position(), @widest_radius)
  if last_step <= min(rounding, spacing / 2.0) { count -= 1 }

  // Only an empty route does without its start, however wide the spacing.
  var poses: List<Pose> = if @is_empty() { [] } else { [@start] }
  for i in 1..count { poses.push(@pose_at(F64(i) * spacing)) }
  poses.push(@end())
  poses
}

// Returns the route as far as some distance from its start, or all of it if it's no longer than
// that.
pub fn Route.truncated(self, distance: F64) -> Route fails Problem {
  claim succeeds == (distance >= 0.0)
  claim if succeeds { result.length() == min(distance, @length()) }
  claim if succeeds {
    identical(result.start, @start) and identical(result.limits(), @limits())
  }

  claim if succeeds { result.radius == @radius }
  claim if succeeds and @turns_at(@radius) { result.turns_at(@radius) }

  // Every milestone is kept as it is, except the last, which may be where the route was cut.
  claim if succeeds {
    result.legs.size <= @legs.size
      and every i in 0..result.legs.size - 1 { identical(result.milestones[i], @milestones[i]) }
  }

  claim if succeeds and adds_up(@legs, @milestones, @legs.size - 1) {
    adds_up(result.legs, result.milestones, result.legs.size - 1)
  }

  claim if distance < @length() and succeeds {
    identical(result.waypoint_distances, @waypoint_distances.filter(at => at <= distance))
  }

  // The legs before the cut are kept, the one that it's in is shortened, and the rest are gone.
  claim if distance >= @length() { succeeds and identical(result, self) }
  claim every i, leg in @legs {
    from = milestone_before(@milestones, i)
    if from <= distance < @milestones[i] {
      cut: List<Leg> = if distance > from { [leg.truncated(distance - from)] } else { [] }
      succeeds and identical(result.legs, @legs[..i] + cut)
    }
  }

  // What's kept is checked against obstacles as it was, and a new end as the leg that it's on was.
  claim if succeeds {
    identical(result.leg_limits, @leg_limits[..result.legs.size])
  }

  claim if succeeds {
    every i, limits in result.pose_limits {
      is_new = distance < milestone_before(@milestones, i)
      identical(limits, if is_new { @leg_limits[i - 1] } else { @pose_limits[i] })
    }
  }

  check_distance(distance)
  (index, rest) = @locate(distance) else return self
  var legs = copy @legs[..index], milestones = copy @milestones[..index]
  if rest > 0.0 {
    legs.push(@legs[index].truncated(rest))
    milestones.push(distance)
  }

  leg_limits = copy @leg_limits[..legs.size]
  var pose_limits = copy @pose_limits[..legs.size + 1]
  if rest > 0.0 { pose_limits[index + 1] = @leg_limits[index] }

  waypoint_distances = @waypoint_distances.filter(at => at <= distance)
  Route {
    radius: @radius,
    widest_radius: @widest_radius,
    tolerance: @tolerance,
    start: @start,
    legs,
    milestones,
    waypoint_distances,
    leg_limits,
    pose_limits,
  }
}

// Returns the route that drives this one and then the next, which has to start where this one ends,
// to within rounding and the tolerance. It lists the smaller of their turning radii and the larger
// of their tolerances, but each part is checked against obstacles just as it was alone.
pub fn Route.joined_to(take self, next: Route) -> Route fails Problem {
  spec first = old self
  spec wider = Limits {
    radius: max(first.widest_radius, next.widest_radius),
    tolerance: max(first.tolerance, next.tolerance),
  }

  claim succeeds == are_alike(first.end(), next.start, wider)
  claim if fails { fails :routes_apart }
  claim if succeeds {
    result.radius == min(first.radius, next.radius) and identical(result.limits(), wider)
  }

  claim if succeeds {
    identical(result.start, first.start) and is_same(result.end(), next.end())
  }

  claim if succeeds { result.length() == first.length() + next.length() }

  // Both routes' legs are kept, and only a gap adds another, which has no pieces.
  spec offset = first.legs.size + if first.end() == next.start { 0 } else { 1 }
  claim if succeeds {
    result.legs.size == offset + next.legs.size
      and identical(result.legs[..first.legs.size], first.legs)
      and identical(result.legs[offset..], next.legs)
      and every i in first.legs.size..offset { result.legs[i].pieces.is_empty() }
  }

  claim if succeeds {
    identical(result.milestones[..first.legs.size], first.milestones)
      and every i, at in next.milestones { result.milestones[offset + i] == first.length() + at }
  }

  // Each leg and pose is checked against obstacles as it was. One that they share answers for both.
  claim if succeeds {
    identical(result.leg_limits[..first.legs.size], first.leg_limits)
      and identical(result.leg_limits[offset..], next.leg_limits)
  }

  claim if succeeds {
    every i, limits in result.pose_limits {
      if i < offset {
        identical(limits, first.pose_limits[i])
      } else if i > first.legs.size {
        identical(limits, next.pose_limits[i - offset])
      } else {
        identical(limits, roomier(first.pose_limits[i], next.pose_limits[0]))
      }
    }
  }

  // No waypoint goes missing. The second's start shares an entry with a waypoint that's there.
  spec listed = first.waypoint_distances.size
  spec shift = if first.waypoint_distances.has(first.length()) { listed - 1 } else { listed }
  claim if succeeds {
    result.waypoint_distances.size == shift + next.waypoint_distances.size
      and identical(result.waypoint_distances[..listed], first.waypoint_distances)
      and every i, at in next.waypoint_distances {
        result.waypoint_distances[shift + i] == first.length() + at
      }
  }

  // Following it is following the first, and then the leg of the second that the distance is in.
  claim if succeeds {
    every distance: F64 {
      if 0.0 <= distance < first.length() {
        identical(result.pose_at(distance), first.pose_at(distance))
      }
    }
  }

  claim if succeeds {
    every i, leg in next.legs {
      from = milestone_before(result.milestones, offset + i)
      from == first.length() + milestone_before(next.milestones, i) and every distance: F64 {
        if from <= distance < first.length() + next.milestones[i] {
          identical(result.pose_at(distance), leg.pose_at(distance - from))
        }
      }
    }
  }

  limits = Limits {
    radius: max(@widest_radius, next.widest_radius),
    tolerance: max(@tolerance, next.tolerance),
  }

  if not are_alike(@end(), next.start, limits) { fail :routes_apart }

  // A gap gets a leg of its own, so that the poses on both sides of it are still listed exactly and
  // checked against obstacles, even if a route has no legs.
  gap: List<Leg> = if @end() == next.start { [] } else { [empty_leg(@end(), next.start)] }
  length = @length()
  legs = @legs + gap + next.legs
  leg_limits = @leg_limits + gap.map(_ => limits) + next.leg_limits
  pose_limits = if gap.is_empty() {
    overlapped(@pose_limits, next.pose_limits)
  } else {
    @pose_limits + next.pose_limits
  }

  milestones = extended(@milestones + gap.map(_ => length), next.milestones, length)
  left_out = if @waypoint_distances.last() == length { 1 } else { 0 }
  waypoint_distances = extended(@waypoint_distances, next.waypoint_distances[left_out..], length)
  proof milestones_carry_on(
    first.milestones + gap.map(_ => length),
    next.milestones,
    length,
    milestones,
  )
  proof waypoints_carry_on(
    first.waypoint_distances,
    next.waypoint_distances[left_out..],
    length,
    next.length(),
    waypoint_distances,
  )

  Route {
    radius: min(@radius, next.radius),
    widest_radius: limits.radius,
    tolerance: limits.tolerance,
    start: @start,
    legs,
    milestones,
    waypoint_distances,
    leg_limits,
    pose_limits,
  }
}

// Returns the limits for the poses of two routes that share one. That touches what it did in
// either.
fn overlapped(take first: List<Limits>, next: [Limits]) -> List<Limits> {
  first[first.size - 1] = roomier(first[first.size - 1], next[0])
  first + next[1..]
}

// Returns one route's distances, and then the next's, which grow by the first's length.
fn extended(take first: List<F64>, next: [F64], length: F64) -> List<F64> {
  claim is_extended(old first, next, length, result)

  first + next.map(at => length + at)
}

// Returns where the route first comes within the tolerance of an obstacle. Of two that it reaches
// together, that's the one that's listed first.
pub fn Route.first_hit(self, circles: [Circle]) -> Hit? fails Problem {
  claim succeeds == circles.all(circle => is_good_circle(circle))
  claim if fails { fails :bad_obstacle(_) }

  // No piece meets any circle sooner, and the hit is where one of them does meet it.
  claim if succeeds { @has_none_before(result, circles, @legs.size) }
  claim if succeeds and result is not none { @has_hit(result, circles) }
  claim if succeeds and result is some(hit) { 0.0 <= hit.distance <= @length() }

  check_obstacles(circles)

  // The start and each leg's end are checked too, since a route or a leg may have no pieces.
  var first = first_hit_on(standing_at(@start), place_of_pose(0.0), circles, @pose_limits[0], none)
  for index, leg in @legs {
    // These say what `first` is: the earliest hit on the legs so far.
    invariant @has_none_before(first, circles, index)
    invariant first is none or @has_hit(first, circles)

    (from, to) = (distance_to_leg(@milestones, index), @milestones[index])
    if first is some(hit) and hit.distance < from {
      proof later_legs_lose(self, hit, circles, index)
      break
    }

    var covered = 0.0
    for at, piece in leg.pieces {
      invariant identical(covered, length_of(leg.pieces, at))
      invariant @has_none_before(first, circles, index)
      invariant every j in 0..at {
        is_no_later(first, leg.pieces[j], @place_of(index, j), circles, @leg_limits[index])
      }

      invariant first is none or @has_hit(first, circles)

      first = first_hit_on(piece, Place { from, to, covered }, circles, @leg_limits[index], first)
      covered += piece.length
    }

    first =
      first_hit_on(standing_at(leg.end), place_of_pose(to), circles, @pose_limits[index + 1], first)
  }

  first
}

// Whether nothing is met before this hit, or at all if it's none, as far as the end of some legs.
spec fn Route.has_none_before(self, first: Hit?, circles: [Circle], leg_count: Int) -> Bool {
  is_no_later(first, standing_at(@start), place_of_pose(0.0), circles, @pose_limits[0])
    and every i in 0..min(leg_count, @legs.size) {
      is_no_later(
        first,
        standing_at(@legs[i].end),
        place_of_pose(@milestones[i]),
        circles,
        @pose_limits[i + 1],
      )
        and every j, piece in @legs[i].pieces {
          is_no_later(first, piece, @place_of(i, j), circles, @leg_limits[i])
        }
    }
}

// Whether a hit is at the start, on a piece or at a leg's end.
spec fn Route.has_hit(self, first: Hit?, circles: [Circle]) -> Bool {
  is_on(first, standing_at(@start), place_of_pose(0.0), circles, @pose_limits[0])
    or any i, leg in @legs {
      is_on(
        first,
        standing_at(leg.end),
        place_of_pose(@milestones[i]),
        circles,
        @pose_limits[i + 1],
      )
        or any j, piece in leg.pieces {
          is_on(first, piece, @place_of(i, j), circles, @leg_limits[i])
        }
    }
}

spec fn Route.place_of(self, leg: Int, piece: Int) -> Place {
  require 0 <= leg < @legs.size

  Place {
    from: milestone_before(@milestones, leg),
    to: @milestones[leg],
    covered: length_of(@legs[leg].pieces, piece),
  }
}

pub fn Route.is_clear_of(self, circles: [Circle]) -> Bool fails Problem {
  claim succeeds == circles.all(circle => is_good_circle(circle))
  claim if fails { fails :bad_obstacle(_) }
  claim if succeeds { result == @avoids(circles) }

  @first_hit(circles) is none
}

internal spec fn Route.avoids(self, circles: [Circle]) -> Bool {
  misses(standing_at(@start), circles, @pose_limits[0]) and every i, leg in @legs {
    misses(standing_at(leg.end), circles, @pose_limits[i + 1])
      and every piece in leg.pieces { misses(piece, circles, @leg_limits[i]) }
  }
}

fn place_of_pose(distance: F64) -> Place { Place { from: distance, to: distance, covered: 0.0 } }

// Returns the position of the leg that a distance falls in, and how far into that leg it is. A
// waypoint belongs to the later leg, so the route's end is in none.
fn Route.locate(self, distance: F64) -> (Size, F64)? {
  claim if distance >= @length() { result is none }
  claim every i in 0..@legs.size {
    from = milestone_before(@milestones, i)
    if from <= distance < @milestones[i] {
      result is some((index, rest)) and index == i and identical(rest, distance - from)
    }
  }

  index = @milestones.partition_point(milestone => milestone <= distance)
  if index == @legs.size { none } else { (index, distance - distance_to_leg(@milestones, index)) }
}

fn distance_to_leg(milestones: [F64], index: Size) -> F64 {
  if index == 0 { 0.0 } else { milestones[index - 1] }
}
