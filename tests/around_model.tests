// Compares `around` with a plain model, which tries every leg between every two poses.

import dubins { Circle, Piece, Pose, Route, Shape, Turn, Waypoint, around, shortest, through }
import math { pi, tau }
import random
import ../helpers {
  at, between, circle, drive, expect_drivable, is_close, nearest_approach, score_of,
}
import ../textbook

data Chart {
  waypoints: List<Waypoint>,
  obstacles: List<Circle>,
  radius: F64,
  heading_count: Size,
  tolerance: F64 = 0.0,
}

fn Chart.is_clear(self, piece: Piece) -> Bool {
  @obstacles.all(rock => nearest_approach(piece, rock.center) > rock.radius + @tolerance)
}

// The textbook knows nothing of a tolerance, so with one the usual leg comes from `shortest`.
fn Chart.leg_score(self, start: Pose, end: Pose) -> F64 {
  if @tolerance > 0.0 {
    usual = shortest(start, end, @radius, @tolerance)
    if usual.is_clear_of(@obstacles) { return score_of(usual) }
  }

  @exact_length(start, end)
}

fn Chart.exact_length(self, start: Pose, end: Pose) -> F64 {
  var least = F64.infinity()
  for word, lengths in textbook.piece_lengths(start, end, @radius) {
    length = lengths.sum() * @radius
    if length < least and @can_drive(start, word, lengths) { least = length }
  }

  least
}

fn Chart.can_drive(self, start: Pose, word: Str, lengths: [F64]) -> Bool {
  var pose = start
  for i, letter in word.bytes {
    (shape, sign): (Shape, F64) = match letter {
      'l' => (:arc(Turn { side: :left, radius: @radius }), 1.0)
      'r' => (:arc(Turn { side: :right, radius: @radius }), -1.0)
      else => (:line, 0.0)
    }

    length = lengths[i] * @radius
    end = drive(pose, sign / @radius, length)
    if not @is_clear(Piece { shape, start: pose, end, length }) { return false }
    pose = end
  }

  true
}

fn Chart.places(self) -> List<Pose> {
  @obstacles.flat_map(rock => List.filled_by(64, i => {
    (ring, angle) = (1.02 * rock.radius + 0.02 * @radius, F64(i % 32) * pi / 16.0)
    heading = angle + if i < 32 { pi / 2.0 } else { -pi / 2.0 }
    at(rock.center.x + ring * angle.cos(), rock.center.y + ring * angle.sin(), heading)
  }))
}

fn Chart.poses_at(self, stop: Size) -> List<Pose> {
  Waypoint { x, y, heading } = @waypoints[stop]
  if heading is some(given) { return [at(x, y, given)] }
  List.filled_by(@heading_count, i => at(x, y, F64(i) * tau / F64(@heading_count)))
}

// Returns the least score of a clear way to each waypoint, which is infinite if there's none.
fn Chart.least_scores(self) -> List<F64> {
  places = @places()
  hops = places.map(from => places.map(to => @exact_length(from, to)))
  var reached = @poses_at(0).map(pose => (pose, 0.0)), least: List<F64> = [0.0]
  for stop in 1..@waypoints.size {
    var scores = places.map(place => @least_to(place, reached)), is_changed = true
    while is_changed {
      is_changed = false
      for from, row in hops {
        for to, hop in row {
          if scores[from] + hop < scores[to] {
            (scores[to], is_changed) = (scores[from] + hop, true)
          }
        }
      }
    }

    for i, place in places { reached.push((place, scores[i])) }
    reached = @poses_at(stop).map(pose => (pose, @least_to(pose, reached)))
    least.push(reached.map(((_, score)) => score).min() else panic("there's a heading"))
  }

  least
}

fn Chart.least_to(self, end: Pose, reached: [(Pose, F64)]) -> F64 {
  reached.map(((start, score)) => score + @leg_score(start, end)).min() else panic("no start")
}

// Every leg ends at the next waypoint or at a passing place, and keeps out of every obstacle.
fn Chart.expect_kept_by(self, route: Route) {
  expect route.is_clear_of(@obstacles) and route.pieces().all(piece => @is_clear(piece))
  expect_drivable(
    route,
    1e-7 + F64(route.legs.size) * @tolerance,
    1e-7 + 9.0 * @tolerance / @radius,
  )

  var distances = List<F64>()
  for i, pose in [route.start] + route.legs.map(leg => leg.end) {
    if @poses_at(distances.size).any(allowed => is_close(pose, allowed, 0.0)) {
      distances.push(if i == 0 { 0.0 } else { route.milestones[i - 1] })
    } else {
      expect i > 0 and @places().any(place => is_close(pose, place, 1e-12))
    }
  }

  expect distances.size == @waypoints.size and route.waypoint_distances == distances
}

fn Chart.expect_as_model(self) {
  least = @least_scores()
  route = around(@waypoints, @radius, @obstacles, @heading_count, @tolerance) catch problem {
    expect problem is :no_way(stop) and least.find(F64.infinity()) == stop
    return
  }

  @expect_kept_by(route)
  direct = through(@waypoints, @radius, @heading_count, @tolerance)
  if direct.is_clear_of(@obstacles) {
    expect route == direct
  } else {
    expect score_of(route).is_near(least[least.size - 1], 1e-7)
  }
}

// Puts rocks on or beside the route that would otherwise be taken, but never on a waypoint.
fn random_chart(edit rng: random.Rng, most_rocks: Size) -> Chart {
  waypoints = List.filled_by(2 + rng.below(3), _ => {
    heading: F64? = if rng.chance(0.4) { between(edit rng, -tau, tau) } else { none }
    Waypoint { x: between(edit rng, -5.0, 5.0), y: between(edit rng, -5.0, 5.0), heading }
  })

  (radius, heading_count) = (between(edit rng, 0.3, 2.0), 1 + rng.below(4))
  direct = through(waypoints, radius, heading_count)
  obstacles = List.filled_by(1 + rng.below(most_rocks), _ => {
    spot = direct.pose_at(rng.float() * direct.length())
    (x, y) = (spot.x + between(edit rng, -0.5, 0.5), spot.y + between(edit rng, -0.5, 0.5))
    room = waypoints.map(to => (to.x - x).hypot(to.y - y)).min() else panic("no waypoints")
    circle(x, y, max(room - radius / 50.0, 0.0) * between(edit rng, 0.1, 1.0))
  })

  Chart { waypoints, obstacles, radius, heading_count }
}

test "no headings and passing places give a shorter way, or any way where none is found" (
  seed: u32,
) {
  var rng = random.new(seed)
  random_chart(edit rng, 2).expect_as_model()
}

test "with a tolerance, no headings and passing places give a way that scores less" (seed: u32) {
  var rng = random.new(seed)
  chart = random_chart(edit rng, 2)
  Chart { ..chart, tolerance: chart.radius * between(edit rng, 0.002, 0.01) }.expect_as_model()
}
