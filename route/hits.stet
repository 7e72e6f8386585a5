// Checks a route against obstacles.

part of route

// Returns where the route first comes within the tolerance of an obstacle. Of two that it reaches
// together, that's the one that's listed first.
pub fn Route.first_hit(self, circles: [Circle]) -> Hit? fails Problem {
  claim succeeds == circles.all(circle => is_good_circle(circle))
  claim if fails { fails :bad_obstacle(_) }

  // No piece meets any circle sooner, and the hit is where one of them does meet it.
  claim if succeeds { @has_none_before(result, circles, @legs.size) }
  claim if succeeds and result is not none { @has_hit(result, circles) }
  claim if succeeds and result is some(hit) { 0.0 <= hit.distance <= @length() }

  check_obstacles(circles)

  // The start and each leg's end are checked too, since a route or a leg may have no pieces.
  var first = first_hit_on(standing_at(@start), place_of_pose(0.0), circles, @limits.start, none)
  for index, leg in @legs {
    // These say what `first` is: the earliest hit on the legs so far.
    invariant @has_none_before(first, circles, index)
    invariant first is none or @has_hit(first, circles)

    (from, to) = (distance_to_leg(@milestones, index), @milestones[index])
    if first is some(hit) and hit.distance < from {
      proof later_legs_lose(self, hit, circles, index)
      break
    }

    var covered = 0.0
    for at, piece in leg.pieces {
      invariant identical(covered, length_of(leg.pieces, at))
      invariant @has_none_before(first, circles, index)
      invariant every j in 0..at {
        is_no_later(first, leg.pieces[j], @place_of(index, j), circles, @limits.legs[index].pieces)
      }

      invariant first is none or @has_hit(first, circles)

      first =
        first_hit_on(piece, Place { from, to, covered }, circles, @limits.legs[index].pieces, first)
      covered += piece.length
    }

    first =
      first_hit_on(standing_at(leg.end), place_of_pose(to), circles, @limits.legs[index].end, first)
  }

  first
}

// Whether nothing is met before this hit, or at all if it's none, as far as the end of some legs.
spec fn Route.has_none_before(self, first: Hit?, circles: [Circle], leg_count: Int) -> Bool {
  is_no_later(first, standing_at(@start), place_of_pose(0.0), circles, @limits.start)
    and every i in 0..min(leg_count, @legs.size) {
      is_no_later(
        first,
        standing_at(@legs[i].end),
        place_of_pose(@milestones[i]),
        circles,
        @limits.legs[i].end,
      )
        and every j, piece in @legs[i].pieces {
          is_no_later(first, piece, @place_of(i, j), circles, @limits.legs[i].pieces)
        }
    }
}

// Whether a hit is at the start, on a piece or at a leg's end.
spec fn Route.has_hit(self, first: Hit?, circles: [Circle]) -> Bool {
  is_on(first, standing_at(@start), place_of_pose(0.0), circles, @limits.start)
    or any i, leg in @legs {
      is_on(
        first,
        standing_at(leg.end),
        place_of_pose(@milestones[i]),
        circles,
        @limits.legs[i].end,
      )
        or any j, piece in leg.pieces {
          is_on(first, piece, @place_of(i, j), circles, @limits.legs[i].pieces)
        }
    }
}

spec fn Route.place_of(self, leg: Int, piece: Int) -> Place {
  require 0 <= leg < @legs.size

  Place {
    from: milestone_before(@milestones, leg),
    to: @milestones[leg],
    covered: length_of(@legs[leg].pieces, piece),
  }
}

pub fn Route.is_clear_of(self, circles: [Circle]) -> Bool fails Problem {
  claim succeeds == circles.all(circle => is_good_circle(circle))
  claim if fails { fails :bad_obstacle(_) }
  claim if succeeds { result == @avoids(circles) }

  @first_hit(circles) is none
}

internal spec fn Route.avoids(self, circles: [Circle]) -> Bool {
  misses(standing_at(@start), circles, @limits.start) and every i, leg in @legs {
    misses(standing_at(leg.end), circles, @limits.legs[i].end)
      and every piece in leg.pieces { misses(piece, circles, @limits.legs[i].pieces) }
  }
}

fn place_of_pose(distance: F64) -> Place { Place { from: distance, to: distance, covered: 0.0 } }
