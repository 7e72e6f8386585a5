// The passing places, by which a route may go round its obstacles.

import math { tau }
import ./input { is_accepted }
import ./obstacles { Circle, first_touched }
import ./piece { standing_at }
import ./pose { Pose }
import ./slack { Limits }

const points_per_ring = 32
const quarter = points_per_ring / 4

// Returns the passing places that a clear leg could start or end at, in the order that settles
// ties. That order doesn't depend on how the caller listed the obstacles.
internal fn passing_places(circles: [Circle], limits: Limits) -> List<Pose> {
  var distinct = circles.sorted_by(circle => (circle.center.x, circle.center.y, circle.radius))
  distinct.dedup()
  distinct.flat_map(circle => on_ring(circle, limits.radius)).filter(place => {
    is_accepted(place, limits.radius) and first_touched(standing_at(place), circles, limits) is none
  })
}

fn on_ring(circle: Circle, turning_radius: F64) -> List<Pose> {
  radius = circle.radius + (circle.radius + turning_radius) / 50.0
  var places = List<Pose>()
  for point in 0..points_per_ring {
    x = circle.center.x + radius * angle_of(point).cos()
    y = circle.center.y + radius * angle_of(point).sin()
    places.push(Pose { x, y, heading: angle_of(point + quarter) })
    places.push(Pose { x, y, heading: angle_of(point - quarter) })
  }

  places
}

fn angle_of(point: Int) -> F64 {
  tau * (F64(point.floor_mod(points_per_ring)) / F64(points_per_ring))
}
