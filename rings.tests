import math { pi }
import ./helpers { at, circle, is_close, unit }

test "a ring has 32 points from the x axis, and each faces both ways along it" {
  places = passing_places([circle(5.0, 1.0, 3.0)], Limits { radius: 2.0 })
  expect places.size == 64
  for i, place in places {
    (angle, turn) = (F64(i / 2) * pi / 16.0, if i % 2 == 0 { pi / 2.0 } else { -pi / 2.0 })
    expect is_close(place, at(5.0 + 3.1 * angle.cos(), 1.0 + 3.1 * angle.sin(), angle + turn))
  }
}

test "the order of the obstacles changes nothing, and nor does a repeat" {
  (a, b, c) = (circle(0.0, 0.0, 1.0), circle(0.0, 5.0, 1.0), circle(9.0, -1.0, 0.0))
  expect passing_places([c, a, b, a], unit) == passing_places([a, b, c], unit)
}

test "a place that touches an obstacle is left out" {
  (island, rock) = (circle(0.0, 0.0, 49.0), circle(50.0, 0.0, 0.5))
  places = passing_places([island, rock], unit)
  expect places.size == 126 and not places.any(place => place.x == 50.0 and place.y == 0.0)
}

test "a place that no leg could be planned to is left out" {
  expect passing_places([circle(1e12, 0.0, 1.0), circle(0.0, 0.0, 1e50)], unit) == []

  // The 15 points on the far side are beyond 1e100.
  expect passing_places([circle(1e100, 0.0, 1e95)], Limits { radius: 1e95 }).size == 64 - 2 * 15
}
