import math { pi, tau }

test "a heading is brought above -pi and up to pi" {
  expect normalize(0.1) == 0.1 and normalize(-0.1) == -0.1
  expect normalize(pi) == pi and normalize(-pi) == pi
  expect normalize(tau) == 0.0 and normalize(-2.0 * tau) == 0.0
  expect normalize(1.5 * pi) == -0.5 * pi
}

test "wrapping keeps the direction, and always ends up in range" (heading: F64, turns: i8) {
  if heading.is_finite() { expect -pi < normalize(heading) <= pi }
  if heading.abs() <= 1e3 {
    wrapped = normalize(heading + F64(turns) * tau)
    expect wrapped.sin().is_near(heading.sin(), 1e-12)
      and wrapped.cos().is_near(heading.cos(), 1e-12)
  }
}

test "a pose sees x ahead of it and y to its left" {
  facing_north = Pose { x: 1.0, y: 1.0, heading: pi / 2.0 }
  seen = facing_north.view_of(Point { x: -1.0, y: 4.0 })
  expect seen.distance_to(Point { x: 3.0, y: 2.0 }) < 1e-14
}
