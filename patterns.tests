import math { pi }
import random
import ./helpers { at, between, random_pose }
import ./textbook

const least_slack = Slack { distance: 1e-9, angle: 1e-9 }

fn winner(x: F64, y: F64, heading: F64) -> Pattern {
  shortest_fit(Target.new(at(0.0, 0.0, 0.0), at(x, y, heading), 1.0, least_slack)).pattern
}

test "each pattern wins somewhere" {
  expect winner(5.0, 5.0, pi / 2.0) == :lsl
  expect winner(5.0, 5.0, 0.0) == :lsr
  expect winner(5.0, -5.0, 0.0) == :rsl
  expect winner(5.0, -5.0, -pi / 2.0) == :rsr
  expect winner(0.0, 1.0, pi) == :rlr
  expect winner(0.0, -1.0, pi) == :lrl
}

test "every pattern agrees with the textbook, and the shortest wins" (seed: u32) {
  var rng = random.new(seed)
  for _ in 0..50 {
    (start, end) = (random_pose(edit rng, 4.0), random_pose(edit rng, 4.0))
    radius = between(edit rng, 0.2, 3.0)
    target = Target.new(start, end, radius, least_slack)
    expected = textbook.pattern_lengths(start, end, radius)
    for pattern in Pattern.all {
      found = fit(pattern, target)
      expect (found is not none) == expected.has(pattern.name)
      if found is some(lengths) { expect lengths.total().is_near(expected[pattern.name], 1e-8) }
    }

    length = radius * shortest_fit(target).lengths.total()
    expect length.is_near(textbook.shortest_length(start, end, radius), 1e-8)
  }
}
