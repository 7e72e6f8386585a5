import math { tau }
import random
import ./helpers { between }

const loose = Limits { radius: 1.0, tolerance: 0.01 }

test "the limit is a hundredth of the line plus three tolerances, in any direction" (seed: u32) {
  var rng = random.new(seed)
  (line, bearing) = (10.0.pow(between(edit rng, -1.0, 5.0)), tau * rng.float())
  track = [0.0, 0.3, 1.0].map(share => Waypoint {
    x: share * line * bearing.cos(),
    y: share * line * bearing.sin(),
  })

  for over in [-1e-8, 0.0, 1e-8] {
    driven = line - line / 100.0 - 0.03 - over
    expect is_too_short(track, [0.0, 0.3 * driven, driven], loose) == (over > 0.0)
  }
}

test "a slide round a ring is too far just when the ring is too wide" {
  (share, is_refused) = each((0.9999, false), (1.0001, true))
  radius = share * 0.03 / 0.99 / 2.0
  ring = List.filled_by(101, i => {
    angle = 0.01 + tau * F64(i) / 100.0
    Waypoint { x: radius * angle.cos(), y: radius * angle.sin() }
  })

  expect is_too_short(ring, ring.map(_ => 0.0), loose) == is_refused
}
