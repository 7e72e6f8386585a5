// What the tests of several modules share.

import math { tau }
import random
import ./pose { Pose }

pub fn at(x: F64, y: F64, heading: F64) -> Pose { Pose { x, y, heading } }

// The smaller of the two angles between two headings.
pub fn angle_between(a: F64, b: F64) -> F64 {
  angle = (a - b).abs().floor_mod(tau)
  min(angle, tau - angle)
}

pub fn is_close(a: Pose, b: Pose, tolerance: F64 = 1e-12) -> Bool {
  (a.x - b.x).hypot(a.y - b.y) <= tolerance and angle_between(a.heading, b.heading) <= tolerance
}

pub fn between(edit rng: random.Rng, low: F64, high: F64) -> F64 {
  low + (high - low) * rng.float()
}

pub fn random_pose(edit rng: random.Rng, reach: F64) -> Pose {
  at(
    between(edit rng, -reach, reach),
    between(edit rng, -reach, reach),
    between(edit rng, -tau, tau),
  )
}
