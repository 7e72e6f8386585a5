// A plain model: the formulas in Shkel and Lumelsky, "Classification of the Dubins set" (2001). It
// shares no code with the package, and takes no care over rounding.

import math { tau }
import ./pose { Pose }

// Returns the lengths in radii of each feasible pattern's pieces, by its name.
pub fn piece_lengths(start: Pose, end: Pose, radius: F64) -> Map<Text, [F64; 3]> {
  (dx, dy) = (end.x - start.x, end.y - start.y)
  (d, a, b) = (dx.hypot(dy) / radius, start.heading - dy.atan2(dx), end.heading - dy.atan2(dx))
  (sa, ca, sb, cb, cab) = (a.sin(), a.cos(), b.sin(), b.cos(), (a - b).cos())
  var lengths = Map<Text, [F64; 3]>()

  // A pattern that isn't feasible comes out as NaN.
  var p = (2.0 + d * d - 2.0 * cab + 2.0 * d * (sa - sb)).sqrt()
  var t = (cb - ca).atan2(d + sa - sb)
  lengths["lsl"] = [wrap(t - a), p, wrap(b - t)]

  p = (d * d - 2.0 + 2.0 * cab + 2.0 * d * (sa + sb)).sqrt()
  t = (-ca - cb).atan2(d + sa + sb) + 2.0.atan2(p)
  lengths["lsr"] = [wrap(t - a), p, wrap(t - b)]

  p = (d * d - 2.0 + 2.0 * cab - 2.0 * d * (sa + sb)).sqrt()
  t = (ca + cb).atan2(d - sa - sb) - 2.0.atan2(p)
  lengths["rsl"] = [wrap(a - t), p, wrap(b - t)]

  p = (2.0 + d * d - 2.0 * cab + 2.0 * d * (sb - sa)).sqrt()
  t = (ca - cb).atan2(d - sa + sb)
  lengths["rsr"] = [wrap(a - t), p, wrap(t - b)]

  p = tau - ((6.0 - d * d + 2.0 * cab + 2.0 * d * (sa - sb)) / 8.0).acos()
  t = wrap(a - (ca - cb).atan2(d - sa + sb) + p / 2.0)
  lengths["rlr"] = [t, p, wrap(a - b - t + p)]

  p = tau - ((6.0 - d * d + 2.0 * cab + 2.0 * d * (sb - sa)) / 8.0).acos()
  t = wrap(-a - (ca - cb).atan2(d + sa - sb) + p / 2.0)
  lengths["lrl"] = [t, p, wrap(b - a - t + p)]

  lengths.retain((_, pieces) => not pieces[1].is_nan())
  lengths
}

pub fn pattern_lengths(start: Pose, end: Pose, radius: F64) -> Map<Text, F64> {
  Map.of_pairs(piece_lengths(start, end, radius).map((name, pieces) => (name, pieces.sum())))
}

pub fn shortest_length(start: Pose, end: Pose, radius: F64) -> F64 {
  radius * (pattern_lengths(start, end, radius).values().min() else panic("no pattern is feasible"))
}

fn wrap(angle: F64) -> F64 { angle - tau * (angle / tau).floor() }
