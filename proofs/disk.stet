// Lemmas about points in a disk around the origin. In each, `r` is the square of its radius.
import ../cubic { Cubic }
import ../outline { Point }
import ../textbook { coordinates_within, on_cubic, points_within }

// A point that moves a little needs only a slightly larger disk.
pub proof fn nudge(from: Point, to: Point, r: F64, step: F64) {
  require 0.5 <= r <= 1.1, 1e-12 <= step <= 1e-3
  require from.length_squared() <= r,
    coordinates_within(to - from, step) or coordinates_within(from - to, step)
  claim to.length_squared() <= r + 10.0 * step

  prove coordinates_within(from, 1.1)
  prove coordinates_within(to, 1.2)

  nudge_square(from.x, to.x, 1.01 * step)
  nudge_square(from.y, to.y, 1.01 * step)
}

proof fn nudge_square(from: F64, to: F64, step: F64) {
  require from.abs() <= 1.1, to.abs() <= 1.2, 1e-12 <= step <= 1e-2, (to - from).abs() <= step
  claim to * to <= from * from + 3.0 * step
}

// A cubic is in the unit disk if its control points are, by de Casteljau's construction.
pub proof fn disk_holds_hull(curve: Cubic, t: F64) {
  require 0.0 <= t <= 1.0
  require curve.start.length_squared() <= 1.0, curve.first_handle.length_squared() <= 1.0
  require curve.end.length_squared() <= 1.0, curve.second_handle.length_squared() <= 1.0
  claim on_cubic(curve, t).length_squared() <= 1.0 + 2e-11

  a = curve.start.mix(curve.first_handle, t)
  b = curve.first_handle.mix(curve.second_handle, t)
  c = curve.second_handle.mix(curve.end, t)
  (before, after) = (a.mix(b, t), b.mix(c, t))
  prove points_within(curve, 2.0)
  prove coordinates_within(on_cubic(curve, t) - before.mix(after, t), 1e-12)
  disk_is_convex(curve.start, curve.first_handle, t, 1.0)
  disk_is_convex(curve.first_handle, curve.second_handle, t, 1.0)
  disk_is_convex(curve.second_handle, curve.end, t, 1.0)
  disk_is_convex(a, b, t, 1.0 + 2e-12)
  disk_is_convex(b, c, t, 1.0 + 2e-12)
  disk_is_convex(before, after, t, 1.0 + 4e-12)
  nudge(before.mix(after, t), on_cubic(curve, t), 1.0 + 6e-12, 1e-12)
}

proof fn disk_is_convex(a: Point, b: Point, t: F64, r: F64) {
  require 0.0 <= t <= 1.0, 0.5 <= r <= 1.1, a.length_squared() <= r, b.length_squared() <= r
  claim a.mix(b, t).length_squared() <= r + 1e-12

  average = (1.0 - t) * a.length_squared() + t * b.length_squared()
  sag = t * (1.0 - t) * (a - b).length_squared()
  prove coordinates_within(a, 2.0) and coordinates_within(b, 2.0)

  // Between two points, the squared length sags below the average of theirs.
  prove (a.mix(b, t).length_squared() + sag - average).abs() <= 1e-13
  prove sag >= 0.0
  prove average <= r + 1e-13
}
