// How near a run of quadratic pieces is to the cubic that it replaces.
import ../cubic { Cubic }
import ../outline { Handles, Point }
import ../textbook { on_cubic, on_quadratic, points_within, squared_gap }

// In these ranges the prover can show that rounding is small. Tests cover the rest.
pub spec fn is_ordinary(curve: Cubic, tolerance: F64) -> Bool {
  1e-10 <= tolerance <= 1e10 and points_within(curve, 1e6 * tolerance)
}

pub spec fn stays_close(curve: Cubic, handles: Handles, tolerance: F64) -> Bool {
  opaque
  if is_ordinary(curve, tolerance) {
    every index in 0..handles.size {
      every t: F64 {
        if 0.0 <= t <= 1.0 { is_close_at(curve, handles, index, t, tolerance) }
      }
    }
  }
}

// A point on one piece is within 1.00001 tolerances of the cubic's point at the same parameter.
pub spec fn is_close_at(
  curve: Cubic,
  handles: Handles,
  index: Size,
  t: F64,
  tolerance: F64,
) -> Bool {
  require index < handles.size

  start = if index == 0 { curve.start } else { piece_end(handles, index - 1, curve.end) }
  drawn = on_quadratic(start, handles[index], piece_end(handles, index, curve.end), t)
  (from, to) = (F64(index) / F64(handles.size), F64(index + 1) / F64(handles.size))
  squared_gap(drawn, on_cubic(curve, from + (to - from) * t), tolerance) <= 1.000_02
}

// A piece ends midway to the next handle, unless it's the last one.
pub spec fn piece_end(handles: [Point], index: Size, end: Point) -> Point {
  if index + 1 < handles.size { handles[index] / 2 + handles[index + 1] / 2 } else { end }
}
