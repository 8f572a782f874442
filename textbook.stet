// The geometry that claims are written in. It shares nothing with the package's own, so that a slip
// there can't change both. None of this is compiled.
import ./cubic { Cubic }
import ./outline { Point }

pub spec fn on_cubic(curve: Cubic, t: F64) -> Point {
  s = 1.0 - t
  curve.start * (s * s * s)
    + curve.first_handle * (3.0 * s * s * t)
    + curve.second_handle * (3.0 * s * t * t)
    + curve.end * (t * t * t)
}

pub spec fn on_quadratic(start: Point, handle: Point, end: Point, t: F64) -> Point {
  s = 1.0 - t
  start * (s * s) + handle * (2.0 * s * t) + end * (t * t)
}

// The square of the distance between two points, when it's measured in units of `unit`.
pub spec fn squared_gap(a: Point, b: Point, unit: F64) -> F64 { ((a - b) / unit).length_squared() }

// Neither coordinate is NaN or beyond `size`.
pub spec fn is_in_box(point: Point, size: F64) -> Bool {
  point.x.abs() <= size and point.y.abs() <= size
}

pub spec fn fits_in_box(curve: Cubic, size: F64) -> Bool {
  is_in_box(curve.start, size)
    and is_in_box(curve.first_handle, size)
    and is_in_box(curve.second_handle, size)
    and is_in_box(curve.end, size)
}

// The curve's largest coordinate, or the smallest normal float if that's larger.
pub spec fn size_of(curve: Cubic) -> F64 {
  so_far = max(max(F64.smallest_normal(), box_for(curve.start)), box_for(curve.first_handle))
  max(max(so_far, box_for(curve.second_handle)), box_for(curve.end))
}

pub spec fn box_for(point: Point) -> F64 { max(point.x.abs(), point.y.abs()) }
