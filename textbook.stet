// The geometry that claims are written in. It shares nothing with the package's own, so that a slip
// there can't change both. None of this is compiled.
import ./cubic { Cubic }
import ./outline { Point }

pub spec fn on_cubic(curve: Cubic, t: F64) -> Point {
  s = 1.0 - t
  curve.start * (s * s * s)
    + curve.first_handle * (3.0 * s * s * t)
    + curve.second_handle * (3.0 * s * t * t)
    + curve.end * (t * t * t)
}

pub spec fn on_quadratic(start: Point, handle: Point, end: Point, t: F64) -> Point {
  s = 1.0 - t
  start * (s * s) + handle * (2.0 * s * t) + end * (t * t)
}

// The square of the distance between two points, when it's measured in units of `unit`.
pub spec fn squared_gap(a: Point, b: Point, unit: F64) -> F64 { ((a - b) / unit).length_squared() }

// Neither coordinate is NaN or farther from 0 than `limit`.
pub spec fn coordinates_within(point: Point, limit: F64) -> Bool {
  point.x.abs() <= limit and point.y.abs() <= limit
}

// The same holds of all four of a cubic's points.
pub spec fn points_within(curve: Cubic, limit: F64) -> Bool {
  coordinates_within(curve.start, limit)
    and coordinates_within(curve.first_handle, limit)
    and coordinates_within(curve.second_handle, limit)
    and coordinates_within(curve.end, limit)
}

// The curve's largest coordinate, or the smallest normal float if that's larger.
pub spec fn size_of(curve: Cubic) -> F64 { largest_of(F64.smallest_normal(), curve) }

// How far the control points get from the start, along either axis.
pub spec fn extent_of(curve: Cubic) -> F64 {
  offsets = Cubic {
    start: curve.start - curve.start,
    first_handle: curve.first_handle - curve.start,
    second_handle: curve.second_handle - curve.start,
    end: curve.end - curve.start,
  }

  largest_of(0.0, offsets)
}

spec fn largest_of(least: F64, curve: Cubic) -> F64 {
  so_far = max(max(least, max_norm(curve.start)), max_norm(curve.first_handle))
  max(max(so_far, max_norm(curve.second_handle)), max_norm(curve.end))
}

// The unit vector from an endpoint toward the first control point that isn't on it, or else zero.
pub spec fn heading_from(endpoint: Point, first: Point, second: Point, third: Point) -> Point {
  if endpoint != first { return unit_vector(first - endpoint) }
  if endpoint != second { return unit_vector(second - endpoint) }
  if endpoint != third { return unit_vector(third - endpoint) }
  Point.zero()
}

pub spec fn unit_vector(offset: Point) -> Point {
  scaled = offset / max_norm(offset)
  scaled / scaled.length()
}

// The size of a point's larger coordinate.
pub spec fn max_norm(point: Point) -> F64 { max(point.x.abs(), point.y.abs()) }

// `unit_vector` has the same steps as the code, so this shows that they give what its name says.
pub proof fn unit_vector_is_right(offset: Point) {
  require coordinates_within(offset, 1e20), max_norm(offset) >= 1e-20

  spec scaled = offset / max_norm(offset)
  claim (unit_vector(offset).length_squared() - 1.0).abs() <= 1e-14
  claim unit_vector(offset).cross(scaled).abs() <= 1e-15 and unit_vector(offset).dot(offset) > 0.0

  prove 0.98 <= scaled.length() <= 1.5
}
