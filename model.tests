// The tests' own model of the rules. Its curves are worked out from their textbook formulas, with
// none of the package's geometry, so that a slip there can't change both.
import math { tau }
import ./cubic { Cubic }
import ./outline { Point }

pub fn cubic_at(curve: Cubic, t: F64) -> Point {
  s = 1.0 - t
  curve.start * (s * s * s)
    + curve.first_handle * (3.0 * s * s * t)
    + curve.second_handle * (3.0 * s * t * t)
    + curve.end * (t * t * t)
}

pub fn quadratic_at(start: Point, handle: Point, end: Point, t: F64) -> Point {
  s = 1.0 - t
  start * (s * s) + handle * (2.0 * s * t) + end * (t * t)
}

pub fn distance(a: Point, b: Point) -> F64 { (a.x - b.x).hypot(a.y - b.y) }

// Returns the distance to the nearest point between a line's ends.
pub fn distance_to_line(at: Point, start: Point, end: Point) -> F64 {
  length = distance(start, end)
  if length == 0.0 { return distance(at, start) }
  (offset, heading) = (at - start, (end - start) / length)
  distance(offset, heading * offset.dot(heading).clamp(0.0, length))
}

pub fn largest_coordinate(curve: Cubic) -> F64 {
  var size = 0.0
  for at in curve.points() { size = max(size, at.max_abs_component()) }
  size
}

// Returns the largest distance that sampling finds between a cubic and the pieces that replace it.
pub fn sampled_error(curve: Cubic, handles: [Point], samples: Size = 64) -> F64 {
  last = handles.size - 1
  var worst = 0.0
  for i, handle in handles {
    start = if i == 0 { curve.start } else { (handles[i - 1] + handle) * 0.5 }
    end = if i == last { curve.end } else { (handle + handles[i + 1]) * 0.5 }
    for step in 0..=samples {
      t = F64(step) / F64(samples)
      original = cubic_at(curve, (F64(i) + t) / F64(handles.size))
      error = distance(quadratic_at(start, handle, end, t), original)
      expect error.is_finite()
      worst = max(worst, error)
    }
  }

  worst
}

// Returns the largest distance itself, or at most 0.01% less.
pub fn peak_error(curve: Cubic, handles: [Point]) -> F64 { sampled_error(curve, handles, 512) }

// Whether a cubic with whole coordinates is straight, worked out in Ints.
pub fn is_exactly_straight(curve: Cubic) -> Bool {
  (x, y) = whole_offset(curve.start, curve.end)
  (x, y) != (0, 0) and [curve.first_handle, curve.second_handle].all(handle => {
    (u, v) = whole_offset(curve.start, handle)
    u * y == v * x and 0 <= u * x + v * y <= x * x + y * y
  })
}

// Whether the variants of a cubic with whole coordinates should become lines, worked out in Ints.
pub fn should_be_lines(curves: [Cubic]) -> Bool {
  edges = curves.filter(curve => curve.points().any(at => at != curve.start))
  first = edges.first() else return false
  edges.all(is_exactly_straight)
    and (edges.all(edge => whole_direction(edge) == whole_direction(first))
      or edges.all(edge => whole_spacing(edge) == whole_spacing(first)))
}

fn whole_direction(curve: Cubic) -> (Int, Int) {
  lowest_terms(whole_offset(curve.start, curve.end))
}

// Returns how far along each handle is, as a fraction.
fn whole_spacing(curve: Cubic) -> List<(Int, Int)> {
  (x, y) = whole_offset(curve.start, curve.end)
  [curve.first_handle, curve.second_handle].map(handle => {
    (u, v) = whole_offset(curve.start, handle)
    lowest_terms((u * x + v * y, x * x + y * y))
  })
}

fn lowest_terms(ratio: (Int, Int)) -> (Int, Int) {
  factor = ratio.0.gcd(ratio.1)
  (ratio.0 / factor, ratio.1 / factor)
}

fn whole_offset(from: Point, to: Point) -> (Int, Int) {
  (whole(to.x) - whole(from.x), whole(to.y) - whole(from.y))
}

fn whole(value: F64) -> Int {
  expect value == value.floor()
  value.to_int() else panic("{value} is too large")
}

// Whether some point lies ahead on both tangents, as a lone handle has to. It's exact on the grid.
pub fn tangents_meet(curve: Cubic) -> Bool {
  Cubic { start, first_handle, second_handle, end } = curve
  leaving = tangent(start, [first_handle, second_handle, end]) else return true
  returning = tangent(end, [second_handle, first_handle, start]) else return true
  (chord, spread) = (end - start, leaving.cross(returning))
  if spread == 0.0 {
    chord.cross(leaving) == 0.0 and (leaving.dot(returning) > 0.0 or chord.dot(leaving) > 0.0)
  } else {
    chord.cross(returning) / spread > 0.0 and chord.cross(leaving) / spread > 0.0
  }
}

// Returns the offset from an endpoint to the first control point that isn't on it.
fn tangent(endpoint: Point, others: [Point]) -> Point? {
  (try others.first_where(other => other != endpoint)) - endpoint
}

// Returns the larger of the angles, in radians, by which the two end directions were changed.
pub fn direction_error(curve: Cubic, handles: [Point]) -> F64 {
  Cubic { start, first_handle, second_handle, end } = curve
  max(
    turn(start, [first_handle, second_handle, end], handles[0]),
    turn(end, [second_handle, first_handle, start], handles[handles.size - 1]),
  )
}

// Expects that rounding turns the end directions by no more than README.md says.
pub fn expect_directions_kept(curve: Cubic, handles: [Point], tolerance: F64) {
  var size = F64.smallest_normal(), extent = 0.0
  for at in [curve.start, curve.first_handle, curve.second_handle, curve.end] {
    size = max(size, at.max_abs_component())
    extent = max(extent, (at - curve.start).max_abs_component())
  }

  ends = [
    (curve.start, [curve.first_handle, curve.second_handle, curve.end], handles[0]),
    (curve.end, [curve.second_handle, curve.first_handle, curve.start], handles[handles.size - 1]),
  ]

  for (endpoint, others, handle) in ends {
    allowed = if handles.size == 1 {
      reach = max(distance(handle, endpoint), tolerance / 5.0)
      1e-9 + max(2e-14 * (size / extent), 4e-16 * (size / reach))
    } else {
      2e-15 * (size / min(tolerance, extent / F64(handles.size)))
    }

    expect turn(endpoint, others, handle) <= min(allowed, 0.04)
  }
}

// Whether handles meet README.md's rules for whole units, other than the tolerance.
pub fn suits_truetype(curve: Cubic, handles: [Point]) -> Bool {
  Cubic { start, first_handle, second_handle, end } = curve
  handles.all(at => [at.x, at.y].all(n => n == n.floor() and -16384.0 <= n <= 16383.0))
    and is_on_course(start, [first_handle, second_handle, end], handles[0])
    and is_on_course(end, [second_handle, first_handle, start], handles[handles.size - 1])
}

fn is_on_course(endpoint: Point, others: [Point], handle: Point) -> Bool {
  toward = tangent(endpoint, others) else return true
  if handle == endpoint { return false }
  if toward.x == 0.0 and handle.x != endpoint.x { return false }
  if toward.y == 0.0 and handle.y != endpoint.y { return false }
  angle = bearing(handle - endpoint) - bearing(toward)
  angle.cos() > 0.0 and distance(handle, endpoint) * angle.sin().abs() <= 0.75
}

// Returns the angle by which a handle changes the direction at an endpoint.
pub fn turn(endpoint: Point, others: [Point], handle: Point) -> F64 {
  toward = tangent(endpoint, others) else return 0.0
  expect handle != endpoint
  angle = (bearing(toward) - bearing(handle - endpoint)).abs()
  min(angle, tau - angle)
}

fn bearing(offset: Point) -> F64 { offset.y.atan2(offset.x) }
