// What the tests share. The curves here are worked out from their textbook formulas, with none of
// the package's geometry.
import math { tau }
import ./cubic { Cubic }
import ./outline { Point, point }

// Generated points lie on a grid, where they often coincide or line up.
pub data GridPoint { x: i8, y: i8 }
pub data GridCubic { a: GridPoint, b: GridPoint, c: GridPoint, d: GridPoint }

pub fn GridPoint.point(self) -> Point { point(F64(@x), F64(@y)) }

pub fn GridCubic.cubic(self) -> Cubic { cubic(@a.point(), @b.point(), @c.point(), @d.point()) }

pub fn cubic(start: Point, first_handle: Point, second_handle: Point, end: Point) -> Cubic {
  Cubic { start, first_handle, second_handle, end }
}

pub fn cubic_at(curve: Cubic, t: F64) -> Point {
  s = 1.0 - t
  curve.start * (s * s * s)
    + curve.first_handle * (3.0 * s * s * t)
    + curve.second_handle * (3.0 * s * t * t)
    + curve.end * (t * t * t)
}

pub fn quadratic_at(start: Point, handle: Point, end: Point, t: F64) -> Point {
  s = 1.0 - t
  start * (s * s) + handle * (2.0 * s * t) + end * (t * t)
}

pub fn distance(a: Point, b: Point) -> F64 { (a.x - b.x).hypot(a.y - b.y) }

// Returns the largest distance that sampling finds between a cubic and the pieces that replace it.
pub fn sampled_error(curve: Cubic, handles: [Point]) -> F64 {
  samples = 64
  last = handles.size - 1
  var worst = 0.0
  for i, handle in handles {
    start = if i == 0 { curve.start } else { (handles[i - 1] + handle) * 0.5 }
    end = if i == last { curve.end } else { (handle + handles[i + 1]) * 0.5 }
    for step in 0..=samples {
      t = F64(step) / F64(samples)
      original = cubic_at(curve, (F64(i) + t) / F64(handles.size))
      error = distance(quadratic_at(start, handle, end, t), original)
      expect error.is_finite()
      worst = max(worst, error)
    }
  }

  worst
}

// Returns the larger of the angles, in radians, by which the two end directions were changed.
pub fn direction_error(curve: Cubic, handles: [Point]) -> F64 {
  Cubic { start, first_handle, second_handle, end } = curve
  max(
    turn(start, [first_handle, second_handle, end], handles[0]),
    turn(end, [second_handle, first_handle, start], handles[handles.size - 1]),
  )
}

fn turn(endpoint: Point, others: [Point], handle: Point) -> F64 {
  toward = others.first_where(other => other != endpoint) else return 0.0
  expect handle != endpoint
  angle = (bearing(toward - endpoint) - bearing(handle - endpoint)).abs()
  min(angle, tau - angle)
}

fn bearing(offset: Point) -> F64 { offset.y.atan2(offset.x) }
