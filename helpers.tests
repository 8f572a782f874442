// What the tests share. The curves here are worked out from their textbook formulas, with none of
// the package's geometry.
import ./cubic { Cubic }
import ./outline { Point, point }

// Generated points lie on a grid, where they often coincide or line up.
pub data GridPoint { x: i8, y: i8 }
pub data GridCubic { a: GridPoint, b: GridPoint, c: GridPoint, d: GridPoint }

pub fn GridPoint.point(self) -> Point { point(F64(@x), F64(@y)) }

pub fn GridCubic.cubic(self) -> Cubic { cubic(@a.point(), @b.point(), @c.point(), @d.point()) }

pub fn cubic(start: Point, first_handle: Point, second_handle: Point, end: Point) -> Cubic {
  Cubic { start, first_handle, second_handle, end }
}

pub fn cubic_at(curve: Cubic, t: F64) -> Point {
  s = 1.0 - t
  curve.start * (s * s * s)
    + curve.first_handle * (3.0 * s * s * t)
    + curve.second_handle * (3.0 * s * t * t)
    + curve.end * (t * t * t)
}

pub fn quadratic_at(start: Point, handle: Point, end: Point, t: F64) -> Point {
  s = 1.0 - t
  start * (s * s) + handle * (2.0 * s * t) + end * (t * t)
}

pub fn distance(a: Point, b: Point) -> F64 { (a.x - b.x).hypot(a.y - b.y) }
