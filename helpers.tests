// Builds the inputs that the tests share. model.tests judges the results.
import ./cubic { Cubic }
import ./outline { Point, point }

// Generated points lie on a grid, where they often coincide or line up.
pub data GridPoint { x: i8, y: i8 }
pub data GridCubic { a: GridPoint, b: GridPoint, c: GridPoint, d: GridPoint }

pub fn GridPoint.point(self) -> Point { point(F64(@x), F64(@y)) }

pub fn GridCubic.cubic(self) -> Cubic { cubic(@a.point(), @b.point(), @c.point(), @d.point()) }

// Moves the curve onto a grid of 4 by 4, where most curves have a special case of some kind.
pub fn GridCubic.cramped(self) -> Cubic {
  p = [@a, @b, @c, @d].map(at => point(F64(Int(at.x).floor_mod(4)), F64(Int(at.y).floor_mod(4))))
  cubic(p[0] * 40.0, p[1] * 40.0, p[2] * 40.0, p[3] * 40.0)
}

pub fn cubic(start: Point, first_handle: Point, second_handle: Point, end: Point) -> Cubic {
  Cubic { start, first_handle, second_handle, end }
}
