import ./helpers { GridCubic, GridPoint, cubic }
import ./model { cubic_at, distance, quadratic_at }
import ./outline { point }

fn fraction(n: u8) -> F64 { F64(n) / 255.0 }

test "a part traces the curve between its parameters" (grid: GridCubic, a: u8, b: u8, at: u8) {
  curve = grid.cubic()
  (from, to, t) = (fraction(a), fraction(b), fraction(at))
  expected = cubic_at(curve, from + (to - from) * t)
  expect distance(cubic_at(curve.part(from, to), t), expected) < 1e-12
}

test "the halves are the parts on each side of the middle" (grid: GridCubic) {
  curve = grid.cubic()
  expect curve.halves() == (curve.part(0.0, 0.5), curve.part(0.5, 1.0))
}

test "a quadratic is the same curve as a cubic" (a: GridPoint, b: GridPoint, c: GridPoint, at: u8) {
  curve = Cubic.of_quadratic(a.point(), b.point(), c.point())
  expected = quadratic_at(a.point(), b.point(), c.point(), fraction(at))
  expect distance(cubic_at(curve, fraction(at)), expected) < 1e-12
}

test "the direction comes from the first control point that isn't on the start" {
  (start, right, up, left) = (point(1, 1), point(5, 1), point(1, 9), point(-2, 1))
  expect cubic(start, right, up, left).start_direction() == point(1, 0)
  expect cubic(start, start, up, left).start_direction() == point(0, 1)
  expect cubic(start, start, start, left).start_direction() == point(-1, 0)
  expect cubic(start, start, start, start).is_point()
  expect cubic(left, up, right, start).reversed().start_direction() == point(1, 0)
}

test "a direction is found at any scale" {
  scale = 1.0.ldexp(each(-1074, -600, 0, 600, 990))
  expect direction(point(0, 0), point(3, 4) * scale) == point(0.6, 0.8)
}
