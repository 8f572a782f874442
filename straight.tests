import random
import ./helpers { GridCubic, cubic, mapped }
import ./model { is_exactly_straight, should_be_lines }
import ./outline { point }

test "every cubic on a small grid is judged exactly" {
  spots = List.filled_by(25, i => point(F64(i % 5 - 2), F64(i / 5 - 2)))
  start = spots[each(0..25)]
  for end in spots {
    for curve in spots.flat_map(a => spots.map(b => cubic(start, a, b, end))) {
      expect is_straight(curve) == is_exactly_straight(curve)
    }
  }
}

fn whole_point(edit rng: random.Rng, reach: Int) -> Point {
  point(F64(rng.below(2 * reach + 1) - reach), F64(rng.below(2 * reach + 1) - reach))
}

test "whole handles on a long line, or next to it, are judged exactly" (seed: u16) {
  var rng = random.new(seed)
  for steps in 1..100 {
    (start, stride) = (whole_point(edit rng, 16383), whole_point(edit rng, 32767 / steps))
    end = start + stride * F64(steps)
    on_line = start + stride * F64(rng.below(steps + 1))
    nudged = start + stride * F64(rng.below(steps + 3) - 1) + whole_point(edit rng, 1)
    for curve in [cubic(start, on_line, nudged, end), cubic(start, nudged, on_line, end)] {
      expect is_straight(curve) == is_exactly_straight(curve)
    }
  }
}

test "the slightest bend that TrueType's grid can hold isn't straight" {
  // The handle is 0.00002 units off the line.
  (start, handle, end) = (point(-16384, -16384), point(16382, 16381), point(16383, 16382))
  curve = cubic(start, start, handle, end)
  expect not is_straight(each(curve, curve.reversed()))
}

test "the judgment is the same at any scale" (grid: GridCubic) {
  curve = each(grid.cubic(), grid.cramped())
  scale = 1.0.ldexp(each(-1074, -600, -3, 600, 989))
  expect is_straight(mapped(curve, corner => corner * scale)) == is_exactly_straight(curve)
}

test "along an axis, the least step off the line or past an end is only rounding" {
  (start, end) = (point(0.1, 0.7), point(1e300, 0.7))
  (handle, expected) = each(
    (point(0.3, 0.7), true),
    (point(9e299, 0.7.nextafter(1.0)), true),
    (point(0.1.nextafter(0.0), 0.7), true),
    (point(9e299, 1.1e286), false),
    (point(-1.1e286, 0.7), false),
  )

  is_vertical = each(false, true)
  level = cubic(start, handle, end, end)
  curve = if is_vertical { mapped(level, at => point(at.y, at.x)) } else { level }
  expect is_straight(each(curve, curve.reversed())) == expected
}

test "a handle is on the line within 1e-15 of the size, and off it beyond 1e-14" (seed: u16) {
  // Every point is whole and under 2^53, and so is exact. The edge is short or long beside them.
  var rng = random.new(seed)
  scale = 1.0.ldexp(each(-1074, -50, 0, 900))
  for _ in 0..20 {
    (start, stride) = (whole_point(edit rng, 1 << 51), whole_point(edit rng, 1 << rng.below(49)))
    if stride == point(0, 0) { continue }
    (end, on_line) = (start + stride * 15.0, start + stride * F64(rng.below(16)))
    size = max(start.max_abs_component(), end.max_abs_component())

    // Made whole, `near` only gets shorter, and `along` has room to spare.
    near = (point(1, 0).rotate(whole_point(edit rng, 99).normalize_or_zero()) * (1e-15 * size)).map(
      F64.trunc
    )
    along = stride.normalize_or_zero() * (1e-14 * size + 1.5)
    tries = [
      (on_line + near, true),
      (start + near, true),
      (end + near, true),
      (on_line + along.perpendicular().map(F64.round), false),
      (on_line - along.perpendicular().map(F64.round), false),
      (start - along.map(F64.round), false),
      (end + along.map(F64.round), false),
    ]

    for (handle, expected) in tries {
      curve = mapped(cubic(start, on_line, handle, end), at => at * scale)
      expect is_straight(curve) == expected and is_straight(curve.reversed()) == expected
    }
  }
}

fn share_a_direction(a: Cubic, b: Cubic) -> Bool {
  Measurements.of(a).overlap(Measurements.of(b)).has_direction()
}

fn share_a_spacing(a: Cubic, b: Cubic) -> Bool {
  Measurements.of(a).overlap(Measurements.of(b)).has_spacing()
}

test "the least difference in direction or spacing that TrueType's grid can hold counts" {
  // The two directions differ by 5e-10 radians, and the two spacings by 9e-10.
  corner = point(-16384, -16384)
  (far, near) = (point(16383, 16382), point(16382, 16381))
  (a, b) = (cubic(corner, corner, far, far), cubic(corner, corner, corner, near))
  expect not share_a_direction(a, b) and not should_be_lines([a, b])

  across = cubic(corner, corner, point(16382, -16384), point(16383, -16384))
  up = cubic(corner, corner, point(-16384, 16381), point(-16384, 16382))
  expect not share_a_spacing(across, up) and not should_be_lines([across, up])
}

test "two variants agree if they differ by no more than their blurs together" {
  // The blurs are 5e-15 and 5e-12, since the second edge is a thousandth as long as it's far out.
  (gap, expected) = each((4.8e-12, true), (5.2e-12, false))
  long = cubic(point(0, 0), point(0, 0), point(500, 0), point(1000, 0))
  (start, end) = (point(999, 0), point(1000, 0))
  expect share_a_direction(long, cubic(start, start, start, point(1000, gap))) == expected
  expect share_a_spacing(long, cubic(start, start, point(999.5 + gap, 0), end)) == expected
}
