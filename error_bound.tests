import ./helpers { GridCubic, cubic, origin }
import ./model { cubic_at, distance }
import ./outline { point }

const at_rest = cubic(origin, origin, origin, origin)

test "the bound agrees with the farthest of many samples" (one: GridCubic, other: GridCubic) {
  (a, b) = (one.cubic(), other.cubic())
  var farthest = 0.0
  for step in 0..=1000 {
    t = F64(step) / 1000.0
    farthest = max(farthest, distance(cubic_at(a, t), cubic_at(b, t)))
  }

  // On this grid, the distance between two samples exceeds them both by less than 0.002.
  expect stays_within(a, b, farthest + 0.002)
  if farthest > 0.0 { expect not stays_within(a, b, farthest * (1.0 - 1e-9)) }
}

test "a peak that no halving lands on is measured closely, at any scale" {
  // This is 27t(1 - t)², which peaks at 4 when t is a third.
  scale = each(1e-300, 1.0, 1e299)
  bump = cubic(origin, point(0, 9) * scale, origin, origin)
  curve = each(bump, bump.reversed())
  expect stays_within(curve, at_rest, 4.000_000_001 * scale)
  expect not stays_within(curve, at_rest, 3.999_999_999 * scale)
}

test "curves that meet at both ends and in the middle may still be far apart" {
  wave = cubic(origin, point(0, 100), point(0, -100), origin)
  expect not stays_within(wave, at_rest, 28.8)
  expect stays_within(wave, at_rest, 28.9)
}

test "a handle that isn't finite never passes" {
  bad = point(each(F64.nan(), F64.infinity()), 0)
  expect not stays_within(cubic(origin, bad, origin, origin), at_rest, F64.max_value())
}
