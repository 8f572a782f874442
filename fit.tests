import ./helpers { GridCubic, GridPoint, cubic, cubic_of, mapped }
import ./model { direction_error, distance, peak_error, sampled_error, tangents_meet, turn }
import ./outline { point }

type FewPieces = Int where 1 <= it <= 12

const quarter_circle = cubic(point(100, 0), point(100, 56), point(56, 100), point(0, 100))

fn Fit.all_pass(self, count: Count) -> Bool {
  every index in 0..count { @piece_passes(count, index) }
}

test "one piece has its handle where the tangents cross" {
  fit = Fit(quarter_circle, 10.0)
  expect fit.handles(1) == [point(100, 100)]
  expect fit.all_pass(1)
  expect not Fit(quarter_circle, 1.0).all_pass(1)
}

test "two pieces have their handles on the tangents" {
  expect Fit(quarter_circle, 1.0).handles(2) == [point(100, 42), point(42, 100)]
}

test "one piece can't follow tangents that don't meet, whatever the tolerance" {
  curve = each(
    cubic(point(0, 0), point(0, 10), point(10, 10), point(10, 0)),  // An arch.
    cubic(point(0, 0), point(5, 5), point(5, -5), point(10, 0)),  // An S.
    cubic(point(0, 0), point(-5, 10), point(15, 10), point(10, 0)),  // A bulb.
    cubic(point(0, 0), point(10, 10), point(-10, 10), point(0, 0)),  // A loop.
    cubic(point(0, 0), point(1, 3), point(9, 4), point(3, 9)),  // It starts out toward its end.
    cubic(point(0, 0), point(120, 80), point(120, 0), point(120, 80)),  // So does this.
    cubic(point(0, 0), point(0, 40), point(0, 0), point(120, 40)),  // It arrives from its start.
  )

  expect not Fit(curve, 1e9).all_pass(1)
  expect Fit(curve, 1e9).all_pass(2)
}

test "a straight curve can be one piece, wherever its handles are" {
  (start, end) = (point(0.1, 0.7), point(30.3, 11.9))
  (first, second) = each((0.0, 1.0), (0.0, 0.1), (0.9, 1.0), (0.3, 0.6), (1.5, 1.5), (99.0, -98.0))
  curve = cubic(start, start.mix(end, first), end.mix(start, 1.0 - second), end)
  fit = Fit(curve, 1000.0)
  expect fit.all_pass(1)
  expect direction_error(curve, fit.handles(1)) < 1e-9
}

test "a quadratic in disguise gets its handle back" (a: GridPoint, b: GridPoint, c: GridPoint) {
  shift = each(point(0, 0), point(5e6, -3e7))
  (start, handle, end) = (a.point() + shift, b.point() + shift, c.point() + shift)
  if handle == start or handle == end { return }  // No handle there could show a direction.
  fit = Fit(Cubic.of_quadratic(start, handle, end), 1e-4)
  expect fit.all_pass(1)
  expect distance(fit.handles(1)[0], handle) < 1e-4
}

test "tangents that cross very near an endpoint give the same handle in either direction" {
  (start, crossing, end) = (point(-900, 700), point(0.000_03, 0.000_01), point(0, 0))
  curve = Cubic.of_quadratic(start, crossing, end)
  expect Fit(curve, 1.0).all_pass(1)
  expect Fit(curve, 1.0).handles(1) == Fit(curve.reversed(), 1.0).handles(1)
}

test "a curve that's just a point stays there" {
  dot = point(3, 4)
  count = each(1..5)
  fit = Fit(cubic(dot, dot, dot, dot), 0.001)
  expect fit.all_pass(count)
  expect fit.handles(count) == List.filled(count, dot)
}

test "a handle on its endpoint, or a hair from it, still gives a direction" {
  start = point(100, 200)
  handle = each(start, point(100.0.nextafter(101.0), 200))
  curve = cubic(start, handle, point(150, 300), point(300, 300))
  expect direction_error(curve, Fit(curve, 1.0).handles(each(2..9))) < 1e-9
}

test "a handle is moved off its endpoint by at most an eighth of the tolerance" (
  grid: GridCubic,
  size: u8,
) {
  [start, _, handle, end] = grid.cubic().points()
  (count, tolerance) = (each(1, 2, 3, 12), 0.001 * 1.06.powi(size))

  // A lone handle is only sure to need moving if both of the cubic's are on the endpoint.
  curve = cubic(start, start, if count == 1 { start } else { handle }, end)
  if curve.is_point() { return }  // A point has no direction to move it in.
  forward = Fit(curve, tolerance).handles(count)
  backward = Fit(curve.reversed(), tolerance).handles(count)
  for moved in [forward[0], backward[count - 1]] {
    expect 0.0 < distance(moved, start) <= tolerance / 8.0 + 1e-13
  }
}

test "a count passes if its pieces are close enough" (grid: GridCubic, count: FewPieces, size: u8) {
  (curve, tolerance) = (grid.cubic(), 0.01 * 1.05.powi(size))
  fit = Fit(curve, tolerance)
  handles = fit.handles(count)
  if fit.all_pass(count) {
    expect sampled_error(curve, handles) <= tolerance
    expect direction_error(curve, handles) < 1e-9
  } else if count > 1 or tangents_meet(curve) {
    expect peak_error(curve, handles) > tolerance * 0.9999
  }
}

fn expect_sharp_verdicts(curve: Cubic, count: Count) {
  // A handle may move with the tolerance, so this homes in on one that equals the error.
  var critical = 1.0
  for _ in 0..6 {
    critical = max(peak_error(curve, Fit(curve, critical).handles(count)), 0.01)
  }

  for tolerance in [critical * 0.9998, critical * 1.0002] {
    fit = Fit(curve, tolerance)
    expect fit.all_pass(count) == (peak_error(curve, fit.handles(count)) <= tolerance)
  }
}

test "a count starts to pass just where the tolerance reaches its error" (grid: GridCubic) {
  (curve, count) = (each(grid.cubic(), grid.cramped()), each(1, 2, 3, 7))
  if count > 1 or tangents_meet(curve) { expect_sharp_verdicts(curve, count) }
}

test "every curve on a small grid is one piece if it can be" {
  spots = List.filled_by(16, i => point(F64(i % 4), F64(i / 4)) * 40.0)
  for start in [spots[0], spots[1], spots[5]] {  // The other starts mirror these.
    for i in 0..16 * 16 * 16 {
      curve = cubic(start, spots[i % 16], spots[i / 16 % 16], spots[i / 256])
      expect Fit(curve, 1e6).all_pass(1) == tangents_meet(curve)
      if tangents_meet(curve) { expect_sharp_verdicts(curve, 1) }
    }
  }
}

test "rounding never takes a passing count beyond the tolerance" (grid: GridCubic) {
  // Floats are 1/4096 apart out here. Moving the handles back is exact, so their error can be
  // measured near the origin, where the test's own rounding is far smaller.
  shift = point(1.5e12, -1.3e12)
  (far, count) = (mapped(grid.cubic(), corner => corner + shift), each(2, 3, 7))

  // This finds the tightest tolerance at which the count passes.
  var low = finest_tolerance(far), high = 1e4
  for _ in 0..50 {
    middle = (low + high) / 2.0
    if Fit(far, middle).all_pass(count) { high = middle } else { low = middle }
  }

  handles = Fit(far, high).handles(count).map(handle => handle - shift)
  expect Fit(far, high).all_pass(count)
  expect peak_error(grid.cubic(), handles) <= high
}

// Expects a whole handle to be the plain one rounded, or if that won't do, to be the neighbor of
// its endpoint that turns the end least.
fn expect_best_placed(handle: Point, plain: Point, endpoint: Point, others: [Point]) {
  rounded = plain.map(F64.round_half_ceiling)
  if rounded != endpoint and [rounded.x, rounded.y].all(n => -16384.0 <= n <= 16383.0) {
    expect handle == rounded
    return
  }

  around = List.filled_by(9, i => endpoint + point(F64(i % 3 - 1), F64(i / 3 - 1)))
  neighbors = around.filter(at => at != endpoint)
  expect neighbors.min_by(at => turn(endpoint, others, at)) == handle
}

test "a whole handle that has to move turns its end as little as it can" (grid: GridCubic) {
  // The start's own handle is on it or near it. At the grid's corner, a loose tolerance can push
  // the new one out of range.
  [a, b, c, d] = grid.cubic().points()
  (shift, tolerance) = each((point(0, 0), 1.0), (point(16382, -16383) - a, 1e5))
  p = [a, a.mix(b, each(0.0, 0.002, 0.01)), c, d].map(at => {
    (at + shift).map(n => n.clamp(-16384.0, 16383.0))
  })

  (curve, count) = (cubic_of(p), each(2, 3, 9))
  if curve.is_point() { return }  // A point has no direction to keep.
  for (facing, index) in [(curve, 0), (curve.reversed(), count - 1)] {
    handle = Fit(facing, tolerance, :whole).handles(count)[index]
    expect_best_placed(handle, Fit(facing, tolerance).handles(count)[index], p[0], p[1..])
  }
}
