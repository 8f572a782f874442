// One cubic's error and end directions in fractional units, at the limits of floats.
import matchingcurves { Point, convert, point }
import ../helpers {
  Cubic, GridCubic, GridPoint, cubic, cubic_of, curve_keeper, lone, mapped, new_handles, origin,
}
import ../model {
  direction_error, distance, distance_to_line, expect_directions_kept, largest_coordinate,
  sampled_error,
}

// Returns the handles that a cubic gets when it has to stay a curve. By itself it has to get the
// same ones, unless it's straight to within README.md's limit and becomes a line.
fn curve_handles(curve: Cubic, tolerance: F64) -> List<Point> {
  handles = new_handles([curve, curve_keeper], tolerance, is_closed: false)[0]
  expect not handles.is_empty()
  alone = convert(lone(curve, is_closed: false), tolerance).contours[0].segments
  if alone != [:quadratic(handles, curve.end)] {
    expect alone == [:line(curve.end)]
    unit = mapped(curve, at => at / largest_coordinate(curve))
    for at in [unit.first_handle, unit.second_handle] {
      expect distance_to_line(at, unit.start, unit.end) <= 1e-14
    }
  }

  handles
}

test "any floats are refused or fitted" (points: [Point; 4], tolerance: F64) {
  set_time_limit(120s)
  curve = cubic_of(points)
  handles = curve_handles(curve, tolerance) catch _ {
    sizes = points.flat_map(p => [p.x.abs(), p.y.abs()]) + [1e-300]
    expect not tolerance.is_finite()
      or sizes.any(size => not (size <= 1e300 and tolerance >= size * 6e-14))

    return
  }

  expect sampled_error(curve, handles) <= tolerance
  expect_directions_kept(curve, handles, tolerance)
}

test "the bound and the directions hold at any size and position" (
  grid: GridCubic,
  size: i8,
  shift: GridPoint,
  fine: u8,
) {
  scale = 1.0.ldexp(Int(size) * 7) * 1.1
  offset = shift.point() * each(0.0, 1e3, 1e8)
  curve = mapped(each(grid.cubic(), grid.cramped()), corner => (corner + offset) * scale)
  tolerance = 0.001 * 1.05.powi(fine) * scale
  handles = curve_handles(curve, tolerance)
  expect sampled_error(curve, handles) <= tolerance
  expect_directions_kept(curve, handles, tolerance)
}

test "a nearly straight curve keeps its directions, at any size and position" {
  scale = each(1e-200, 1.0, 1e200)
  offset = point(0.7, -0.9) * each(0.0, 1e3, 1e6, 1e9, 1e12)
  (first_side, second_side) = each((1.0, -1.0), (1.0, 0.0), (0.0, 1.0), (1.0, 3.0))
  (along, across) = (point(8, 6), point(-6, 8))
  for step in 0..200 {
    bend = across * 0.85.powi(step)
    drawn = cubic(origin, along + bend * first_side, along * 2 + bend * second_side, along * 3)
    curve = mapped(drawn, corner => (corner + offset) * scale)
    handles = curve_handles(curve, 20.0 * scale)
    expect_directions_kept(curve, handles, 20.0 * scale)
  }
}

test "an end with no handle of its own turns more as the tolerance gets finer" {
  (tolerance, most) = each((1.0, 1e-12), (1e-6, 2e-7), (1e-9, 2e-4))
  curve = cubic(point(700, 900), point(700, 900), point(813, 951), point(1000, 1000))
  handles = curve_handles(curve, tolerance)
  expect direction_error(curve, handles) < most
  expect_directions_kept(curve, handles, tolerance)
}

test "a straight curve's lone handle is kept off its end, as it is off its start" {
  (far, handle, bare) = (point(0, 0), point(20, 40), point(30, 60))
  curve = each(cubic(bare, bare, handle, far), cubic(far, handle, bare, bare))
  handles = curve_handles(curve, 1.0)
  expect handles.size == 1
  expect (distance(handles[0], bare) - 0.125).abs() < 1e-12
}

test "no straight curve has a handle left right beside an endpoint" (
  from: GridPoint,
  step: GridPoint,
) {
  // Each handle may be behind, on, between or beyond the endpoints.
  (start, stride, tolerance) = (from.point(), step.point(), each(0.5, 1e4))
  (end, room) = (start + stride * 6.0, stride.max_abs_component() * 6.0)
  for first in -2..=8 {
    for second in -2..=8 {
      curve = cubic(start, start + stride * F64(first), start + stride * F64(second), end)
      handles = curve_handles(curve, tolerance)
      least = min(tolerance, room / F64(handles.size)) / 8.0 - 1e-12
      expect distance(handles[0], start) >= least
      expect distance(handles[handles.size - 1], end) >= least
    }
  }
}

test "a straight curve with a handle on its endpoint is one piece at a fine tolerance too" {
  (start, handle, end) = (point(700, 900), point(813, 951), point(1039, 1053))
  tolerance = each(1.0, 1e-4, 1e-6, 1e-9)
  expect curve_handles(cubic(start, start, handle, end), tolerance).size == 1
}

test "a curve that's all but a quadratic is one piece, however fine the tolerance" (
  from: GridPoint,
  toward: GridPoint,
  step: GridPoint,
  fine: u8,
) {
  start = from.point() * 9.0
  end = start + step.point() * 3.0
  tolerance = 1e-9 * 1.08.powi(fine)

  // The quadratic's handle is on its start, or some tolerances away. Unless it's on the start, the
  // cubic's other handle also slides a little along its tangent.
  (reach, slide) = each((0.0, 0.0), (0.2, 0.0), (0.2, 0.1), (3.0, 0.1), (1e3, 0.1))
  handle = start + toward.point().normalize_or_zero() * (reach * tolerance)
  first = start + (handle - start) * 2.0 / 3.0
  second = end + (handle - end) * 2.0 / 3.0 + (handle - end).normalize_or_zero() * slide * tolerance
  curve = each(cubic(start, first, second, end), cubic(end, second, first, start))

  handles = curve_handles(curve, tolerance)
  expect handles.size == 1
  expect sampled_error(curve, handles) <= tolerance
  expect_directions_kept(curve, handles, tolerance)
}

test "a curve that's only some floats wide keeps its directions, alone or beside a large one" {
  (spot, spacing) = (point(700, 900), 700.0.nextafter(701.0) - 700.0)
  wave = cubic(origin, point(1, 1), point(2, -1), point(3, 0))
  (speck, large) = (mapped(wave, at => spot + at * spacing), mapped(wave, at => at * 1000.0))
  handles = new_handles([speck, each(large, speck), curve_keeper], 1.0, is_closed: false)[0]
  expect direction_error(speck, handles) <= 0.04
}

test "the bound and the directions hold as a curve shrinks to nothing" (
  grid: GridCubic,
  at: GridPoint,
) {
  scale = each(F64.smallest_normal(), 1.1, 1e200)
  tolerance = scale * each(8e-12, 1.0)
  drawn = each(grid.cubic(), grid.cramped())
  for halvings in 36..58 {
    curve = mapped(drawn, corner => (at.point() + corner * 0.5.powi(halvings)) * scale)
    handles = curve_handles(curve, tolerance)
    expect sampled_error(curve, handles) <= tolerance
    expect_directions_kept(curve, handles, tolerance)
  }
}
