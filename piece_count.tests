import ./cubic as geometry { Cubic }
import ./fit { finest_tolerance }
import ./helpers { GridCubic, cubic, direction_error, peak_error, sampled_error, tangents_meet }
import ./outline { point }

fn count_for(curves: [Cubic], tolerance: F64) -> Count {
  smallest_count(curves.map(curve => Fit(curve, tolerance)))
}

fn quarter_circle(radius: F64) -> Cubic {
  near = radius * 0.5523
  cubic(point(radius, 0), point(radius, near), point(near, radius), point(0, radius))
}

test "a finer tolerance takes more pieces" {
  // By hand: the curve's cubic coefficient is 485.2 long, and an end piece is off by 27/128 of that
  // over the cube of the count, or by 4/27 of it if there are just two pieces.
  counts = [100.0, 10.0, 1.0, 0.1, 0.001].map(limit => count_for([quarter_circle(1000.0)], limit))
  expect counts == [1, 2, 5, 11, 47]
}

test "the variant that needs the most pieces sets the count, wherever it's listed" {
  (small, large) = (quarter_circle(10.0), quarter_circle(1000.0))
  expect count_for([small], 1.0) == 1
  expect count_for([small, large], 1.0) == 5 and count_for([large, small], 1.0) == 5
}

test "one piece fewer would be too far off" (a: GridCubic, others: [GridCubic; 2], size: u8) {
  curves = [a.cubic(), others[0].cubic(), others[1].cubic()]
  tolerance = 0.02 * 1.04.powi(size)
  count = count_for(curves, tolerance)
  for curve in curves {
    handles = Fit(curve, tolerance).handles(count)
    expect sampled_error(curve, handles) <= tolerance
    expect direction_error(curve, handles) < 1e-9
  }

  if count > 1 and curves.all(curve => tangents_meet(curve)) {
    errors = curves.map(curve => peak_error(curve, Fit(curve, tolerance).handles(1)))
    expect errors.any(error => error > tolerance * 0.9999)
  }

  for fewer in 2..count {
    errors = curves.map(curve => sampled_error(curve, Fit(curve, tolerance).handles(fewer)))
    expect errors.any(error => error > tolerance * 0.999)  // The samples may just miss the peak.
  }
}

test "the wildest curves are fitted at their finest tolerance, at any scale" {
  set_time_limit(120s)
  corner = point(1, 1) * each(1e-320, 1e-300, 1.0, 1e300)
  curve = each(cubic(corner, -corner, corner, -corner), cubic(corner, -corner, corner, corner))
  tolerance = finest_tolerance(curve)
  count = count_for([curve], tolerance)
  expect count < 50_000
  expect sampled_error(curve, Fit(curve, tolerance).handles(count)) <= tolerance
}

test "a speck that's lost in rounding never raises another variant's count" (grid: GridCubic) {
  (spot, size) = (point(1e12, -7e11), each(1e-6, 1e-4))  // Floats are about 1e-4 apart there.
  p = grid.cubic().points().map(corner => spot + corner * size)
  speck = cubic(p[0], p[1], p[2], p[3])
  (large, tolerance) = (quarter_circle(1e5), finest_tolerance(speck))
  expect count_for([speck, large], tolerance) == count_for([large], tolerance)
}
