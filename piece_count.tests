import random
import ./cubic as geometry { Cubic }
import ./helpers { GridCubic, cubic, cubic_of, mapped }
import ./model { direction_error, peak_error, sampled_error, suits_truetype, tangents_meet }
import ./outline { Point, point }
import ./rounding { finest_tolerance }

fn count_for(curves: [Cubic], tolerance: F64) -> Count {
  smallest_count(curves.map(curve => Fit(curve, tolerance)))
}

fn quarter_circle(radius: F64) -> Cubic {
  near = radius * 0.5523
  cubic(point(radius, 0), point(radius, near), point(near, radius), point(0, radius))
}

test "a finer tolerance takes more pieces" {
  // By hand: the curve's cubic coefficient is 485.2 long, and an end piece is off by 27/128 of that
  // over the cube of the count, or by 4/27 of it if there are just two pieces.
  counts = [100.0, 10.0, 1.0, 0.1, 0.001].map(limit => count_for([quarter_circle(1000.0)], limit))
  expect counts == [1, 2, 5, 11, 47]
}

test "the variant that needs the most pieces sets the count, wherever it's listed" {
  (small, large) = (quarter_circle(10.0), quarter_circle(1000.0))
  expect count_for([small], 1.0) == 1
  expect count_for([small, large], 1.0) == 5 and count_for([large, small], 1.0) == 5
}

test "one piece fewer would be too far off" (a: GridCubic, others: [GridCubic; 2], size: u8) {
  curves = [a.cubic(), others[0].cubic(), others[1].cubic()]
  tolerance = 0.02 * 1.04.powi(size)
  count = count_for(curves, tolerance)
  for curve in curves {
    handles = Fit(curve, tolerance).handles(count)
    expect sampled_error(curve, handles) <= tolerance
    expect direction_error(curve, handles) < 1e-9
  }

  if count > 1 and curves.all(curve => tangents_meet(curve)) {
    errors = curves.map(curve => peak_error(curve, Fit(curve, tolerance).handles(1)))
    expect errors.any(error => error > tolerance * 0.9999)
  }

  for fewer in 2..count {
    errors = curves.map(curve => sampled_error(curve, Fit(curve, tolerance).handles(fewer)))
    expect errors.any(error => error > tolerance * 0.999)  // The samples may just miss the peak.
  }
}

test "the wildest curves are fitted at their finest tolerance, at any scale" {
  set_time_limit(120s)
  corner = point(1, 1) * each(1e-320, 1e-300, 1.0, 1e300)
  curve = each(cubic(corner, -corner, corner, -corner), cubic(corner, -corner, corner, corner))
  tolerance = finest_tolerance(curve)
  count = count_for([curve], tolerance)
  expect count < 50_000
  expect sampled_error(curve, Fit(curve, tolerance).handles(count)) <= tolerance
}

test "a speck that's lost in rounding never raises another variant's count" (grid: GridCubic) {
  (spot, size) = (point(1e12, -7e11), each(1e-6, 1e-4))  // Floats are about 1e-4 apart there.
  speck = mapped(grid.cubic(), corner => spot + corner * size)
  (large, tolerance) = (quarter_circle(1e5), finest_tolerance(speck))
  expect count_for([speck, large], tolerance) == count_for([large], tolerance)
}

// Returns the count in whole units, having checked each curve's handles against the rules.
fn checked_whole_count(curves: [Cubic], tolerance: F64) -> Count {
  count = smallest_count(curves.map(curve => Fit(curve, tolerance, :whole)))
  for curve in curves {
    handles = Fit(curve, tolerance, :whole).handles(count)
    expect suits_truetype(curve, handles)
    expect sampled_error(curve, handles) <= tolerance
  }

  count
}

// Scales a curve, and rounds its endpoints but not its handles.
fn resized(curve: Cubic, scale: F64) -> Cubic {
  scaled = mapped(curve, corner => corner * scale)
  Cubic { ..scaled, start: scaled.start.map(F64.round), end: scaled.end.map(F64.round) }
}

test "in whole units, no smaller count would do" (family: [GridCubic; 2], size: u8) {
  scale = each(0.01, 0.13, 1.0, 7.3)
  curves = [resized(family[0].cubic(), scale), resized(family[1].cramped(), scale)]
  tolerance = each(1.0, 1.02.powi(size))
  for fewer in 1..checked_whole_count(curves, tolerance) {
    expect curves.any(curve => {
      handles = Fit(curve, tolerance, :whole).handles(fewer)
      not suits_truetype(curve, handles) or peak_error(curve, handles) > tolerance * 0.9999
    })
  }
}

test "whole units cost no pieces if plain rounding would do" (grid: GridCubic, size: u8) {
  curve = resized(each(grid.cubic(), grid.cramped()), each(0.05, 0.3, 1.0, 7.3))
  tolerance = each(1.0, 1.02.powi(size))
  count = count_for([curve], tolerance)
  rounded = Fit(curve, tolerance).handles(count).map(at => at.map(F64.round_half_ceiling))
  if suits_truetype(curve, rounded) and peak_error(curve, rounded) < tolerance * 0.999 {
    expect checked_whole_count([curve], tolerance) <= count
    expect Fit(curve, tolerance, :whole).handles(count) == rounded
  }
}

test "every curve in a tiny box is fitted in whole units, all at one count" {
  set_time_limit(120s)
  spots = [-1.0, -0.3, 0.0, 1e-320, 1.0]
  handles = spots.flat_map(x => spots.map(y => point(x, y)))
  end = each(point(0, 0), point(1, 0), point(-1, 1), point(1, 2))
  curves = handles.flat_map(a => handles.map(b => cubic(point(0, 0), a, b, end)))
  for curve in curves { _ = checked_whole_count([curve], 1.0) }
  expect checked_whole_count(curves, 1.0) == 6
}

fn near_an_edge(edit rng: random.Rng) -> Point {
  spots = [-16384.0, -16383.6, -16383.0, 0.0, 16380.0, 16382.0, 16382.5, 16383.0]
  point(spots[rng.below(spots.size)], spots[rng.below(spots.size)])
}

test "huge curves along the grid's edges are fitted inside it, many at a time" (seed: u8) {
  set_time_limit(120s)
  var rng = random.new(seed)
  curves = List.filled_by(8, _ => {
    resized(cubic_of(List.filled_by(4, _ => near_an_edge(edit rng))), 1.0)
  })

  expect checked_whole_count(curves, each(1.0, 50.0, F64.max_value())) < 400
}

test "diagonal steps pass at a tolerance of 1, however many variants need them" {
  set_time_limit(120s)

  // A step is farthest off where the handle after it rounds outward too. Of these short handles and
  // sharp bends, some do at nearly every count.
  (start, end) = (point(0, 0), point(16383, -16384))
  lengths = List.filled_by(40, i => if i == 0 { 1e-9 } else { 1.2.powi(i) })
  bends = [-16384.0, -5000.0, -900.0, 30.0, 2000.0, 16383.0]
  way = each(1.0, -1.0)
  curves = lengths.flat_map(length => bends.map(bend => {
    cubic(start, point(length, length) * way, point(bend, bend), end)
  }))

  count = smallest_count(curves.map(curve => Fit(curve, 1.0, :whole)))
  expect count < 2000
  for curve in curves {
    handles = Fit(curve, 1.0, :whole).handles(count)
    expect suits_truetype(curve, handles) and sampled_error(curve, handles, 6) <= 1.0
  }
}

test "a loose tolerance doesn't push a short handle off the grid" {
  curve = cubic(point(16382, 0), point(16383, 0), point(0, 9000), point(-16000, 9000))
  expect checked_whole_count([each(curve, curve.reversed())], 1e5) <= 2
}

test "a single point stays one, whatever the count" {
  spot = point(-7, 16383)
  dot = cubic(spot, spot, spot, spot)
  count = each(1, 2, 5)
  expect checked_whole_count([dot], 1.0) == 1
  expect Fit(dot, 1.0, :whole).handles(count) == List.filled(count, spot)
}
