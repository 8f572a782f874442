// Why a count that passes in whole units has its handles on the grid, and keeps the directions.
part of fit

import ../promises/truetype_points { is_on_grid, is_within_grid_limits, keeps_end, obeys_grid }

pub proof fn passing_obeys_grid(curve: Cubic, tolerance: F64, count: Count) {
  require points_within(curve, 16384.0)
  require every index in 0..count { Fit(curve, tolerance, :whole).piece_passes(count, index) }
  claim obeys_grid(curve, Fit(curve, tolerance, :whole).handles(count))

  fit = Fit(curve, tolerance, :whole)
  handles = fit.handles(count)
  prove every index in 0..count { is_on_grid(handles[index]) }

  prove fit.piece_passes(count, 0) and fit.piece_passes(count, count - 1)
  if not curve.is_point() {
    Cubic { start, first_handle, second_handle, end } = curve
    heading_keeps_end(handles[0], start, first_handle, second_handle, end)

    // The end is the start of the same curve, run backward.
    heading_keeps_end(handles[count - 1], end, second_handle, first_handle, start)
  }
}

proof fn heading_keeps_end(
  handle: Point,
  endpoint: Point,
  first: Point,
  second: Point,
  third: Point,
) {
  require coordinates_within(handle, 16384.0),
    coordinates_within(endpoint, 16384.0),
    coordinates_within(first, 16384.0),
    coordinates_within(second, 16384.0),
    coordinates_within(third, 16384.0)
  require grid.keeps_heading(endpoint, heading_from(endpoint, first, second, third), handle)
  claim keeps_end(handle, endpoint, first, second, third)
}

// With the claim that no smaller count passes, this is why whole units take no more pieces than
// fractional ones, wherever plain rounding would do.
pub proof fn plain_rounding_is_tried(curve: Cubic, tolerance: F64, count: Count, index: Size) {
  require index < count

  spec plain = Fit(curve, tolerance).handles(count)[index]
  spec rounded = Point { x: plain.x.round_half_ceiling(), y: plain.y.round_half_ceiling() }
  claim if is_within_grid_limits(rounded)
      and (index > 0 or rounded != curve.start)
      and (index < count - 1 or rounded != curve.end) {
    identical(Fit(curve, tolerance, :whole).handles(count)[index], rounded)
  }
}
