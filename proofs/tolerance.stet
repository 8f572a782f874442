// Why a piece that passes is within the tolerance of its curve: the two cubics that are compared
// trace the piece and the curve, and the limit is no more than the tolerance.
part of fit

import ../error_bound { are_close }
import ../promises/tolerance { is_close_at, is_ordinary, piece_end }
import ../textbook { coordinates_within, on_cubic, on_quadratic, squared_gap }
import ./disk { nudge }

pub proof fn passing_piece_is_close(
  curve: Cubic,
  tolerance: F64,
  units: Units,
  count: Count,
  index: Size,
  t: F64,
) {
  require is_ordinary(curve, tolerance), index < count, 0.0 <= t <= 1.0
  require Fit(curve, tolerance, units).piece_passes(count, index)
  claim is_close_at(curve, Fit(curve, tolerance, units).handles(count), index, t, tolerance)

  fit = Fit(curve, tolerance, units)
  handles = fit.handles(count)
  start = if index == 0 { curve.start } else { piece_end(handles, index - 1, curve.end) }
  end = piece_end(handles, index, curve.end)
  (from, to) = (F64(index) / F64(count), F64(index + 1) / F64(count))
  is_fraction(index, count)
  is_fraction(index + 1, count)
  limit_is_nearly_tolerance(curve, tolerance, units)
  quadratic_is_close(curve, from, to, start, handles[index], end, fit.error_limit, tolerance, t)
}

proof fn is_fraction(index: Size, count: Count) {
  require index <= count
  claim 0.0 <= F64(index) / F64(count) <= 1.0
}

proof fn limit_is_nearly_tolerance(curve: Cubic, tolerance: F64, units: Units) {
  require is_ordinary(curve, tolerance)
  claim 0.99 * tolerance <= Fit(curve, tolerance, units).error_limit <= tolerance

  prove 1e-5 <= 1e6 * tolerance <= 1e17
  prove points_within(curve, 1e300)
  prove 0.0 <= size_of(curve) <= 1e6 * tolerance

  allowance_is_small(size_of(curve), tolerance)
}

proof fn allowance_is_small(size: F64, tolerance: F64) {
  require 1e-10 <= tolerance <= 1e10, 0.0 <= size <= 1e6 * tolerance
  claim 0.99 * tolerance <= tolerance - rounding_share * tolerance - rounding_share * size
}

proof fn quadratic_is_close(
  curve: Cubic,
  from: F64,
  to: F64,
  start: Point,
  handle: Point,
  end: Point,
  limit: F64,
  tolerance: F64,
  t: F64,
) {
  require is_ordinary(curve, tolerance), 0.99 * tolerance <= limit <= tolerance
  require 0.0 <= from <= 1.0, 0.0 <= to <= 1.0, 0.0 <= t <= 1.0
  require stays_within(Cubic.of_quadratic(start, handle, end), curve.part(from, to), limit)

  spec drawn = on_quadratic(start, handle, end, t)
  spec original = on_cubic(curve, from + (to - from) * t)
  claim squared_gap(drawn, original, tolerance) <= 1.000_02

  (raised, section) = (Cubic.of_quadratic(start, handle, end), curve.part(from, to))
  part_is_bounded(curve, from, to, tolerance)
  check_applies(raised, section, limit, tolerance, t)
  raised_limits_handle(start, handle, tolerance)
  raised_traces_quadratic(start, handle, end, tolerance, t)
  part_traces_curve(curve, from, to, 1e6 * tolerance, t)
  move_both_ends(on_cubic(raised, t), on_cubic(section, t), drawn, original, tolerance)
}

// Restates the claim of `stays_within` in tolerances.
proof fn check_applies(a: Cubic, b: Cubic, limit: F64, tolerance: F64, t: F64) {
  require 1e-10 <= tolerance <= 1e10, 0.99 * tolerance <= limit <= tolerance, 0.0 <= t <= 1.0
  require points_within(b, 1.9e6 * tolerance), stays_within(a, b, limit)
  claim points_within(a, 3e6 * tolerance)
  claim coordinates_within(on_cubic(a, t), 3e7 * tolerance)
    and coordinates_within(on_cubic(b, t), 3e7 * tolerance)
  claim squared_gap(on_cubic(a, t), on_cubic(b, t), tolerance) <= 1.000_005

  prove 1e-11 <= limit and 1.9e6 * tolerance <= 2e6 * limit <= 3e6 * limit <= 3e6 * tolerance
  prove points_within(b, 2e6 * limit)
  prove points_within(a, 3e6 * limit) and are_close(a, b, limit)

  point_is_bounded(a, tolerance, t)
  point_is_bounded(b, tolerance, t)
  larger_unit(on_cubic(a, t) - on_cubic(b, t), limit, tolerance)
}

proof fn point_is_bounded(curve: Cubic, tolerance: F64, t: F64) {
  require 1e-10 <= tolerance <= 1e10, points_within(curve, 3e6 * tolerance), 0.0 <= t <= 1.0
  claim coordinates_within(on_cubic(curve, t), 3e7 * tolerance)
}

proof fn larger_unit(gap: Point, unit: F64, larger: F64) {
  require 1e-11 <= unit <= larger <= 1e10, (gap / unit).length_squared() <= 1.000_004
  claim (gap / larger).length_squared() <= 1.000_005

  prove coordinates_within(gap / unit, 1.1)
  prove coordinates_within(gap, 1e11)
  prove coordinates_within(gap, 1.2 * unit)
  prove 0.0 <= unit / larger <= 1.0

  shrink(gap / unit, unit / larger)
  nudge(gap / unit * (unit / larger), gap / larger, 1.000_004_5, 1e-12)
}

proof fn shrink(point: Point, factor: F64) {
  require coordinates_within(point, 1.1), point.length_squared() <= 1.000_004, 0.0 <= factor <= 1.0
  claim (point * factor).length_squared() <= 1.000_004_5
}

proof fn move_both_ends(a: Point, b: Point, new_a: Point, new_b: Point, tolerance: F64) {
  require 1e-10 <= tolerance <= 1e10,
    coordinates_within(a, 3e7 * tolerance),
    coordinates_within(b, 3e7 * tolerance)
  require coordinates_within(a - new_a, 1e-7 * tolerance),
    coordinates_within(b - new_b, 1e-12 * (1e6 * tolerance))
  require squared_gap(a, b, tolerance) <= 1.000_005
  claim squared_gap(new_a, new_b, tolerance) <= 1.000_02

  prove coordinates_within(new_a, 1e19) and coordinates_within(new_b, 1e19)
  prove coordinates_within(new_a, 4e7 * tolerance) and coordinates_within(new_b, 4e7 * tolerance)
  prove coordinates_within((a - new_a) / tolerance, 1.1e-7)
    and coordinates_within((b - new_b) / tolerance, 1.01e-6)

  (gap, new_gap) = ((a - b) / tolerance, (new_a - new_b) / tolerance)
  gap_moves_with_ends(a, b, new_a, new_b, tolerance)
  moves_add_up(new_gap - gap, (a - new_a) / tolerance, (b - new_b) / tolerance)
  nudge(gap, new_gap, 1.000_005, 1.49e-6)
}

proof fn gap_moves_with_ends(a: Point, b: Point, new_a: Point, new_b: Point, unit: F64) {
  require 1e-10 <= unit <= 1e10,
    coordinates_within(a, 3e7 * unit),
    coordinates_within(b, 3e7 * unit)
  require coordinates_within(new_a, 4e7 * unit), coordinates_within(new_b, 4e7 * unit)

  spec total = (new_a - new_b) / unit - (a - b) / unit
  claim coordinates_within(total, 1e9)
  claim coordinates_within(total + (a - new_a) / unit - (b - new_b) / unit, 3.6e-7)
}

proof fn moves_add_up(total: Point, a: Point, b: Point) {
  require coordinates_within(a, 1.1e-7), coordinates_within(b, 1.01e-6)
  require coordinates_within(total, 1e9), coordinates_within(total + a - b, 3.6e-7)
  claim coordinates_within(total, 1.49e-6)
}

proof fn part_is_bounded(curve: Cubic, from: F64, to: F64, tolerance: F64) {
  require is_ordinary(curve, tolerance), 0.0 <= from <= 1.0, 0.0 <= to <= 1.0
  claim points_within(curve.part(from, to), 1.9e6 * tolerance)

  three_mixes_are_bounded(curve, from, from, tolerance)
  three_mixes_are_bounded(curve, from, to, tolerance)
  three_mixes_are_bounded(curve, to, from, tolerance)
  three_mixes_are_bounded(curve, to, to, tolerance)
}

proof fn three_mixes_are_bounded(curve: Cubic, twice: F64, last: F64, tolerance: F64) {
  require is_ordinary(curve, tolerance), 0.0 <= twice <= 1.0, 0.0 <= last <= 1.0

  spec a = curve.start.mix(curve.first_handle, twice)
  spec b = curve.first_handle.mix(curve.second_handle, twice)
  spec c = curve.second_handle.mix(curve.end, twice)
  claim coordinates_within(a.mix(b, twice).mix(b.mix(c, twice), last), 1.9e6 * tolerance)

  size = 1e6 * tolerance

  // Each level of mixing is allowed a limit that's a fifth larger.
  prove coordinates_within(a, 1.2 * size)
      and coordinates_within(b, 1.2 * size)
      and coordinates_within(c, 1.2 * size) by {
    mix_is_bounded(curve.start, curve.first_handle, twice, size)
    mix_is_bounded(curve.first_handle, curve.second_handle, twice, size)
    mix_is_bounded(curve.second_handle, curve.end, twice, size)
  }

  mix_is_bounded(a, b, twice, 1.2 * size)
  mix_is_bounded(b, c, twice, 1.2 * size)
  mix_is_bounded(a.mix(b, twice), b.mix(c, twice), last, 1.2 * (1.2 * size))
  prove 1.2 * (1.2 * (1.2 * size)) <= 1.9e6 * tolerance
}

proof fn mix_is_bounded(a: Point, b: Point, t: F64, size: F64) {
  require 0.0 <= t <= 1.0,
    1e-5 <= size <= 1e17,
    coordinates_within(a, size),
    coordinates_within(b, size)
  claim coordinates_within(a.mix(b, t), 1.2 * size)
}

proof fn part_traces_curve(curve: Cubic, from: F64, to: F64, size: F64, t: F64) {
  require 0.0 <= from <= 1.0, 0.0 <= to <= 1.0, 0.0 <= t <= 1.0
  require 1e-5 <= size <= 1e17, points_within(curve, size)

  spec original = on_cubic(curve, from + (to - from) * t)
  claim coordinates_within(on_cubic(curve.part(from, to), t) - original, 1e-12 * size)
}

proof fn raised_limits_handle(start: Point, handle: Point, tolerance: F64) {
  require 1e-10 <= tolerance <= 1e10, coordinates_within(start, 3e6 * tolerance)
  require coordinates_within(start.mix(handle, 2.0 / 3.0), 3e6 * tolerance)
  claim coordinates_within(handle, 7e6 * tolerance)
}

proof fn raised_traces_quadratic(start: Point, handle: Point, end: Point, tolerance: F64, t: F64) {
  require 1e-10 <= tolerance <= 1e10, 0.0 <= t <= 1.0, coordinates_within(handle, 7e6 * tolerance)
  require coordinates_within(start, 3e6 * tolerance), coordinates_within(end, 3e6 * tolerance)

  spec raised = Cubic.of_quadratic(start, handle, end)
  claim coordinates_within(
    on_cubic(raised, t) - on_quadratic(start, handle, end, t),
    1e-7 * tolerance,
  )
}
