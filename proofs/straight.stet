// Why a cubic that's judged straight has no bend to lose: each handle's offset from the start is a
// share of the end's.
part of straight

import ../promises { is_on_line, is_share_of, stays_on_line }
import ../textbook { box_for, fits_in_box, is_in_box }

pub proof fn straight_stays_on_line(curve: Cubic) {
  require is_straight(curve)
  claim stays_on_line(curve)

  if fits_in_box(curve, 1e300) {
    // The argument is the same for both handles.
    between_is_on_line(curve.first_handle, curve.start, curve.end)
    between_is_on_line(curve.second_handle, curve.start, curve.end)
  }
}

proof fn between_is_on_line(handle: Point, start: Point, end: Point) {
  require is_in_box(start, 1e300), is_in_box(end, 1e300), lies_between(handle, start, end)
  claim is_on_line(handle, start, end)

  (offset, chord) = (handle - start, end - start)
  between_is_nearer(handle.x, start.x, end.x)
  between_is_nearer(handle.y, start.y, end.y)
  if 1e-20 <= box_for(chord) <= 1e20 { same_slope_is_share(offset, chord) }
}

proof fn between_is_nearer(value: F64, a: F64, b: F64) {
  require a.abs() <= 1e300, b.abs() <= 1e300, is_between(value, a, b)
  claim (value - a).abs() <= (b - a).abs()
  claim if value == a { value - a == 0.0 }
}

proof fn same_slope_is_share(offset: Point, chord: Point) {
  require offset.x.abs() <= chord.x.abs(), offset.y.abs() <= chord.y.abs()
  require 1e-20 <= box_for(chord) <= 1e20, offset == Point.zero() or slope(offset) == slope(chord)
  claim is_share_of(offset, chord)

  same_ratio_is_share(offset.x, box_for(offset), chord.x, box_for(chord))
  same_ratio_is_share(offset.y, box_for(offset), chord.y, box_for(chord))
}

proof fn same_ratio_is_share(a: F64, a_size: F64, b: F64, b_size: F64) {
  require a.abs() <= a_size <= b_size, b.abs() <= b_size, 1e-20 <= b_size <= 1e20
  require a_size == 0.0 or a / a_size == b / b_size
  claim 0.0 <= a_size / b_size <= 1.0
  claim (a - b * (a_size / b_size)).abs() <= 6e-16 * b_size by { cases a_size < 1e-40 }
}

// The commonest straight edges are always found: those with their handles on their ends, and those
// along an axis.
pub proof fn plain_edges_are_straight(curve: Cubic) {
  require fits_in_box(curve, 1e50), curve.start != curve.end
  require is_plainly_between(curve.first_handle, curve.start, curve.end)
  require is_plainly_between(curve.second_handle, curve.start, curve.end)
  claim is_straight(curve)

  plainly_lies_between(curve.first_handle, curve.start, curve.end)
  plainly_lies_between(curve.second_handle, curve.start, curve.end)
}

spec fn is_plainly_between(at: Point, start: Point, end: Point) -> Bool {
  at == start
    or at == end
    or (start.x == at.x == end.x and min(start.y, end.y) <= at.y <= max(start.y, end.y))
    or (start.y == at.y == end.y and min(start.x, end.x) <= at.x <= max(start.x, end.x))
}

proof fn plainly_lies_between(handle: Point, start: Point, end: Point) {
  require is_in_box(start, 1e50), is_in_box(end, 1e50), start != end
  require is_plainly_between(handle, start, end)
  claim lies_between(handle, start, end)

  if handle != start {
    difference_keeps_order(handle.x, start.x)
    difference_keeps_order(handle.y, start.y)
    difference_keeps_order(end.x, start.x)
    difference_keeps_order(end.y, start.y)
    if handle == end {
      same_offset_has_same_slope(handle - start, end - start)
    } else {
      slope_along_axis(handle - start)
      slope_along_axis(end - start)
    }
  }
}

proof fn difference_keeps_order(a: F64, b: F64) {
  require a.abs() <= 1e50, b.abs() <= 1e50
  claim (a - b).abs() <= 3e50 and (a - b > 0.0) == (a > b) and (a - b < 0.0) == (a < b)
}

proof fn same_offset_has_same_slope(a: Point, b: Point) {
  require is_in_box(a, 3e50), a != Point.zero(), a == b
  claim slope(a) == slope(b)
}

proof fn slope_along_axis(offset: Point) {
  require is_in_box(offset, 3e50), (offset.x == 0.0) != (offset.y == 0.0)
  claim slope(offset).x == sign_of(offset.x) and slope(offset).y == sign_of(offset.y)
}

spec fn sign_of(value: F64) -> F64 {
  if value > 0.0 { 1.0 } else if value < 0.0 { -1.0 } else { 0.0 }
}
