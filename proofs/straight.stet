// What it means that a cubic is judged straight: each handle's offset from the start is a share of
// the end's, give or take rounding.
part of straight

import ../promises/lines { stays_on_line }

pub proof fn straight_stays_on_line(curve: Cubic) {
  require is_straight(curve)
  claim stays_on_line(curve)

  if points_within(curve, 1e20) and size_of(curve) >= 1e-20 {
    size_bounds_points(curve)

    // The argument is the same for both handles.
    between_is_near(curve.first_handle, curve.start, curve.end, size_of(curve))
    between_is_near(curve.second_handle, curve.start, curve.end, size_of(curve))
  }
}

proof fn size_bounds_points(curve: Cubic) {
  require points_within(curve, 1e20), size_of(curve) >= 1e-20
  claim identical(largest_coordinate(curve), size_of(curve))
  claim size_of(curve) <= 1e20 and points_within(curve, size_of(curve))
}

proof fn between_is_near(handle: Point, start: Point, end: Point, size: F64) {
  require 1e-20 <= size <= 1e20
  require coordinates_within(handle, size),
    coordinates_within(start, size),
    coordinates_within(end, size)
  require lies_between(handle / size, start / size, end / size)
  claim is_near_line(handle, start, end, 7e-15 * size)

  (offset, chord) = (handle / size - start / size, end / size - start / size)
  share = share_along(offset, chord)
  prove coordinates_within(offset, 2.1) and coordinates_within(chord, 2.1)
  share_is_in_range(offset, chord)
  scale_gap(handle.x, start.x, end.x, share, size)
  scale_gap(handle.y, start.y, end.y, share, size)
  prove is_near_share(handle - start, end - start, share, 7e-15 * size)
}

proof fn share_is_in_range(offset: Point, chord: Point) {
  require coordinates_within(offset, 1e30), coordinates_within(chord, 1e30)
  claim 0.0 <= share_along(offset, chord) <= 1.0
}

proof fn scale_gap(at: F64, start: F64, end: F64, share: F64, size: F64) {
  require 1e-20 <= size <= 1e20, 0.0 <= share <= 1.0
  require at.abs() <= size, start.abs() <= size, end.abs() <= size
  require ((at / size - start / size) - (end / size - start / size) * share).abs() <= allowance
  claim ((at - start) - (end - start) * share).abs() <= 7e-15 * size
}

// The commonest straight edges are always found: those with their handles on their ends, and those
// along an axis.
pub proof fn plain_edges_are_straight(curve: Cubic) {
  require points_within(curve, 1e50), curve.start != curve.end
  require is_plainly_between(curve.first_handle, curve.start, curve.end)
  require is_plainly_between(curve.second_handle, curve.start, curve.end)
  claim is_straight(curve)

  size = largest_coordinate(curve)
  (start, end) = (curve.start / size, curve.end / size)
  scaling_keeps_between(curve.first_handle, curve.start, curve.end, size)
  scaling_keeps_between(curve.second_handle, curve.start, curve.end, size)

  // Again, the argument is the same for both handles.
  plainly_lies_between(curve.first_handle / size, start, end)
  plainly_lies_between(curve.second_handle / size, start, end)
}

spec fn is_plainly_between(at: Point, start: Point, end: Point) -> Bool {
  at == start
    or at == end
    or (start.x == at.x == end.x and min(start.y, end.y) <= at.y <= max(start.y, end.y))
    or (start.y == at.y == end.y and min(start.x, end.x) <= at.x <= max(start.x, end.x))
}

proof fn scaling_keeps_between(at: Point, start: Point, end: Point, size: F64) {
  require 0.0 < size <= 1e50,
    coordinates_within(at, size),
    coordinates_within(start, size),
    coordinates_within(end, size)
  require is_plainly_between(at, start, end)
  claim coordinates_within(at / size, 1.0)
    and coordinates_within(start / size, 1.0)
    and coordinates_within(end / size, 1.0)
  claim is_plainly_between(at / size, start / size, end / size)

  scaling_keeps_order(at.x, start.x, size)
  scaling_keeps_order(at.y, start.y, size)
  scaling_keeps_order(at.x, end.x, size)
  scaling_keeps_order(at.y, end.y, size)
}

proof fn scaling_keeps_order(a: F64, b: F64, size: F64) {
  require 0.0 < size <= 1e50, a.abs() <= size, b.abs() <= size
  claim (a / size).abs() <= 1.0 and (b / size).abs() <= 1.0
  claim if a <= b { a / size <= b / size }
  claim if a >= b { a / size >= b / size }

  if a <= b { quotients_rise(a, b, size) }
  if b <= a { quotients_rise(b, a, size) }
}

proof fn quotients_rise(a: F64, b: F64, size: F64) {
  require 0.0 < size <= 1e50, a.abs() <= size, b.abs() <= size, a <= b
  claim a / size <= b / size
}

proof fn plainly_lies_between(handle: Point, start: Point, end: Point) {
  require coordinates_within(handle, 1.0),
    coordinates_within(start, 1.0),
    coordinates_within(end, 1.0)
  require is_plainly_between(handle, start, end)
  claim lies_between(handle, start, end)

  (offset, chord) = (handle - start, end - start)
  between_is_nearer(handle.x, start.x, end.x)
  between_is_nearer(handle.y, start.y, end.y)
  share_is_in_range(offset, chord)
  if offset == Point.zero() or offset == chord {
    end_is_share(offset, chord)
  } else if chord.y == 0.0 {
    axis_is_share(offset.x, chord.x, share_along(offset, chord))
  } else {
    // What's left is a vertical edge.
    axis_is_share(offset.y, chord.y, share_along(offset, chord))
  }
}

proof fn end_is_share(offset: Point, chord: Point) {
  require coordinates_within(chord, 2.0), offset == Point.zero() or offset == chord
  claim quick_magnitude(offset - chord * share_along(offset, chord)) <= allowance
}

proof fn between_is_nearer(value: F64, a: F64, b: F64) {
  require a.abs() <= 1.0, b.abs() <= 1.0, min(a, b) <= value <= max(a, b)
  claim 0.0 <= value - a <= b - a <= 2.0 or -2.0 <= b - a <= value - a <= 0.0
  claim if value == a { value - a == 0.0 }
  claim if value == b { value - a == b - a }
}

proof fn axis_is_share(offset: F64, chord: F64, share: F64) {
  require 0.0 <= offset <= chord <= 2.0 or -2.0 <= chord <= offset <= 0.0
  require 0.0 <= share <= 1.0
  require share == if offset.abs() < chord.abs() { offset.abs() / chord.abs() } else { 1.0 }
  claim (offset - chord * share).abs() <= allowance
}
