// What it means that two straight cubics agree. Each variant that becomes a line is this near to
// the longest one's direction, or else each is this near to its spacing, so no blend can bow by
// more. Every bound is a share of `size`, which is the largest coordinate in either cubic.
part of straight

import ../promises/lines { is_near_line, is_near_share }
import ../textbook { coordinates_within, max_norm, points_within, size_of }

// The shorter one's chord is a multiple of the longer one's, and not a negative one.
pub proof fn same_direction_is_parallel(longer: Cubic, shorter: Cubic, size: F64) {
  require are_edges(longer, shorter, size)
  require are_judged_to_agree(longer, shorter, :direction)

  spec (p, q) = (chord_of(longer), chord_of(shorter))
  claim is_near_share(q, p, max_norm(q) / max_norm(p), 1.25e-14 * size)

  edge_is_bounded(longer, size)
  edge_is_bounded(shorter, size)
  (p_size, p_length) = (largest_coordinate(longer), quick_magnitude(p))
  (q_size, q_length) = (largest_coordinate(shorter), quick_magnitude(q))
  direction_is_bounded(p)
  direction_is_bounded(q)
  overlap_is_near(
    scaled_direction(p).x,
    p_size,
    p_length,
    scaled_direction(q).x,
    q_size,
    q_length,
    size,
  )
  overlap_is_near(
    scaled_direction(p).y,
    p_size,
    p_length,
    scaled_direction(q).y,
    q_size,
    q_length,
    size,
  )
  same_direction_is_multiple(p.x, p_length, q.x, q_length, size)
  same_direction_is_multiple(p.y, p_length, q.y, q_length, size)
}

// Each handle is the same fraction of the way along in both.
pub proof fn same_spacing_is_alike(longer: Cubic, shorter: Cubic, size: F64) {
  require are_edges(longer, shorter, size)
  require are_judged_to_agree(longer, shorter, :spacing)
  claim are_alike(longer.first_handle, longer, shorter.first_handle, shorter, size)
  claim are_alike(longer.second_handle, longer, shorter.second_handle, shorter, size)

  edge_is_bounded(longer, size)
  edge_is_bounded(shorter, size)
  straight_stays_on_line(longer)
  straight_stays_on_line(shorter)
  handles_are_alike(longer.first_handle, longer, shorter.first_handle, shorter, size)
  handles_are_alike(longer.second_handle, longer, shorter.second_handle, shorter, size)
}

spec fn are_edges(longer: Cubic, shorter: Cubic, size: F64) -> Bool {
  is_edge(longer, size)
    and is_edge(shorter, size)
    and max_norm(chord_of(shorter)) <= max_norm(chord_of(longer))
}

spec fn is_edge(curve: Cubic, size: F64) -> Bool {
  is_straight(curve) and points_within(curve, size) and size_of(curve) >= 1e-20 and size <= 1e20
}

spec fn chord_of(curve: Cubic) -> Point { curve.end - curve.start }

spec fn are_alike(p: Point, longer: Cubic, q: Point, shorter: Cubic, size: F64) -> Bool {
  share = share_along(p - longer.start, chord_of(longer))
  is_near_share(p - longer.start, chord_of(longer), share, 3.3e-14 * size)
    and is_near_share(q - shorter.start, chord_of(shorter), share, 3.3e-14 * size)
}

spec fn is_bounded(curve: Cubic, size: F64) -> Bool {
  1e-20 <= largest_coordinate(curve) <= size <= 1e20
    and largest_coordinate(curve) == size_of(curve)
    and coordinates_within(curve.start, size)
    and coordinates_within(chord_of(curve), 2.01 * size)
    and quick_magnitude(chord_of(curve)) == max_norm(chord_of(curve))
    and quick_magnitude(chord_of(curve)) > 0.0
}

proof fn edge_is_bounded(curve: Cubic, size: F64) {
  require is_edge(curve, size)
  claim is_bounded(curve, size)

  size_bounds_points(curve)
  difference_is_bounded(curve.end.x, curve.start.x, size)
  difference_is_bounded(curve.end.y, curve.start.y, size)
}

proof fn direction_is_bounded(chord: Point) {
  require coordinates_within(chord, 1e21), quick_magnitude(chord) > 0.0
  claim coordinates_within(scaled_direction(chord), 1.0)
}

proof fn difference_is_bounded(a: F64, b: F64, size: F64) {
  require 1e-20 <= size <= 1e20, a.abs() <= size, b.abs() <= size
  claim (a - b).abs() <= 2.01 * size and (a - b == 0.0) == (a == b)
}

spec fn could_be_equal(
  p: F64,
  p_size: F64,
  p_length: F64,
  q: F64,
  q_size: F64,
  q_length: F64,
) -> Bool {
  (p_blur, q_blur) = (allowance * (p_size / p_length), allowance * (q_size / q_length))
  not (p - p_blur > q + q_blur or q - q_blur > p + p_blur)
}

proof fn handles_are_alike(p: Point, longer: Cubic, q: Point, shorter: Cubic, size: F64) {
  spec (p_offset, p_chord, p_size) =
    (p - longer.start, chord_of(longer), largest_coordinate(longer))
  spec (q_offset, q_chord, q_size) =
    (q - shorter.start, chord_of(shorter), largest_coordinate(shorter))
  spec (p_share, q_share) = (share_along(p_offset, p_chord), share_along(q_offset, q_chord))
  spec (p_length, q_length) = (quick_magnitude(p_chord), quick_magnitude(q_chord))

  require is_bounded(longer, size), is_bounded(shorter, size), q_length <= p_length
  require coordinates_within(p, size),
    is_near_line(p, longer.start, longer.end, 7e-15 * size_of(longer))
  require coordinates_within(q, size),
    is_near_line(q, shorter.start, shorter.end, 7e-15 * size_of(shorter))
  require could_be_equal(p_share, p_size, p_length, q_share, q_size, q_length)

  claim are_alike(p, longer, q, shorter, size)

  measured_share_is_near(p, longer.start, longer.end, size_of(longer), size)
  measured_share_is_near(q, shorter.start, shorter.end, size_of(shorter), size)
  overlap_is_near(p_share, p_size, p_length, q_share, q_size, q_length, size)
  swap_share(q_offset.x, q_chord.x, q_length, q_share, p_share, size)
  swap_share(q_offset.y, q_chord.y, q_length, q_share, p_share, size)
  prove 1.9e-14 * size <= 3.3e-14 * size
  prove is_near_share(p_offset, p_chord, p_share, 3.3e-14 * size)
  prove is_near_share(q_offset, q_chord, p_share, 3.3e-14 * size)
}

// Two measurements whose intervals overlap differ by next to nothing over the shorter chord.
proof fn overlap_is_near(
  p: F64,
  p_size: F64,
  p_length: F64,
  q: F64,
  q_size: F64,
  q_length: F64,
  size: F64,
) {
  require 1e-20 <= p_size <= size, 1e-20 <= q_size <= size, size <= 1e20
  require 0.0 < q_length <= p_length <= 2.01 * size, p.abs() <= 1.0, q.abs() <= 1.0
  require could_be_equal(p, p_size, p_length, q, q_size, q_length)
  claim (p - q).abs() * q_length <= 1.1e-14 * size

  if q_length >= 1e-35 {
    (p_blur, q_blur) = (allowance * (p_size / p_length), allowance * (q_size / q_length))
    prove 0.0 <= q_blur <= 1e42 and q_blur * q_length <= 5.01e-15 * size
    prove 0.0 <= p_blur <= 1e42 and p_blur * p_length <= 5.01e-15 * size
    prove p_blur * q_length <= 5.02e-15 * size
    blurs_add_up(p, p_blur, q, q_blur, q_length, size)
  }
}

proof fn blurs_add_up(p: F64, p_blur: F64, q: F64, q_blur: F64, length: F64, size: F64) {
  require 1e-20 <= size <= 1e20, 1e-35 <= length <= 2.01 * size, p.abs() <= 1.0, q.abs() <= 1.0
  require 0.0 <= p_blur <= 1e42, p_blur * length <= 5.02e-15 * size
  require 0.0 <= q_blur <= 1e42, q_blur * length <= 5.02e-15 * size
  require p - p_blur <= q + q_blur, q - q_blur <= p + p_blur
  claim (p - q).abs() * length <= 1.1e-14 * size
}

proof fn same_direction_is_multiple(p: F64, p_length: F64, q: F64, q_length: F64, size: F64) {
  require 1e-20 <= size <= 1e20, 0.0 < q_length <= p_length <= 2.01 * size
  require p.abs() <= p_length, q.abs() <= q_length
  require (p / p_length - q / q_length).abs() * q_length <= 1.1e-14 * size
  claim 0.0 <= q_length / p_length <= 1.0
  claim (q - p * (q_length / p_length)).abs() <= 1.25e-14 * size by { cases q_length < 1e-36 }

  ratio_is_near(q_length, p_length)
}

proof fn ratio_is_near(portion: F64, whole: F64) {
  require 0.0 <= portion <= whole, 0.0 < whole <= 1e21
  claim 0.0 <= portion / whole <= 1.0
  claim (portion - whole * (portion / whole)).abs() <= 4e-16 * whole + 1e-39
}

// If any share of the chord is near a point, the one that's measured is at most about twice as far.
proof fn measured_share_is_near(at: Point, start: Point, end: Point, own_size: F64, size: F64) {
  spec (offset, chord) = (at - start, end - start)

  require 1e-20 <= own_size <= size <= 1e20,
    coordinates_within(at, size),
    coordinates_within(start, size),
    coordinates_within(chord, 2.01 * size)
  require is_near_line(at, start, end, 7e-15 * own_size)

  claim coordinates_within(offset, 2.01 * size)
  claim is_near_share(offset, chord, share_along(offset, chord), 1.9e-14 * size)

  prove 7e-15 * own_size <= 7e-15 * size
  prove every share: F64 {
    if is_near_share(offset, chord, share, 7e-15 * size) {
      is_near_share(offset, chord, share_along(offset, chord), 1.9e-14 * size)
    }
  } by {
    near_share_is_measured(offset, chord, share, size)
  }
}

proof fn near_share_is_measured(offset: Point, chord: Point, share: F64, size: F64) {
  require 1e-20 <= size <= 1e20,
    coordinates_within(offset, 2.01 * size),
    coordinates_within(chord, 2.01 * size)
  require is_near_share(offset, chord, share, 7e-15 * size)
  claim is_near_share(offset, chord, share_along(offset, chord), 1.9e-14 * size)

  (reach, length, measured) =
    (quick_magnitude(offset), quick_magnitude(chord), share_along(offset, chord))
  share_is_in_range(offset, chord)
  sizes_are_near(offset.x, chord.x, share, size)
  sizes_are_near(offset.y, chord.y, share, size)
  larger_is_near(offset.x.abs(), offset.y.abs(), chord.x.abs(), chord.y.abs(), share, size)
  shares_are_near(reach, length, share, measured, size)
  swap_share(offset.x, chord.x, length, share, measured, size)
  swap_share(offset.y, chord.y, length, share, measured, size)
}

proof fn sizes_are_near(offset: F64, chord: F64, share: F64, size: F64) {
  require 1e-20 <= size <= 1e20, offset.abs() <= 2.01 * size, chord.abs() <= 2.01 * size
  require 0.0 <= share <= 1.0, (offset - chord * share).abs() <= 7e-15 * size
  claim (offset.abs() - chord.abs() * share).abs() <= 7.6e-15 * size by {
    cases offset < 0.0
    cases chord < 0.0
  }
}

proof fn larger_is_near(a: F64, b: F64, p: F64, q: F64, share: F64, size: F64) {
  require 1e-20 <= size <= 1e20, 0.0 <= share <= 1.0
  require 0.0 <= a <= 2.01 * size,
    0.0 <= b <= 2.01 * size,
    0.0 <= p <= 2.01 * size,
    0.0 <= q <= 2.01 * size
  require (a - p * share).abs() <= 7.6e-15 * size, (b - q * share).abs() <= 7.6e-15 * size
  claim (larger(a, b) - larger(p, q) * share).abs() <= 8.2e-15 * size
}

proof fn shares_are_near(reach: F64, length: F64, share: F64, measured: F64, size: F64) {
  require 1e-20 <= size <= 1e20, 0.0 <= share <= 1.0, 0.0 <= measured <= 1.0
  require 0.0 <= reach <= 2.01 * size, 0.0 <= length <= 2.01 * size
  require (reach - length * share).abs() <= 8.2e-15 * size
  require measured == if reach < length { reach / length } else { 1.0 }
  claim (measured - share).abs() * length <= 1e-14 * size

  if reach < length { ratio_is_near(reach, length) }
}

// A share that's near another is nearly as good.
proof fn swap_share(offset: F64, chord: F64, length: F64, share: F64, other: F64, size: F64) {
  require 1e-20 <= size <= 1e20, 0.0 <= share <= 1.0, 0.0 <= other <= 1.0
  require offset.abs() <= 2.01 * size, chord.abs() <= length <= 2.01 * size
  require (other - share).abs() * length <= 1.1e-14 * size

  spec (before, after) = ((offset - chord * share).abs(), (offset - chord * other).abs())
  claim if before <= 7e-15 * size { after <= 1.9e-14 * size }
  claim if before <= 1.9e-14 * size { after <= 3.3e-14 * size }

  prove (chord * (other - share)).abs() <= 1.11e-14 * size
}
