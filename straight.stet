// Decides whether the variants of a cubic become lines. They do if each draws nothing but the line
// between its ends, and every blend of them does too.
import ./cubic { Cubic }
import ./outline { Outline, Point }
import ./promises/lines { Aspect, edge_at, may_be_line, should_become_lines }
import ./promises/places { curve_at }

part proofs/agreement, proofs/alike, proofs/straight

// How far rounding may seem to have moved a point along either axis, as a share of its cubic's
// largest coordinate. This takes in a distance of 1e-15 and leaves out one of 1e-14, and what it
// hides in a blend stays well under the finest tolerance.
const allowance = 5e-15

// The numbers from `low` to `high`, any of which a measurement could be but for rounding.
data Interval { low: F64, high: F64 }

// A straight cubic's direction, and the fractions of the way along at which its handles are.
data Measurements {
  direction_x: Interval,
  direction_y: Interval,
  first_fraction: Interval,
  second_fraction: Interval,
}

// Whether the segments at one place are cubics that are straight, and stay so in every blend.
pub fn become_lines(variants: [Outline], contour: Size, segment: Size) -> Bool {
  proved require every variant in variants {
    contour < variant.contours.size and segment < variant.contours[contour].segments.size
  }

  claim result == should_become_lines(variants, contour, segment)
  claim if result {
    every variant in variants {
      curve_at(variant, contour, segment) is some(curve) and may_be_line(curve)
    }
  }

  // Comparing each variant with just the first wouldn't do, since a very short edge can agree with
  // two that don't agree together.
  var shared = Measurements.unlimited(), has_edge = false
  for v, variant in variants {
    invariant every done in variants[..v] {
      curve_at(done, contour, segment) is some(curve) and may_be_line(curve)
    }

    invariant has_edge == any done in variants[..v] { edge_at(done, contour, segment) is not none }
    invariant is_shared_by(shared, variants[..v], contour, segment)

    curve = Cubic.of_segment(variant.contours[contour], segment) else return false

    // An edge that has collapsed agrees with any direction and any spacing.
    if curve.is_point() { continue }

    // A line can't be blended with a curve, so one variant that bends keeps them all curves.
    if not is_straight(curve) { return false }
    shared = shared.overlap(Measurements.of(curve))
    has_edge = true
  }

  // Something is left of a measurement exactly if every two variants overlap in it.
  proof overlap_is_agreement(shared, variants, contour, segment)
  has_edge and (shared.has_direction() or shared.has_spacing())
}

fn is_straight(curve: Cubic) -> Bool {
  // Dividing by the size comes first, so that nothing is lost to underflow in a tiny curve.
  size = largest_coordinate(curve)
  (start, end) = (curve.start / size, curve.end / size)
  curve.start != curve.end
    and lies_between(curve.first_handle / size, start, end)
    and lies_between(curve.second_handle / size, start, end)
}

fn lies_between(handle: Point, start: Point, end: Point) -> Bool {
  (offset, chord) = (handle - start, end - start)
  quick_magnitude(offset - chord * share_along(offset, chord)) <= allowance
}

fn Measurements.of(curve: Cubic) -> Measurements {
  (start, chord) = (curve.start, curve.end - curve.start)
  direction = scaled_direction(chord)

  // The shorter a cubic is beside its coordinates, the less exactly it can be measured.
  blur = allowance * (largest_coordinate(curve) / quick_magnitude(chord))
  Measurements {
    direction_x: Interval.around(direction.x, blur),
    direction_y: Interval.around(direction.y, blur),
    first_fraction: Interval.around(share_along(curve.first_handle - start, chord), blur),
    second_fraction: Interval.around(share_along(curve.second_handle - start, chord), blur),
  }
}

fn Measurements.unlimited() -> Measurements {
  all = Interval { low: -F64.infinity(), high: F64.infinity() }
  Measurements { direction_x: all, direction_y: all, first_fraction: all, second_fraction: all }
}

fn Measurements.overlap(self, other: Measurements) -> Measurements {
  Measurements {
    direction_x: @direction_x.overlap(other.direction_x),
    direction_y: @direction_y.overlap(other.direction_y),
    first_fraction: @first_fraction.overlap(other.first_fraction),
    second_fraction: @second_fraction.overlap(other.second_fraction),
  }
}

fn Measurements.has_direction(self) -> Bool { @direction_x.has_any() and @direction_y.has_any() }

fn Measurements.has_spacing(self) -> Bool {
  @first_fraction.has_any() and @second_fraction.has_any()
}

fn Interval.around(measured: F64, blur: F64) -> Interval {
  Interval { low: measured - blur, high: measured + blur }
}

fn Interval.overlap(self, other: Interval) -> Interval {
  Interval { low: larger(other.low, @low), high: smaller(other.high, @high) }
}

fn Interval.has_any(self) -> Bool { @low <= @high }

// Returns the share of a chord that reaches as far as an offset does, or 1 if none reaches farther.
fn share_along(offset: Point, chord: Point) -> F64 {
  if quick_magnitude(offset) < quick_magnitude(chord) {
    quick_magnitude(offset) / quick_magnitude(chord)
  } else {
    1.0
  }
}

// Unlike `rounding_scale`, this has no floor, so that the tiniest cubic is judged like any other.
fn largest_coordinate(curve: Cubic) -> F64 {
  ends = larger(quick_magnitude(curve.start), quick_magnitude(curve.end))
  larger(ends, larger(quick_magnitude(curve.first_handle), quick_magnitude(curve.second_handle)))
}

// Scales an offset so that its larger coordinate is 1 or -1, which keeps opposite directions apart.
fn scaled_direction(offset: Point) -> Point { offset / quick_magnitude(offset) }

// Every coordinate has been checked, so this needn't look out for a NaN as `cubic.magnitude` does.
// That makes a family of straight cubics a fifth quicker to convert.
fn quick_magnitude(at: Point) -> F64 { larger(at.x.abs(), at.y.abs()) }

fn larger(a: F64, b: F64) -> F64 {
  if a > b { a } else { b }
}

fn smaller(a: F64, b: F64) -> F64 {
  if a < b { a } else { b }
}

// The claims name the code's two judgments by these terms. proofs/straight.stet shows what the
// first means, and proofs/alike.stet the second.

pub spec fn is_judged_straight(curve: Cubic) -> Bool {
  opaque
  is_straight(curve)
}

pub spec fn are_judged_to_agree(a: Cubic, b: Cubic, aspect: Aspect) -> Bool {
  match aspect {
    :direction => overlap_in(a, b, :direction_x) and overlap_in(a, b, :direction_y)
    :spacing => overlap_in(a, b, :first_fraction) and overlap_in(a, b, :second_fraction)
  }
}

spec type Measure = direction_x | direction_y | first_fraction | second_fraction

// Neither cubic's interval lies beyond the other's.
spec fn overlap_in(a: Cubic, b: Cubic, measure: Measure) -> Bool {
  (p, q) = (interval_of(a, measure), interval_of(b, measure))
  not (p.low > q.high or q.low > p.high)
}

spec fn interval_of(curve: Cubic, measure: Measure) -> Interval {
  opaque
  match measure {
    :direction_x => Measurements.of(curve).direction_x
    :direction_y => Measurements.of(curve).direction_y
    :first_fraction => Measurements.of(curve).first_fraction
    :second_fraction => Measurements.of(curve).second_fraction
  }
}
