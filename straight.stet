// Decides whether a cubic draws nothing but the line between its ends, and whether a blend of such
// cubics does too.
import ./cubic { Cubic }
import ./outline { Point, point }

part proofs/alike, proofs/straight

// How far rounding may seem to have moved a point along either axis, as a share of its cubic's
// largest coordinate. This takes in a distance of 1e-15 and leaves out one of 1e-14, and what it
// hides in a blend stays well under the finest tolerance.
const allowance = 5e-15

// The pairs of numbers from `low` to `high`, any of which a measurement could be but for rounding.
pub data Range { low: Point, high: Point }

pub fn is_straight(curve: Cubic) -> Bool {
  // Dividing by the size comes first, so that nothing is lost to underflow in a tiny curve.
  size = largest_coordinate(curve)
  (start, end) = (curve.start / size, curve.end / size)
  curve.start != curve.end
    and lies_between(curve.first_handle / size, start, end)
    and lies_between(curve.second_handle / size, start, end)
}

fn lies_between(handle: Point, start: Point, end: Point) -> Bool {
  (offset, chord) = (handle - start, end - start)
  magnitude(offset - chord * share_along(offset, chord)) <= allowance
}

// Returns the directions in which a straight cubic could be said to run.
pub fn directions(curve: Cubic) -> Range { Range.around(slope(curve.end - curve.start), curve) }

// Returns the fractions of the way along at which a straight cubic's two handles could be.
pub fn spacings(curve: Cubic) -> Range {
  (start, chord) = (curve.start, curve.end - curve.start)
  first = share_along(curve.first_handle - start, chord)
  second = share_along(curve.second_handle - start, chord)
  Range.around(point(first, second), curve)
}

// The shorter a cubic is beside its coordinates, the less exactly it can be measured.
fn Range.around(measured: Point, curve: Cubic) -> Range {
  blur = allowance * (largest_coordinate(curve) / magnitude(curve.end - curve.start))
  Range { low: measured - point(blur, blur), high: measured + point(blur, blur) }
}

pub fn Range.everything() -> Range {
  far = point(F64.infinity(), F64.infinity())
  Range { low: -far, high: far }
}

pub fn Range.overlap(self, other: Range) -> Range {
  Range { low: @low.max(other.low), high: @high.min(other.high) }
}

pub fn Range.has_any(self) -> Bool { @low.x <= @high.x and @low.y <= @high.y }

// Returns the share of a chord that reaches as far as an offset does, or 1 if none reaches farther.
fn share_along(offset: Point, chord: Point) -> F64 {
  if magnitude(offset) < magnitude(chord) { magnitude(offset) / magnitude(chord) } else { 1.0 }
}

fn largest_coordinate(curve: Cubic) -> F64 {
  ends = larger(magnitude(curve.start), magnitude(curve.end))
  larger(ends, larger(magnitude(curve.first_handle), magnitude(curve.second_handle)))
}

// Scales an offset so that its larger coordinate is 1 or -1, which keeps opposite directions apart.
fn slope(offset: Point) -> Point { offset / magnitude(offset) }

// Every coordinate has been checked, so these needn't look out for a NaN as `max` does. That makes
// a family of straight cubics a fifth quicker to convert.
fn magnitude(at: Point) -> F64 { larger(at.x.abs(), at.y.abs()) }

fn larger(a: F64, b: F64) -> F64 {
  if a > b { a } else { b }
}
