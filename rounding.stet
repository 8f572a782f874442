// How much a fit has to allow for the rounding of floats.
import ./cubic { Cubic, magnitude }
import ./textbook { size_of }

// Working out a piece and its error rounds by less than this share of the largest number involved.
pub const rounding_share = 64.0 * F64.epsilon()

// Returns the number that a curve's rounding is a share of. That's its largest coordinate, or the
// smallest normal float, since floats are evenly spaced below that and all round as it does.
pub fn rounding_scale(curve: Cubic) -> F64 {
  claim identical(result, size_of(curve))

  var largest = F64.smallest_normal()
  for point in curve.points() { largest = max(largest, magnitude(point)) }
  largest
}

// Any finer, and rounding could take up so much of the tolerance that no count would pass.
pub fn finest_tolerance(curve: Cubic) -> F64 { 4.0 * rounding_share * rounding_scale(curve) }
