// Bounds the distance between two curves at every parameter, and not just at samples.
import ./cubic { Cubic }
import ./outline { Point }

// Each halving brings control points four times closer to their curve, so after this many the gap
// is down to rounding. What's still undecided then is treated as too far.
const max_halvings = 24

// Returns true only if the curves are within `limit` of each other at every parameter, apart from
// rounding, which the caller has to allow for. A NaN or an overflow gives false.
pub fn stays_within(a: Cubic, b: Cubic, limit: F64) -> Bool {
  // The difference of two cubics is a cubic. Measuring it in limits keeps its squares in range.
  difference = Cubic {
    start: (a.start - b.start) / limit,
    first_handle: (a.first_handle - b.first_handle) / limit,
    second_handle: (a.second_handle - b.second_handle) / limit,
    end: (a.end - b.end) / limit,
  }

  stays_in_unit_disk(difference, max_halvings)
}

fn stays_in_unit_disk(curve: Cubic, halvings_left: Size) -> Bool {
  claim terminates
  decreases halvings_left

  if not (is_in_unit_disk(curve.start) and is_in_unit_disk(curve.end)) { return false }

  // A curve never leaves the convex hull of its control points.
  if is_in_unit_disk(curve.first_handle) and is_in_unit_disk(curve.second_handle) { return true }
  if halvings_left == 0 { return false }

  (first, second) = curve.halves()

  // allow(deep-input): it goes no deeper than max_halvings.
  stays_in_unit_disk(first, halvings_left - 1) and stays_in_unit_disk(second, halvings_left - 1)
}

fn is_in_unit_disk(point: Point) -> Bool { point.length_squared() <= 1.0 }
