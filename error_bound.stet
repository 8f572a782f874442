// Bounds the distance between two curves at every parameter, and not just at samples.
import ./cubic { Cubic }
import ./outline { Point }
import ./proofs/disk { disk_holds_hull, nudge }
import ./textbook { on_cubic, points_within, squared_gap }

part proofs/error_bound, proofs/no_false_alarm

// Each halving brings control points four times closer to their curve, so after this many the gap
// is down to rounding. What's still undecided then is treated as too far.
const max_halvings = 24

// Returns true only if the curves are within `limit` of each other at every parameter, apart from
// rounding, which the caller has to allow for. A NaN or an overflow gives false.
pub fn stays_within(a: Cubic, b: Cubic, limit: F64) -> Bool {
  // The ranges are those in which the prover can follow the rounding.
  spec is_provable = 1e-11 <= limit <= 1e10 and points_within(b, 2e6 * limit)
  claim if result and is_provable { points_within(a, 3e6 * limit) and are_close(a, b, limit) } by {
    scale_back(a, b, limit)
  }

  claim if is_provable and points_within(a, 3e6 * limit) and are_well_within(a, b, limit) {
    result
  } by {
    scale_down(a, b, limit)
  }

  stays_in_unit_disk(difference(a, b, limit), max_halvings)
}

// The difference of two cubics is a cubic. Measuring it in limits keeps its squares in range.
fn difference(a: Cubic, b: Cubic, limit: F64) -> Cubic {
  Cubic {
    start: (a.start - b.start) / limit,
    first_handle: (a.first_handle - b.first_handle) / limit,
    second_handle: (a.second_handle - b.second_handle) / limit,
    end: (a.end - b.end) / limit,
  }
}

fn stays_in_unit_disk(curve: Cubic, halvings_left: Size) -> Bool {
  proved require halvings_left <= max_halvings
  claim if result { is_near_unit_disk(curve, halvings_left) }
  claim if is_bound_to_pass(curve, halvings_left) { result }
  claim terminates
  decreases halvings_left

  proof gets_through_step(curve, halvings_left)
  if not (is_in_unit_disk(curve.start) and is_in_unit_disk(curve.end)) { return false }

  // A curve never leaves the convex hull of its control points.
  if is_in_unit_disk(curve.first_handle) and is_in_unit_disk(curve.second_handle) {
    proof hull_is_near(curve, halvings_left)
    return true
  }

  if halvings_left == 0 { return false }

  (first, second) = curve.halves()
  proof join_halves(curve, halvings_left)

  // allow(deep-input): it goes no deeper than max_halvings.
  stays_in_unit_disk(first, halvings_left - 1) and stays_in_unit_disk(second, halvings_left - 1)
}

fn is_in_unit_disk(point: Point) -> Bool { point.length_squared() <= 1.0 }

// The curves are never more than `limit` apart, give or take two millionths of it.
pub spec fn are_close(a: Cubic, b: Cubic, limit: F64) -> Bool {
  opaque
  every t: F64 {
    if 0.0 <= t <= 1.0 {
      squared_gap(on_cubic(a, t), on_cubic(b, t), limit) <= 1.000_004
    }
  }
}

// The curves are always closer than `limit`, by at least two millionths of it.
spec fn are_well_within(a: Cubic, b: Cubic, limit: F64) -> Bool {
  opaque
  every t: F64 {
    if 0.0 <= t <= 1.0 {
      squared_gap(on_cubic(a, t), on_cubic(b, t), limit) <= 0.999_996
    }
  }
}

// The whole curve is in the unit disk, apart from a little rounding for each halving.
spec fn is_near_unit_disk(curve: Cubic, halvings: Size) -> Bool {
  opaque
  points_within(curve, 8.0) and every t: F64 {
    if 0.0 <= t <= 1.0 {
      on_cubic(curve, t).length_squared() <= squared_radius(halvings)
    }
  }
}

spec fn squared_radius(halvings: Size) -> F64 { 1.0 + 2e-9 * (F64(halvings) + 1.0) }
