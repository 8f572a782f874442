// Why a count that passes keeps the end directions: a lone handle has been checked, and otherwise
// the two outer handles were put on the tangents.
part of fit

import ../promises/directions { keeps_directions }

pub proof fn passing_keeps_directions(curve: Cubic, tolerance: F64, count: Count) {
  require Fit(curve, tolerance).piece_passes(count, 0)
  claim keeps_directions(curve, Fit(curve, tolerance).handles(count), tolerance)
}
