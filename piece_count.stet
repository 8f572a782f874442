// Finds how many pieces it takes to satisfy every variant of one curve.
import ./fit { Count, Fit }

// The error falls with the cube of the count, and the worst curve at its finest tolerance needs
// fewer than 50,000 pieces. So this only keeps a bug from searching forever.
const search_limit = 1 << 17

// None of the tolerances may be finer than its curve's `finest_tolerance`.
pub fn smallest_count(fits: [Fit]) -> Count {
  claim every fit in fits { passes(fit, result) }
  claim every fewer in 1..result {
    any fit in fits { not passes(fit, fewer) }
  }

  // Counting up doesn't assume that more pieces always do better, which rounding could upset.
  for count in 1..search_limit {
    if count_passes(fits, count) { return count }
  }

  panic("no piece count passes, though the tolerance allows for rounding")
}

fn count_passes(fits: [Fit], count: Count) -> Bool {
  claim result == every fit in fits { passes(fit, count) }

  // The two end pieces are the worst, so they go first, for all the variants. Most counts are then
  // turned down at once, which keeps the whole search about linear.
  last = count - 1
  if not fits.all(fit => fit.piece_passes(count, last)) { return false }
  every index in 0..last { fits.all(fit => fit.piece_passes(count, index)) }
}

pub spec fn passes(fit: Fit, count: Count) -> Bool {
  every index in 0..count { fit.piece_passes(count, index) }
}
