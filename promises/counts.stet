// How many pieces a cubic gets.
import ../cubic { Cubic }
import ../fit { Count, Fit, Units }
import ../outline { Outline, QuadraticOutline }
import ../piece_count { passes }
import ./places { curve_at }
import ./structure { handle_count }

// With fewer pieces for any cubic than `after` has, some variant wouldn't pass.
pub spec fn has_fewest_pieces(
  variants: [Outline],
  after: QuadraticOutline,
  tolerance: F64,
  units: Units,
) -> Bool {
  every c in 0..after.contours.size {
    every s in 0..after.contours[c].segments.size {
      if variants.size > 0 and curve_at(variants[0], c, s) is not none {
        every fewer in 1..handle_count(after.contours[c].segments[s]) {
          is_too_few(fewer, variants, c, s, tolerance, units)
        }
      }
    }
  }
}

pub spec fn is_too_few(
  count: Count,
  variants: [Outline],
  c: Size,
  s: Size,
  tolerance: F64,
  units: Units,
) -> Bool {
  any variant in variants {
    curve_at(variant, c, s) is some(curve) and not is_enough(count, curve, tolerance, units)
  }
}

pub spec fn is_enough(count: Count, curve: Cubic, tolerance: F64, units: Units) -> Bool {
  opaque
  passes(Fit(curve, tolerance, units), count)
}
