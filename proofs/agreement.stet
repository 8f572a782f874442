// Why one pass over the variants is as good as comparing every two of them.
part of straight

import ../promises/lines { edges_agree }

spec fn is_shared_by(shared: Measurements, variants: [Outline], c: Size, s: Size) -> Bool {
  is_overlap_of(shared.direction_x, variants, c, s, :direction_x)
    and is_overlap_of(shared.direction_y, variants, c, s, :direction_y)
    and is_overlap_of(shared.first_fraction, variants, c, s, :first_fraction)
    and is_overlap_of(shared.second_fraction, variants, c, s, :second_fraction)
}

// The interval runs from the highest of the edges' lows to the lowest of their highs.
spec fn is_overlap_of(
  shared: Interval,
  variants: [Outline],
  c: Size,
  s: Size,
  measure: Measure,
) -> Bool {
  not shared.low.is_nan() and not shared.high.is_nan() and every at: F64 {
    (shared.low > at) == (any variant in variants {
      edge_at(variant, c, s) is some(edge) and interval_of(edge, measure).low > at
    })
      and (at > shared.high) == (any variant in variants {
        edge_at(variant, c, s) is some(edge) and at > interval_of(edge, measure).high
      })
  }
}

proof fn overlap_is_agreement(shared: Measurements, variants: [Outline], c: Size, s: Size) {
  require is_shared_by(shared, variants, c, s)
  claim shared.has_direction() == edges_agree(variants, c, s, :direction)
  claim shared.has_spacing() == edges_agree(variants, c, s, :spacing)

  // The argument is the same for all four measurements.
  overlap_is_pairwise(shared.direction_x, variants, c, s, :direction_x)
  overlap_is_pairwise(shared.direction_y, variants, c, s, :direction_y)
  overlap_is_pairwise(shared.first_fraction, variants, c, s, :first_fraction)
  overlap_is_pairwise(shared.second_fraction, variants, c, s, :second_fraction)
}

proof fn overlap_is_pairwise(
  shared: Interval,
  variants: [Outline],
  c: Size,
  s: Size,
  measure: Measure,
) {
  require is_overlap_of(shared, variants, c, s, measure)
  claim shared.has_any() == every one in variants {
    every other in variants {
      if edge_at(one, c, s) is some(a) and edge_at(other, c, s) is some(b) {
        overlap_in(a, b, measure)
      }
    }
  }
}
