// Why one pass over the variants is as good as comparing every two of them.
part of conversion

import ../outline { Point }
import ../promises/lines { Aspect, edges_agree, exceeds, range_of }

// The range runs from the highest of the edges' lows to the lowest of their highs.
spec fn is_overlap_of(range: Range, variants: [Outline], c: Size, s: Size, aspect: Aspect) -> Bool {
  range.low == range.low and range.high == range.high and every at: Point {
    exceeds(range.low, at) == (any variant in variants {
      edge_at(variant, c, s) is some(edge) and exceeds(range_of(edge, aspect).low, at)
    })
      and exceeds(at, range.high) == (any variant in variants {
        edge_at(variant, c, s) is some(edge) and exceeds(at, range_of(edge, aspect).high)
      })
  }
}

proof fn overlap_is_agreement(range: Range, variants: [Outline], c: Size, s: Size, aspect: Aspect) {
  require is_overlap_of(range, variants, c, s, aspect)
  claim range.has_any() == edges_agree(variants, c, s, aspect)
}
