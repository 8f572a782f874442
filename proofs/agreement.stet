// Why one pass over the variants is as good as comparing every two of them.
part of conversion

import ../outline { Point }
import ../promises { Aspect, all_agree, edge_at, exceeds, range_of }

// The range runs from the highest of the edges' lows to the lowest of their highs.
spec fn is_overlap_of(range: Range, variants: [Outline], c: Size, s: Size, aspect: Aspect) -> Bool {
  range.low == range.low and range.high == range.high and every at: Point {
    exceeds(range.low, at) == (any variant in variants {
      edge_at(variant, c, s) is some(edge) and exceeds(range_of(edge, aspect).low, at)
    })
      and exceeds(at, range.high) == (any variant in variants {
        edge_at(variant, c, s) is some(edge) and exceeds(at, range_of(edge, aspect).high)
      })
  }
}

proof fn overlap_is_agreement(range: Range, variants: [Outline], c: Size, s: Size, aspect: Aspect) {
  require is_overlap_of(range, variants, c, s, aspect)
  claim range.has_any() == all_agree(variants, c, s, aspect)

  prove range.has_any() == not exceeds(range.low, range.high)
  prove every variant in variants {
    if edge_at(variant, c, s) is some(a) {
      exceeds(range_of(a, aspect).low, range.high) == any other in variants {
        edge_at(other, c, s) is some(b)
          and exceeds(range_of(a, aspect).low, range_of(b, aspect).high)
      }
    }
  }
}
