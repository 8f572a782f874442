// What a conversion promises, in the terms that its claims use. None of this is compiled.
import ./cubic { Cubic }
import ./fit { Count, Fit }
import ./outline { Contour, Outline, QuadraticContour, QuadraticOutline, QuadraticSegment, Segment }
import ./piece_count { passes }

// Nothing is added, dropped or moved, and only cubics are replaced.
pub spec fn keeps_outline(before: Outline, after: QuadraticOutline) -> Bool {
  after.contours.size == before.contours.size
    and every c in 0..before.contours.size { keeps_contour(before.contours[c], after.contours[c]) }
}

pub spec fn keeps_contour(before: Contour, after: QuadraticContour) -> Bool {
  identical(after.start, before.start)
    and after.is_closed == before.is_closed
    and after.segments.size == before.segments.size
    and every s in 0..before.segments.size { keeps_segment(before.segments[s], after.segments[s]) }
}

pub spec fn keeps_segment(before: Segment, after: QuadraticSegment) -> Bool {
  match before {
    :line(end) => after is :line(kept) and identical(kept, end)
    :quadratic(handles, end) => {
      after is :quadratic(same, kept) and identical(same, handles) and identical(kept, end)
    }
    :cubic(_, _, end) => after is :quadratic(_, kept) and identical(kept, end)
  }
}

// The points of the two outlines pair up, one for one.
pub spec fn can_blend(a: QuadraticOutline, b: QuadraticOutline) -> Bool {
  a.contours.size == b.contours.size
    and every c in 0..a.contours.size { can_blend_contours(a.contours[c], b.contours[c]) }
}

pub spec fn can_blend_contours(a: QuadraticContour, b: QuadraticContour) -> Bool {
  a.is_closed == b.is_closed
    and a.segments.size == b.segments.size
    and every s in 0..a.segments.size { handle_count(a.segments[s]) == handle_count(b.segments[s]) }
}

// Only a line has none.
pub spec fn handle_count(segment: QuadraticSegment) -> Int {
  if segment is :quadratic(handles, _) { handles.size } else { 0 }
}

// Every cubic is replaced by the handles for a count that passes the error bound.
pub spec fn passes_bound(before: Outline, after: QuadraticOutline, tolerance: F64) -> Bool {
  every c in 0..before.contours.size {
    every s in 0..before.contours[c].segments.size {
      if curve_at(before, c, s) is some(curve) {
        segment_at(after, c, s) is some(:quadratic(handles, _))
          and identical(handles, Fit(curve, tolerance).handles(handles.size))
          and passes(Fit(curve, tolerance), handles.size)
      }
    }
  }
}

// With fewer pieces for any cubic than `after` has, some variant wouldn't pass.
pub spec fn has_fewest_pieces(
  variants: [Outline],
  after: QuadraticOutline,
  tolerance: F64,
) -> Bool {
  every c in 0..after.contours.size {
    every s in 0..after.contours[c].segments.size {
      if variants.size > 0 and curve_at(variants[0], c, s) is not none {
        every fewer in 1..handle_count(after.contours[c].segments[s]) {
          is_too_few(fewer, variants, c, s, tolerance)
        }
      }
    }
  }
}

pub spec fn is_too_few(
  count: Count,
  variants: [Outline],
  c: Size,
  s: Size,
  tolerance: F64,
) -> Bool {
  any variant in variants {
    curve_at(variant, c, s) is some(curve) and not passes(Fit(curve, tolerance), count)
  }
}

// Returns the cubic at a place, which starts where the segment before it ends.
pub spec fn curve_at(outline: Outline, c: Size, s: Size) -> Cubic? {
  contour = try outline.contours.get(c)
  :cubic(first_handle, second_handle, end) = try contour.segments.get(s) else return none
  start = match contour.segments.get(s - 1) {
    none => contour.start
    some(:line(last)) | some(:quadratic(_, last)) | some(:cubic(_, _, last)) => last
  }

  Cubic { start, first_handle, second_handle, end }
}

spec fn segment_at(outline: QuadraticOutline, c: Size, s: Size) -> QuadraticSegment? {
  try (try outline.contours.get(c)).segments.get(s)
}
