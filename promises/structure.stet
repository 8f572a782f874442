// What a conversion keeps of an outline, and what lets its results be blended.
import ../outline {
  Contour, Outline, QuadraticContour, QuadraticOutline, QuadraticSegment, Segment,
}

// Nothing is added, dropped or moved, and only cubics are replaced.
pub spec fn keeps_outline(before: Outline, after: QuadraticOutline) -> Bool {
  after.contours.size == before.contours.size
    and every c in 0..before.contours.size { keeps_contour(before.contours[c], after.contours[c]) }
}

pub spec fn keeps_contour(before: Contour, after: QuadraticContour) -> Bool {
  identical(after.start, before.start)
    and after.is_closed == before.is_closed
    and after.segments.size == before.segments.size
    and every s in 0..before.segments.size { keeps_segment(before.segments[s], after.segments[s]) }
}

pub spec fn keeps_segment(before: Segment, after: QuadraticSegment) -> Bool {
  match before {
    :line(end) => after is :line(kept) and identical(kept, end)
    :quadratic(handles, end) => {
      after is :quadratic(same, kept) and identical(same, handles) and identical(kept, end)
    }
    :cubic(_, _, end) => identical(after.end(), end)
  }
}

// The points of the two outlines pair up, one for one.
pub spec fn can_blend(a: QuadraticOutline, b: QuadraticOutline) -> Bool {
  a.contours.size == b.contours.size
    and every c in 0..a.contours.size { can_blend_contours(a.contours[c], b.contours[c]) }
}

pub spec fn can_blend_contours(a: QuadraticContour, b: QuadraticContour) -> Bool {
  a.is_closed == b.is_closed
    and a.segments.size == b.segments.size
    and every s in 0..a.segments.size { handle_count(a.segments[s]) == handle_count(b.segments[s]) }
}

// Only a line has none.
pub spec fn handle_count(segment: QuadraticSegment) -> Int {
  if segment is :quadratic(handles, _) { handles.size } else { 0 }
}
