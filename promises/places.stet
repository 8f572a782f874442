// Finds the cubic or the segment that a claim is about, without the package's own lookups.
import ../cubic { Cubic }
import ../outline { Contour, Outline, QuadraticOutline, QuadraticSegment }

pub spec fn curve_at(outline: Outline, c: Size, s: Size) -> Cubic? {
  curve_in(try outline.contours.get(c), s)
}

// Returns the cubic at a position, which starts where the segment before it ends.
pub spec fn curve_in(contour: Contour, s: Size) -> Cubic? {
  :cubic(first_handle, second_handle, end) = try contour.segments.get(s) else return none
  start = match contour.segments.get(s - 1) {
    none => contour.start
    some(:line(last)) | some(:quadratic(_, last)) | some(:cubic(_, _, last)) => last
  }

  Cubic { start, first_handle, second_handle, end }
}

pub spec fn segment_at(outline: QuadraticOutline, c: Size, s: Size) -> QuadraticSegment? {
  try (try outline.contours.get(c)).segments.get(s)
}

pub spec fn is_single_point(curve: Cubic) -> Bool {
  curve.start == curve.first_handle == curve.second_handle == curve.end
}
