// The reasons for refusing to make TrueType points.
import ./correspondence { Mismatch, first_mismatch }
import ./grid { highest, is_in_range, is_whole, lowest }
import ./outline { Contour, Outline, Segment }
import ./problems { Place }

pub type TrueTypeProblem =
  | bad_tolerance(F64)  // It isn't a finite number of at least 1.
  | mismatch(Mismatch)
  | out_of_range(Place)  // A coordinate is NaN, or isn't from -16384 to 16383.
  | not_whole(Place)     // A point that has to be kept isn't on whole units.
  | open_contour(Place)  // The segment is the one just past its last.

// Returns what's wrong with a request, if anything is.
pub fn first_problem(variants: [Outline], tolerance: F64) -> TrueTypeProblem? {
  if not (tolerance.is_finite() and tolerance >= 1.0) { return :bad_tolerance(tolerance) }
  if first_mismatch(variants) is some(mismatch) { return :mismatch(mismatch) }
  for v, variant in variants {
    for c, contour in variant.contours {
      if contour_problem(contour, v, c) is some(problem) { return problem }
    }
  }

  none
}

fn contour_problem(contour: Contour, variant: Size, index: Size) -> TrueTypeProblem? {
  first = Place { variant, contour: index, segment: 0 }
  if not is_in_range(contour.start) { return :out_of_range(first) }
  if not is_whole(contour.start) { return :not_whole(first) }
  for s, segment in contour.segments {
    if not has_points_in_range(segment) { return :out_of_range(Place { ..first, segment: s }) }
    if not keeps_whole_points(segment) { return :not_whole(Place { ..first, segment: s }) }
  }

  if contour.is_closed { return none }
  :open_contour(Place { ..first, segment: contour.segments.size })
}

fn has_points_in_range(segment: Segment) -> Bool {
  match segment {
    :line(end) => is_in_range(end)
    :quadratic(handles, end) => handles.all(handle => is_in_range(handle)) and is_in_range(end)
    :cubic(first, second, end) => is_in_range(first) and is_in_range(second) and is_in_range(end)
  }
}

// A cubic's handles are replaced, so they may be fractional.
fn keeps_whole_points(segment: Segment) -> Bool {
  match segment {
    :line(end) | :cubic(_, _, end) => is_whole(end)
    :quadratic(handles, end) => handles.all(handle => is_whole(handle)) and is_whole(end)
  }
}

pub TrueTypeProblem is Shown {
  fn text(self) -> Text {
    match self {
      :bad_tolerance(given) => "the tolerance has to be finite and at least 1, but is {given}"
      :mismatch(mismatch) => "{mismatch}"
      :out_of_range(place) => "{place} has a coordinate that isn't between {lowest} and {highest}"
      :not_whole(place) => "{place} has a start, an end or a quadratic's handle that isn't whole"
      :open_contour(place) => "{place} is the end of an open contour, which TrueType can't hold"
    }
  }
}
