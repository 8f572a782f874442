// The reasons for refusing to make TrueType points.
import ./correspondence { Mismatch, all_correspond, first_mismatch, is_first_mismatch }
import ./grid { highest, is_in_truetype_range, is_whole, lowest }
import ./outline { Contour, Outline, Segment }
import ./problems { Place }
import ./promises/truetype_points {
  contour_suits_grid, has_no_fraction, has_points_within_grid_limits, is_acceptable_for_truetype,
  is_truetype_tolerance, is_within_grid_limits, segment_suits_grid, suits_grid,
}

pub type TrueTypeProblem =
  | bad_tolerance(F64)  // It isn't a finite number of at least 1.
  | mismatch(Mismatch)
  | out_of_range(Place)  // A coordinate is NaN, or isn't from -16384 to 16383.
  | not_whole(Place)     // A point that has to be kept isn't on whole units.
  | open_contour(Place)  // The segment is the one just past its last.

// Returns what's wrong with a request, if anything is.
pub fn first_problem(variants: [Outline], tolerance: F64) -> TrueTypeProblem? {
  claim (result is none) == is_acceptable_for_truetype(variants, tolerance)
  claim if result is some(problem) { is_first_truetype_problem(problem, variants, tolerance) }

  if not (tolerance.is_finite() and tolerance >= 1.0) { return :bad_tolerance(tolerance) }
  if first_mismatch(variants) is some(mismatch) { return :mismatch(mismatch) }
  for v, variant in variants {
    for c, contour in variant.contours {
      if contour_problem(contour, v, c) is some(problem) { return problem }
    }
  }

  none
}

fn contour_problem(contour: Contour, variant: Size, index: Size) -> TrueTypeProblem? {
  claim (result is none) == contour_suits_grid(contour)
  claim if result is some(problem) {
    place_of(problem) is some(at)
      and at.variant == variant
      and at.contour == index
      and is_first_in_contour(problem, contour, at.segment)
  }

  first = Place { variant, contour: index, segment: 0 }
  if not is_in_truetype_range(contour.start) { return :out_of_range(first) }
  if not is_whole(contour.start) { return :not_whole(first) }
  for s, segment in contour.segments {
    if not has_points_in_truetype_range(segment) {
      return :out_of_range(Place { ..first, segment: s })
    }

    if not keeps_whole_points(segment) { return :not_whole(Place { ..first, segment: s }) }
  }

  if contour.is_closed { return none }
  :open_contour(Place { ..first, segment: contour.segments.size })
}

fn has_points_in_truetype_range(segment: Segment) -> Bool {
  claim result == has_points_within_grid_limits(segment)

  segment.all_points(is_in_truetype_range)
}

// A cubic's handles are replaced, so they may be fractional.
fn keeps_whole_points(segment: Segment) -> Bool {
  claim (result and has_points_within_grid_limits(segment)) == segment_suits_grid(segment)

  match segment {
    :line(end) | :cubic(_, _, end) => is_whole(end)
    :quadratic(handles, end) => handles.all(handle => is_whole(handle)) and is_whole(end)
  }
}

pub TrueTypeProblem is Shown {
  fn text(self) -> Text {
    match self {
      :bad_tolerance(given) => "the tolerance has to be finite and at least 1, but is {given}"
      :mismatch(mismatch) => "{mismatch}"
      :out_of_range(place) => "{place} has a coordinate that isn't between {lowest} and {highest}"
      :not_whole(place) => "{place} has a start, an end or a quadratic's handle that isn't whole"
      :open_contour(place) => "{place} is the end of an open contour, which TrueType can't hold"
    }
  }
}

// The request really has this problem, and has none that's due to be reported before it.
pub spec fn is_first_truetype_problem(
  problem: TrueTypeProblem,
  variants: [Outline],
  tolerance: F64,
) -> Bool {
  if not is_truetype_tolerance(tolerance) {
    return problem is :bad_tolerance(given) and identical(given, tolerance)
  }

  if not all_correspond(variants) {
    return problem is :mismatch(named) and is_first_mismatch(named, variants)
  }

  place = place_of(problem) else return false
  outline = variants.get(place.variant) else return false
  contour = outline.contours.get(place.contour) else return false
  (every v in 0..place.variant { suits_grid(variants[v]) })
    and (every c in 0..place.contour { contour_suits_grid(outline.contours[c]) })
    and is_first_in_contour(problem, contour, place.segment)
}

spec fn is_first_in_contour(problem: TrueTypeProblem, contour: Contour, s: Size) -> Bool {
  if not is_within_grid_limits(contour.start) { return s == 0 and problem is :out_of_range(_) }
  if not has_no_fraction(contour.start) { return s == 0 and problem is :not_whole(_) }
  if s > contour.segments.size { return false }
  if any earlier in 0..s { not segment_suits_grid(contour.segments[earlier]) } { return false }
  segment =
    contour.segments.get(s) else return problem is :open_contour(_) and not contour.is_closed
  if not has_points_within_grid_limits(segment) { return problem is :out_of_range(_) }
  problem is :not_whole(_) and not segment_suits_grid(segment)
}

spec fn place_of(problem: TrueTypeProblem) -> Place? {
  match problem {
    :out_of_range(place) | :not_whole(place) | :open_contour(place) => place
    :bad_tolerance(_) | :mismatch(_) => none
  }
}
