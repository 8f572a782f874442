// The reasons for refusing a conversion.
import ./correspondence { Mismatch, all_correspond, first_mismatch }
import ./cubic { Cubic }
import ./fit { finest_tolerance }
import ./outline { Contour, Outline, Point, Segment }
import ./promises { contour_suits_floats, is_usable, suits_floats }

// This leaves room for the sums and differences of points, which would overflow near 1e308.
const max_coordinate = 1e300

// One segment of one variant. All count from 0, and a contour's start belongs to its segment 0.
pub data Place { variant: Size, contour: Size, segment: Size }

pub type Problem =
  | bad_tolerance(F64)  // It isn't a finite number above 0.
  | mismatch(Mismatch)
  | bad_coordinate(Place)           // It's NaN, infinite or beyond 1e300 in size.
  | tolerance_too_fine(Place, F64)  // This holds the finest one that the curve there allows.

// Returns what's wrong with a request, if anything is.
pub fn first_problem(variants: [Outline], tolerance: F64) -> Problem? {
  claim (result is none)
    == (is_usable(tolerance)
      and all_correspond(variants)
      and every variant in variants { suits_floats(variant, tolerance) })

  if not (tolerance.is_finite() and tolerance > 0.0) { return :bad_tolerance(tolerance) }
  if first_mismatch(variants) is some(mismatch) { return :mismatch(mismatch) }
  for v, variant in variants {
    for c, contour in variant.contours {
      if contour_problem(contour, v, c, tolerance) is some(problem) { return problem }
    }
  }

  none
}

fn contour_problem(contour: Contour, variant: Size, index: Size, tolerance: F64) -> Problem? {
  claim (result is none) == contour_suits_floats(contour, tolerance)

  if not is_in_range(contour.start) {
    return :bad_coordinate(Place { variant, contour: index, segment: 0 })
  }

  for s, segment in contour.segments {
    place = Place { variant, contour: index, segment: s }
    if not has_points_in_range(segment) { return :bad_coordinate(place) }
    if Cubic.of_segment(contour, s) is some(curve) and tolerance < finest_tolerance(curve) {
      return :tolerance_too_fine(place, finest_tolerance(curve))
    }
  }

  none
}

fn has_points_in_range(segment: Segment) -> Bool {
  match segment {
    :line(end) => is_in_range(end)
    :quadratic(handles, end) => handles.all(handle => is_in_range(handle)) and is_in_range(end)
    :cubic(first, second, end) => is_in_range(first) and is_in_range(second) and is_in_range(end)
  }
}

fn is_in_range(point: Point) -> Bool {
  point.x.abs() <= max_coordinate and point.y.abs() <= max_coordinate
}

pub Place is Shown {
  fn text(self) -> Text { "variant {@variant}, contour {@contour}, segment {@segment}" }
}

pub Problem is Shown {
  fn text(self) -> Text {
    match self {
      :bad_tolerance(tolerance) => "the tolerance has to be finite and above 0, but is {tolerance}"
      :mismatch(mismatch) => "{mismatch}"
      :bad_coordinate(place) => "{place} has a coordinate that isn't between -1e300 and 1e300"
      :tolerance_too_fine(place, finest) => {
        "{place} needs a tolerance of at least {finest}, since floats round at that scale"
      }
    }
  }
}
