// The reasons for refusing a conversion.
import ./correspondence { Mismatch, all_correspond, first_mismatch, is_first_mismatch }
import ./cubic { Cubic }
import ./outline { Contour, Outline, Point }
import ./promises/places { curve_in }
import ./promises/refusals {
  contour_suits_floats, finest_for, has_points_within_1e300, is_acceptable_for_floats,
  is_float_tolerance, is_within_1e300, segment_suits_floats, suits_floats,
}
import ./rounding { finest_tolerance }

// This leaves room for the sums and differences of points, which would overflow near 1e308.
const max_coordinate = 1e300

// One segment of one variant. All count from 0, and a contour's start belongs to its segment 0.
pub data Place { variant: Size, contour: Size, segment: Size }

pub type Problem =
  | bad_tolerance(F64)  // It isn't a finite number above 0.
  | mismatch(Mismatch)
  | bad_coordinate(Place)           // It's NaN, infinite or beyond 1e300 in size.
  | tolerance_too_fine(Place, F64)  // This holds the finest one that the curve there allows.

// Returns what's wrong with a request, if anything is.
pub fn first_problem(variants: [Outline], tolerance: F64) -> Problem? {
  claim (result is none) == is_acceptable_for_floats(variants, tolerance)
  claim if result is some(problem) { is_first_problem(problem, variants, tolerance) }

  if not (tolerance.is_finite() and tolerance > 0.0) { return :bad_tolerance(tolerance) }
  if first_mismatch(variants) is some(mismatch) { return :mismatch(mismatch) }
  for v, variant in variants {
    for c, contour in variant.contours {
      if contour_problem(contour, v, c, tolerance) is some(problem) { return problem }
    }
  }

  none
}

fn contour_problem(contour: Contour, variant: Size, index: Size, tolerance: F64) -> Problem? {
  claim (result is none) == contour_suits_floats(contour, tolerance)
  claim if result is some(problem) {
    place_of(problem) is some(at)
      and at.variant == variant
      and at.contour == index
      and is_first_in_contour(problem, contour, at.segment, tolerance)
  }

  if not is_in_float_range(contour.start) {
    return :bad_coordinate(Place { variant, contour: index, segment: 0 })
  }

  for s, segment in contour.segments {
    place = Place { variant, contour: index, segment: s }
    if not segment.all_points(is_in_float_range) { return :bad_coordinate(place) }
    if Cubic.of_segment(contour, s) is some(curve) and tolerance < finest_tolerance(curve) {
      return :tolerance_too_fine(place, finest_tolerance(curve))
    }
  }

  none
}

fn is_in_float_range(point: Point) -> Bool {
  point.x.abs() <= max_coordinate and point.y.abs() <= max_coordinate
}

pub Place is Shown {
  fn text(self) -> Text { "variant {@variant}, contour {@contour}, segment {@segment}" }
}

pub Problem is Shown {
  fn text(self) -> Text {
    match self {
      :bad_tolerance(tolerance) => "the tolerance has to be finite and above 0, but is {tolerance}"
      :mismatch(mismatch) => "{mismatch}"
      :bad_coordinate(place) => "{place} has a coordinate that isn't between -1e300 and 1e300"
      :tolerance_too_fine(place, finest) => {
        "{place} needs a tolerance of at least {finest}, since floats round at that scale"
      }
    }
  }
}

// The request really has this problem, and has none that's due to be reported before it.
pub spec fn is_first_problem(problem: Problem, variants: [Outline], tolerance: F64) -> Bool {
  if not is_float_tolerance(tolerance) {
    return problem is :bad_tolerance(given) and identical(given, tolerance)
  }

  if not all_correspond(variants) {
    return problem is :mismatch(named) and is_first_mismatch(named, variants)
  }

  place = place_of(problem) else return false
  outline = variants.get(place.variant) else return false
  contour = outline.contours.get(place.contour) else return false
  (every v in 0..place.variant { suits_floats(variants[v], tolerance) })
    and (every c in 0..place.contour { contour_suits_floats(outline.contours[c], tolerance) })
    and is_first_in_contour(problem, contour, place.segment, tolerance)
}

spec fn is_first_in_contour(problem: Problem, contour: Contour, s: Size, tolerance: F64) -> Bool {
  if not is_within_1e300(contour.start) { return s == 0 and problem is :bad_coordinate(_) }
  segment = contour.segments.get(s) else return false
  if any earlier in 0..s { not segment_suits_floats(contour, earlier, tolerance) } { return false }
  if not has_points_within_1e300(segment) { return problem is :bad_coordinate(_) }
  problem is :tolerance_too_fine(_, finest)
    and curve_in(contour, s) is some(curve)
    and identical(finest, finest_for(curve))
    and tolerance < finest
}

spec fn place_of(problem: Problem) -> Place? {
  match problem {
    :bad_coordinate(place) | :tolerance_too_fine(place, _) => place
    :bad_tolerance(_) | :mismatch(_) => none
  }
}
