// Which requests `convert` and `convert_all` accept.
import ../correspondence { all_correspond }
import ../cubic { Cubic }
import ../outline { Contour, Outline, Point, Segment }
import ../textbook { size_of }
import ./places { curve_in }

pub spec fn is_acceptable_for_floats(variants: [Outline], tolerance: F64) -> Bool {
  is_float_tolerance(tolerance)
    and all_correspond(variants)
    and every variant in variants { suits_floats(variant, tolerance) }
}

pub spec fn is_float_tolerance(tolerance: F64) -> Bool { 0.0 < tolerance < F64.infinity() }

// Every point is in range, and no cubic is so large that the tolerance is lost in its rounding.
pub spec fn suits_floats(outline: Outline, tolerance: F64) -> Bool {
  every contour in outline.contours { contour_suits_floats(contour, tolerance) }
}

pub spec fn contour_suits_floats(contour: Contour, tolerance: F64) -> Bool {
  is_within_1e300(contour.start)
    and every s in 0..contour.segments.size { segment_suits_floats(contour, s, tolerance) }
}

pub spec fn segment_suits_floats(contour: Contour, s: Size, tolerance: F64) -> Bool {
  require s < contour.segments.size

  has_points_within_1e300(contour.segments[s])
    and if curve_in(contour, s) is some(curve) { not (tolerance < finest_for(curve)) }
}

// This is about 5.7e-14 of the largest coordinate.
pub spec fn finest_for(curve: Cubic) -> F64 { 256.0 * F64.epsilon() * size_of(curve) }

pub spec fn has_points_within_1e300(segment: Segment) -> Bool {
  match segment {
    :line(end) => is_within_1e300(end)
    :quadratic(handles, end) => is_within_1e300(end)
      and every handle in handles { is_within_1e300(handle) }
    :cubic(first, second, end) =>
      is_within_1e300(first) and is_within_1e300(second) and is_within_1e300(end)
  }
}

pub spec fn is_within_1e300(point: Point) -> Bool {
  -1e300 <= point.x <= 1e300 and -1e300 <= point.y <= 1e300
}
