// Gathers what holds of the line or the curve that replaces each cubic in an outline.
import ../cubic { Cubic }
import ../fit { Fit, Units }
import ../outline { Handles, Outline, QuadraticOutline }
import ../textbook { points_within }
import ./counts { is_enough }
import ./directions { keeps_directions }
import ./lines { may_be_line, stays_on_line }
import ./places { curve_at, is_single_point, segment_at }
import ./tolerance { stays_close }
import ./truetype_points { obeys_grid }

// Every cubic's replacement has passed the package's own checks. A line replaces one that's a
// single point or is judged straight. A curve has passed those of the error, the directions and the
// grid.
pub spec fn passes_checks(
  before: Outline,
  after: QuadraticOutline,
  tolerance: F64,
  units: Units,
) -> Bool {
  every c in 0..before.contours.size {
    every s in 0..before.contours[c].segments.size {
      if curve_at(before, c, s) is some(curve) {
        segment_at(after, c, s) is some(segment) and match segment {
          :line(_) => may_be_line(curve)
          :quadratic(handles, _) => {
            is_fitted(handles, curve, tolerance, units)
              and is_enough(handles.size, curve, tolerance, units)
          }
        }
      }
    }
  }
}

pub spec fn is_fitted(handles: Handles, curve: Cubic, tolerance: F64, units: Units) -> Bool {
  opaque
  identical(handles, Fit(curve, tolerance, units).handles(handles.size))
}

// What `passes_checks` means for the shapes, in terms that owe nothing to the package's own check.
pub spec fn is_faithful(
  before: Outline,
  after: QuadraticOutline,
  tolerance: F64,
  units: Units,
) -> Bool {
  opaque
  every c in 0..before.contours.size {
    every s in 0..before.contours[c].segments.size {
      if curve_at(before, c, s) is some(curve) {
        segment_at(after, c, s) is some(segment) and match segment {
          :line(_) => is_single_point(curve) or stays_on_line(curve)
          :quadratic(handles, _) => {
            stays_close(curve, handles, tolerance) and obeys_units(curve, handles, tolerance, units)
          }
        }
      }
    }
  }
}

pub spec fn obeys_units(curve: Cubic, handles: Handles, tolerance: F64, units: Units) -> Bool {
  match units {
    :fractional => keeps_directions(curve, handles, tolerance)
    :whole => if points_within(curve, 16384.0) { obeys_grid(curve, handles) }
  }
}
