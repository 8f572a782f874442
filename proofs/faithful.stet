// Carries what's proved of one fitted curve over to a whole outline.
import ../cubic { Cubic }
import ../fit { Units, passing_keeps_directions, passing_obeys_grid, passing_piece_is_close }
import ../outline { Handles, Outline, QuadraticOutline }
import ../promises/counts { is_enough }
import ../promises/lines { stays_on_line }
import ../promises/replacements { is_faithful, is_fitted, obeys_units, passes_checks }
import ../promises/tolerance { is_close_at, is_ordinary, stays_close }
import ../straight { is_judged_straight, straight_stays_on_line }
import ../textbook { points_within }

pub proof fn passing_is_faithful(
  before: Outline,
  after: QuadraticOutline,
  tolerance: F64,
  units: Units,
) {
  require passes_checks(before, after, tolerance, units)
  claim is_faithful(before, after, tolerance, units)

  prove every curve: Cubic {
    if is_judged_straight(curve) { stays_on_line(curve) }
  } by {
    straight_stays_on_line(curve)
  }

  prove every curve: Cubic {
    every handles: Handles {
      if is_fitted(handles, curve, tolerance, units)
          and is_enough(handles.size, curve, tolerance, units) {
        stays_close(curve, handles, tolerance) and obeys_units(curve, handles, tolerance, units)
      }
    }
  } by {
    passing_stays_close(curve, handles, tolerance, units)
    match units {
      :fractional => passing_keeps_directions(curve, tolerance, handles.size)
      :whole => if points_within(curve, 16384.0) {
        passing_obeys_grid(curve, tolerance, handles.size)
      }
    }
  }
}

proof fn passing_stays_close(curve: Cubic, handles: Handles, tolerance: F64, units: Units) {
  require is_fitted(handles, curve, tolerance, units),
    is_enough(handles.size, curve, tolerance, units)
  claim stays_close(curve, handles, tolerance)

  if is_ordinary(curve, tolerance) {
    prove every index in 0..handles.size {
      every t: F64 {
        if 0.0 <= t <= 1.0 { is_close_at(curve, handles, index, t, tolerance) }
      }
    } by {
      passing_piece_is_close(curve, tolerance, units, handles.size, index, t)
    }
  }
}
