// Carries what's proved of one fitted curve over to a whole outline.
import ../cubic { Cubic }
import ../fit { passing_keeps_directions, passing_piece_is_close }
import ../outline { Handles, Outline, QuadraticOutline }
import ../promises {
  curve_at, is_close_at, is_enough, is_faithful, is_fitted, is_ordinary, keeps_directions,
  passes_bound, stays_close,
}

pub proof fn passing_is_faithful(before: Outline, after: QuadraticOutline, tolerance: F64) {
  require passes_bound(before, after, tolerance)
  claim is_faithful(before, after, tolerance)

  prove every curve: Cubic {
    every handles: Handles {
      if is_fitted(handles, curve, tolerance) and is_enough(handles.size, curve, tolerance) {
        stays_close(curve, handles, tolerance) and keeps_directions(curve, handles, tolerance)
      }
    }
  } by {
    passing_stays_close(curve, handles, tolerance)
    passing_keeps_directions(curve, tolerance, handles.size)
  }
}

proof fn passing_stays_close(curve: Cubic, handles: Handles, tolerance: F64) {
  require is_fitted(handles, curve, tolerance), is_enough(handles.size, curve, tolerance)
  claim stays_close(curve, handles, tolerance)

  if is_ordinary(curve, tolerance) {
    prove every index in 0..handles.size {
      every t: F64 {
        if 0.0 <= t <= 1.0 { is_close_at(curve, handles, index, t, tolerance) }
      }
    } by {
      passing_piece_is_close(curve, tolerance, handles.size, index, t)
    }
  }
}
