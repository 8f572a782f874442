// What TrueType points promise, in the terms that their claims use. None of this is compiled.
import ./cubic { Cubic }
import ./outline { Contour, Handles, Outline, Point, Segment }
import ./textbook { unit_vector }

pub spec fn suits_whole_units(tolerance: F64) -> Bool { 1.0 <= tolerance < F64.infinity() }

pub spec fn is_in_bounds(at: Point) -> Bool {
  -16384.0 <= at.x <= 16383.0 and -16384.0 <= at.y <= 16383.0
}

pub spec fn has_no_fraction(at: Point) -> Bool {
  at.x.to_int() is some(x) and at.y.to_int() is some(y) and F64(x) == at.x and F64(y) == at.y
}

pub spec fn is_on_grid(at: Point) -> Bool { is_in_bounds(at) and has_no_fraction(at) }

// Every contour is closed, every point is in range, and all but a cubic's handles are whole.
pub spec fn suits_grid(outline: Outline) -> Bool {
  every contour in outline.contours { contour_suits_grid(contour) }
}

pub spec fn contour_suits_grid(contour: Contour) -> Bool {
  contour.is_closed
    and is_on_grid(contour.start)
    and every segment in contour.segments { segment_suits_grid(segment) }
}

pub spec fn segment_suits_grid(segment: Segment) -> Bool {
  match segment {
    :line(end) => is_on_grid(end)
    :quadratic(handles, end) => is_on_grid(end) and every handle in handles { is_on_grid(handle) }
    :cubic(first, second, end) => is_in_bounds(first) and is_in_bounds(second) and is_on_grid(end)
  }
}

pub spec fn stays_in_bounds(segment: Segment) -> Bool {
  match segment {
    :line(end) => is_in_bounds(end)
    :quadratic(handles, end) => {
      is_in_bounds(end) and every handle in handles { is_in_bounds(handle) }
    }
    :cubic(first, second, end) => is_in_bounds(first) and is_in_bounds(second) and is_in_bounds(end)
  }
}

// A cubic's new handles are on the grid, and the outer two keep its directions.
pub spec fn obeys_grid(curve: Cubic, handles: Handles) -> Bool {
  opaque
  Cubic { start, first_handle, second_handle, end } = curve
  (every handle in handles { is_on_grid(handle) })
    and keeps_end(handles[0], start, first_handle, second_handle, end)
    and keeps_end(handles[handles.size - 1], end, second_handle, first_handle, start)
}

// The direction at an endpoint is toward the first of the other control points that isn't on it.
pub spec fn keeps_end(
  handle: Point,
  endpoint: Point,
  first: Point,
  second: Point,
  third: Point,
) -> Bool {
  aim = if first != endpoint { first } else if second != endpoint { second } else { third }
  if aim == endpoint { return true }

  (offset, heading) = (handle - endpoint, unit_vector(aim - endpoint))
  handle != endpoint
    and offset.dot(heading) > 0.0
    and offset.cross(heading).abs() <= 0.75
    and (aim.x != endpoint.x or handle.x == endpoint.x)
    and (aim.y != endpoint.y or handle.y == endpoint.y)
}
