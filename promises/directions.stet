// How handles in fractional units keep a cubic's end directions.
import ../cubic { Cubic }
import ../outline { Handles, Point }
import ../textbook { extent_of, heading_from, max_norm, size_of, unit_vector }
import ./places { is_single_point }
import ./refusals { finest_for }

// The first and last handles lie on the cubic's tangents.
pub spec fn keeps_directions(curve: Cubic, handles: Handles, tolerance: F64) -> Bool {
  opaque
  Cubic { start, first_handle, second_handle, end } = curve
  leaving = heading_from(start, first_handle, second_handle, end)
  returning = heading_from(end, second_handle, first_handle, start)
  (first, last, count) = (handles[0], handles[handles.size - 1], F64(handles.size))
  if handles.size == 1 {
    at_start = lone_handle_slack(first - start, size_of(curve), extent_of(curve), tolerance)
    at_end = lone_handle_slack(last - end, size_of(curve), extent_of(curve), tolerance)
    return is_single_point(curve)
      or (is_ahead(first, start, leaving, at_start) and is_ahead(last, end, returning, at_end))
  }

  least = min(tolerance, max(extent_of(curve) / count, finest_for(curve))) / 8.0
  identical(first, on_tangent(start, leaving, first_handle, count, least))
    and identical(last, on_tangent(end, returning, second_handle, count, least))
}

// How far a lone handle may turn the direction at an endpoint, if it's at this offset from there.
pub spec fn lone_handle_slack(offset: Point, size: F64, extent: F64, tolerance: F64) -> F64 {
  reach = max(max_norm(offset), tolerance / 8.0)
  min(1e-9 + max(64.0 * F64.epsilon() * (size / extent), F64.epsilon() * (size / reach)), 0.03)
}

// Seen from the endpoint, the handle is off the heading by an angle whose sine is at most `most`.
pub spec fn is_ahead(handle: Point, endpoint: Point, heading: Point, most: F64) -> Bool {
  toward = unit_vector(handle - endpoint)
  endpoint != handle and toward.dot(heading) > 0.0 and toward.cross(heading).abs() <= most
}

// The point along the heading that matches the cubic's velocity, but is at least `least` out.
spec fn on_tangent(
  endpoint: Point,
  heading: Point,
  handle: Point,
  count: F64,
  least: F64,
) -> Point {
  endpoint + heading * max(1.5 * (handle - endpoint).dot(heading) / count, least)
}
