// What TrueType points promise, from which requests are accepted to how the points are listed.
import ../correspondence { all_correspond }
import ../cubic { Cubic }
import ../outline {
  Contour, Handles, Outline, Point, QuadraticContour, QuadraticOutline, QuadraticSegment, Segment,
}
import ../textbook { unit_vector }
import ../truetype { TrueTypeOutline, TrueTypePoint }

pub spec fn is_acceptable_for_truetype(variants: [Outline], tolerance: F64) -> Bool {
  is_truetype_tolerance(tolerance)
    and all_correspond(variants)
    and every variant in variants { suits_grid(variant) }
}

pub spec fn is_truetype_tolerance(tolerance: F64) -> Bool { 1.0 <= tolerance < F64.infinity() }

pub spec fn is_within_grid_limits(at: Point) -> Bool {
  -16384.0 <= at.x <= 16383.0 and -16384.0 <= at.y <= 16383.0
}

pub spec fn has_no_fraction(at: Point) -> Bool {
  at.x.to_int() is some(x) and at.y.to_int() is some(y) and F64(x) == at.x and F64(y) == at.y
}

pub spec fn is_on_grid(at: Point) -> Bool { is_within_grid_limits(at) and has_no_fraction(at) }

// Every contour is closed, every point is in range, and all but a cubic's handles are whole.
pub spec fn suits_grid(outline: Outline) -> Bool {
  every contour in outline.contours { contour_suits_grid(contour) }
}

pub spec fn contour_suits_grid(contour: Contour) -> Bool {
  contour.is_closed
    and is_on_grid(contour.start)
    and every segment in contour.segments { segment_suits_grid(segment) }
}

pub spec fn segment_suits_grid(segment: Segment) -> Bool {
  match segment {
    :line(end) => is_on_grid(end)
    :quadratic(handles, end) => is_on_grid(end) and every handle in handles { is_on_grid(handle) }
    :cubic(first, second, end) =>
      is_within_grid_limits(first) and is_within_grid_limits(second) and is_on_grid(end)
  }
}

pub spec fn has_points_within_grid_limits(segment: Segment) -> Bool {
  match segment {
    :line(end) => is_within_grid_limits(end)
    :quadratic(handles, end) => {
      is_within_grid_limits(end) and every handle in handles { is_within_grid_limits(handle) }
    }
    :cubic(first, second, end) =>
      is_within_grid_limits(first) and is_within_grid_limits(second) and is_within_grid_limits(end)
  }
}

// A cubic's new handles are on the grid, and the outer two keep its directions.
pub spec fn obeys_grid(curve: Cubic, handles: Handles) -> Bool {
  opaque
  Cubic { start, first_handle, second_handle, end } = curve
  (every handle in handles { is_on_grid(handle) })
    and keeps_end(handles[0], start, first_handle, second_handle, end)
    and keeps_end(handles[handles.size - 1], end, second_handle, first_handle, start)
}

// The direction at an endpoint is toward the first of the other control points that isn't on it.
pub spec fn keeps_end(
  handle: Point,
  endpoint: Point,
  first: Point,
  second: Point,
  third: Point,
) -> Bool {
  aim = if first != endpoint { first } else if second != endpoint { second } else { third }
  if aim == endpoint { return true }

  (offset, heading) = (handle - endpoint, unit_vector(aim - endpoint))
  handle != endpoint
    and offset.dot(heading) > 0.0
    and offset.cross(heading).abs() <= 0.75
    and (aim.x != endpoint.x or handle.x == endpoint.x)
    and (aim.y != endpoint.y or handle.y == endpoint.y)
}

pub spec fn lies_on_grid(contour: QuadraticContour) -> Bool {
  is_on_grid(contour.start) and every segment in contour.segments {
    is_on_grid(segment.end()) and every handle in handles_of(segment) { is_on_grid(handle) }
  }
}

// The points are exactly those of the converted variants, with nothing rounded on the way.
pub spec fn lists_family(
  listed: [TrueTypeOutline],
  variants: [QuadraticOutline],
  is_reversed: Bool,
) -> Bool {
  listed.size == variants.size and every v in 0..variants.size {
    listed[v].contours.size == variants[v].contours.size
      and every c in 0..variants[v].contours.size {
        lists_contour(
          listed[v].contours[c],
          variants[v].contours[c],
          ends_at_start(variants, c),
          is_reversed,
        )
      }
  }
}

// In every variant, this contour has a last segment, which ends at its start.
pub spec fn ends_at_start(variants: [QuadraticOutline], c: Size) -> Bool {
  every variant in variants {
    variant.contours.get(c) is some(contour)
      and contour.segments.size > 0
      and contour.segments[contour.segments.size - 1].end() == contour.start
  }
}

pub spec fn lists_contour(
  points: [TrueTypePoint],
  contour: QuadraticContour,
  drops_last: Bool,
  is_reversed: Bool,
) -> Bool {
  opaque
  all = marks(contour.start, contour.segments)
  size = if drops_last { all.size - 1 } else { all.size }
  points.size == size and every i in 0..size {
    is_at(points[i], all[if is_reversed and i > 0 { size - i } else { i }])
  }
}

pub spec data Mark { at: Point, is_on_curve: Bool }

// The start, and then each segment's handles and its end.
pub spec fn marks(start: Point, segments: [QuadraticSegment]) -> [Mark] {
  claim result.size > segments.size

  last = segments.last() else return [Mark { at: start, is_on_curve: true }]
  marks(start, segments[..segments.size - 1])
    + handles_of(last).map(at => Mark { at, is_on_curve: false })
    + [Mark { at: last.end(), is_on_curve: true }]
}

pub spec fn handles_of(segment: QuadraticSegment) -> [Point] {
  if segment is :quadratic(handles, _) { handles } else { [] }
}

pub spec fn is_at(listed: TrueTypePoint, mark: Mark) -> Bool {
  F64(listed.x) == mark.at.x
    and F64(listed.y) == mark.at.y
    and listed.is_on_curve == mark.is_on_curve
}

// Each contour has the same number of points in both, on and off the curve in the same order.
pub spec fn pairs_up(a: TrueTypeOutline, b: TrueTypeOutline) -> Bool {
  a.contours.size == b.contours.size
    and every c in 0..a.contours.size { points_pair_up(a.contours[c], b.contours[c]) }
}

pub spec fn points_pair_up(a: [TrueTypePoint], b: [TrueTypePoint]) -> Bool {
  a.size == b.size and every i in 0..a.size { a[i].is_on_curve == b[i].is_on_curve }
}
