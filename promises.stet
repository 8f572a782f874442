// What a conversion promises, in the terms that its claims use. None of this is compiled.
import ./cubic { Cubic }
import ./fit { Count, Fit, Units }
import ./outline {
  Contour, Handles, Outline, Point, QuadraticContour, QuadraticOutline, QuadraticSegment, Segment,
}
import ./piece_count { passes }
import ./straight { Range, is_straight }
import ./textbook {
  box_for, extent_of, fits_in_box, heading_from, is_in_box, on_cubic, on_quadratic, size_of,
  squared_gap, unit_vector,
}
import ./truetype_promises { obeys_grid }

pub spec fn is_usable(tolerance: F64) -> Bool { 0.0 < tolerance < F64.infinity() }

// Every point is in range, and no cubic is so large that the tolerance is lost in its rounding.
pub spec fn suits_floats(outline: Outline, tolerance: F64) -> Bool {
  every contour in outline.contours { contour_suits_floats(contour, tolerance) }
}

pub spec fn contour_suits_floats(contour: Contour, tolerance: F64) -> Bool {
  is_modest(contour.start)
    and every s in 0..contour.segments.size { segment_suits_floats(contour, s, tolerance) }
}

pub spec fn segment_suits_floats(contour: Contour, s: Size, tolerance: F64) -> Bool {
  require s < contour.segments.size

  has_modest_points(contour.segments[s])
    and if curve_in(contour, s) is some(curve) { not (tolerance < finest_for(curve)) }
}

// This is about 5.7e-14 of the largest coordinate.
pub spec fn finest_for(curve: Cubic) -> F64 { 256.0 * F64.epsilon() * size_of(curve) }

pub spec fn has_modest_points(segment: Segment) -> Bool {
  match segment {
    :line(end) => is_modest(end)
    :quadratic(handles, end) => is_modest(end) and every handle in handles { is_modest(handle) }
    :cubic(first, second, end) => is_modest(first) and is_modest(second) and is_modest(end)
  }
}

pub spec fn is_modest(point: Point) -> Bool {
  -1e300 <= point.x <= 1e300 and -1e300 <= point.y <= 1e300
}

// Nothing is added, dropped or moved, and only cubics are replaced.
pub spec fn keeps_outline(before: Outline, after: QuadraticOutline) -> Bool {
  after.contours.size == before.contours.size
    and every c in 0..before.contours.size { keeps_contour(before.contours[c], after.contours[c]) }
}

pub spec fn keeps_contour(before: Contour, after: QuadraticContour) -> Bool {
  identical(after.start, before.start)
    and after.is_closed == before.is_closed
    and after.segments.size == before.segments.size
    and every s in 0..before.segments.size { keeps_segment(before.segments[s], after.segments[s]) }
}

pub spec fn keeps_segment(before: Segment, after: QuadraticSegment) -> Bool {
  match before {
    :line(end) => after is :line(kept) and identical(kept, end)
    :quadratic(handles, end) => {
      after is :quadratic(same, kept) and identical(same, handles) and identical(kept, end)
    }
    :cubic(_, _, end) => identical(after.end(), end)
  }
}

// The points of the two outlines pair up, one for one.
pub spec fn can_blend(a: QuadraticOutline, b: QuadraticOutline) -> Bool {
  a.contours.size == b.contours.size
    and every c in 0..a.contours.size { can_blend_contours(a.contours[c], b.contours[c]) }
}

pub spec fn can_blend_contours(a: QuadraticContour, b: QuadraticContour) -> Bool {
  a.is_closed == b.is_closed
    and a.segments.size == b.segments.size
    and every s in 0..a.segments.size { handle_count(a.segments[s]) == handle_count(b.segments[s]) }
}

// Only a line has none.
pub spec fn handle_count(segment: QuadraticSegment) -> Int {
  if segment is :quadratic(handles, _) { handles.size } else { 0 }
}

// A cubic has become a line exactly where all its variants should.
pub spec fn has_right_lines(variants: [Outline], after: QuadraticOutline) -> Bool {
  every c in 0..after.contours.size {
    every s in 0..after.contours[c].segments.size {
      if variants.size > 0 and curve_at(variants[0], c, s) is not none {
        (after.contours[c].segments[s] is :line(_)) == should_become_lines(variants, c, s)
      }
    }
  }
}

// Each variant is a point or is straight, they aren't all points, and the straight ones all agree
// in direction or all agree in spacing.
pub spec fn should_become_lines(variants: [Outline], c: Size, s: Size) -> Bool {
  opaque
  (every variant in variants {
    curve_at(variant, c, s) is some(curve) and may_be_line(curve)
  })
    and (any variant in variants { edge_at(variant, c, s) is not none })
    and (all_agree(variants, c, s, :direction) or all_agree(variants, c, s, :spacing))
}

pub spec fn may_be_line(curve: Cubic) -> Bool {
  is_single_point(curve) or is_judged_straight(curve)
}

pub spec fn is_single_point(curve: Cubic) -> Bool {
  curve.start == curve.first_handle == curve.second_handle == curve.end
}

// Returns the cubic at a position, unless it's a single point.
pub spec fn edge_at(outline: Outline, c: Size, s: Size) -> Cubic? {
  curve = try curve_at(outline, c, s)
  if is_single_point(curve) { none } else { curve }
}

pub spec type Aspect = direction | spacing

// No variant's range lies beyond another's.
pub spec fn all_agree(variants: [Outline], c: Size, s: Size, aspect: Aspect) -> Bool {
  every one in variants {
    every other in variants {
      if edge_at(one, c, s) is some(a) and edge_at(other, c, s) is some(b) {
        not exceeds(range_of(a, aspect).low, range_of(b, aspect).high)
      }
    }
  }
}

pub spec fn range_of(curve: Cubic, aspect: Aspect) -> Range {
  opaque
  match aspect {
    :direction => straight.directions(curve)
    :spacing => straight.spacings(curve)
  }
}

pub spec fn exceeds(a: Point, b: Point) -> Bool { a.x > b.x or a.y > b.y }

// proofs/straight.stet shows what this judgment means.
pub spec fn is_judged_straight(curve: Cubic) -> Bool {
  opaque
  is_straight(curve)
}

// Every cubic is replaced by the handles for a count that passes the error bound, unless it's
// straight or a single point, and has become a line.
pub spec fn passes_bound(
  before: Outline,
  after: QuadraticOutline,
  tolerance: F64,
  units: Units,
) -> Bool {
  every c in 0..before.contours.size {
    every s in 0..before.contours[c].segments.size {
      if curve_at(before, c, s) is some(curve) {
        segment_at(after, c, s) is some(segment) and match segment {
          :line(_) => may_be_line(curve)
          :quadratic(handles, _) => {
            is_fitted(handles, curve, tolerance, units)
              and is_enough(handles.size, curve, tolerance, units)
          }
        }
      }
    }
  }
}

// What `passes_bound` means for the shapes, in terms that owe nothing to the package's own check.
pub spec fn is_faithful(
  before: Outline,
  after: QuadraticOutline,
  tolerance: F64,
  units: Units,
) -> Bool {
  opaque
  every c in 0..before.contours.size {
    every s in 0..before.contours[c].segments.size {
      if curve_at(before, c, s) is some(curve) {
        segment_at(after, c, s) is some(segment) and match segment {
          :line(_) => is_single_point(curve) or stays_on_line(curve)
          :quadratic(handles, _) => {
            stays_close(curve, handles, tolerance) and obeys_units(curve, handles, tolerance, units)
          }
        }
      }
    }
  }
}

// The cubic has no bend or overshoot that the line between its ends would lose. Its handles are
// within 7e-15 of its size along each axis, and so within 1e-14 in all.
pub spec fn stays_on_line(curve: Cubic) -> Bool {
  opaque
  curve.start != curve.end
    and if fits_in_box(curve, 1e20) and size_of(curve) >= 1e-20 {
      is_near_line(curve.first_handle, curve.start, curve.end, 7e-15 * size_of(curve))
        and is_near_line(curve.second_handle, curve.start, curve.end, 7e-15 * size_of(curve))
    }
}

// Along each axis, the point is within `reach` of one that's between the line's ends.
pub spec fn is_near_line(at: Point, start: Point, end: Point, reach: F64) -> Bool {
  any share: F64 { is_near_share(at - start, end - start, share, reach) }
}

pub spec fn is_near_share(offset: Point, chord: Point, share: F64, reach: F64) -> Bool {
  0.0 <= share <= 1.0 and is_in_box(offset - chord * share, reach)
}

pub spec fn obeys_units(curve: Cubic, handles: Handles, tolerance: F64, units: Units) -> Bool {
  match units {
    :fractional => keeps_directions(curve, handles, tolerance)
    :whole => if fits_in_box(curve, 16384.0) { obeys_grid(curve, handles) }
  }
}

// In these ranges the prover can show that rounding is small. Tests cover the rest.
pub spec fn is_ordinary(curve: Cubic, tolerance: F64) -> Bool {
  1e-10 <= tolerance <= 1e10 and fits_in_box(curve, 1e6 * tolerance)
}

pub spec fn stays_close(curve: Cubic, handles: Handles, tolerance: F64) -> Bool {
  opaque
  if is_ordinary(curve, tolerance) {
    every index in 0..handles.size {
      every t: F64 {
        if 0.0 <= t <= 1.0 { is_close_at(curve, handles, index, t, tolerance) }
      }
    }
  }
}

// A point on one piece is within 1.00001 tolerances of the cubic's point at the same parameter.
pub spec fn is_close_at(
  curve: Cubic,
  handles: Handles,
  index: Size,
  t: F64,
  tolerance: F64,
) -> Bool {
  require index < handles.size

  start = if index == 0 { curve.start } else { piece_end(handles, index - 1, curve.end) }
  drawn = on_quadratic(start, handles[index], piece_end(handles, index, curve.end), t)
  (from, to) = (F64(index) / F64(handles.size), F64(index + 1) / F64(handles.size))
  squared_gap(drawn, on_cubic(curve, from + (to - from) * t), tolerance) <= 1.000_02
}

// The first and last handles lie on the cubic's tangents.
pub spec fn keeps_directions(curve: Cubic, handles: Handles, tolerance: F64) -> Bool {
  opaque
  Cubic { start, first_handle, second_handle, end } = curve
  leaving = heading_from(start, first_handle, second_handle, end)
  returning = heading_from(end, second_handle, first_handle, start)
  (first, last, count) = (handles[0], handles[handles.size - 1], F64(handles.size))
  if handles.size == 1 {
    at_start = lone_handle_slack(first - start, size_of(curve), extent_of(curve), tolerance)
    at_end = lone_handle_slack(last - end, size_of(curve), extent_of(curve), tolerance)
    return extent_of(curve) == 0.0
      or (is_ahead(first, start, leaving, at_start) and is_ahead(last, end, returning, at_end))
  }

  least = min(tolerance, max(extent_of(curve) / count, finest_for(curve))) / 8.0
  identical(first, on_tangent(start, leaving, first_handle, count, least))
    and identical(last, on_tangent(end, returning, second_handle, count, least))
}

// How far a lone handle may turn the direction at an endpoint, if it's at this offset from there.
pub spec fn lone_handle_slack(offset: Point, size: F64, extent: F64, tolerance: F64) -> F64 {
  reach = max(box_for(offset), tolerance / 8.0)
  min(1e-9 + max(64.0 * F64.epsilon() * (size / extent), F64.epsilon() * (size / reach)), 0.03)
}

// Seen from the endpoint, the handle is off the heading by an angle whose sine is at most `most`.
pub spec fn is_ahead(handle: Point, endpoint: Point, heading: Point, most: F64) -> Bool {
  toward = unit_vector(handle - endpoint)
  endpoint != handle and toward.dot(heading) > 0.0 and toward.cross(heading).abs() <= most
}

// The point along the heading that matches the cubic's velocity, but is at least `least` out.
spec fn on_tangent(
  endpoint: Point,
  heading: Point,
  handle: Point,
  count: F64,
  least: F64,
) -> Point {
  endpoint + heading * max(1.5 * (handle - endpoint).dot(heading) / count, least)
}

// With fewer pieces for any cubic than `after` has, some variant wouldn't pass.
pub spec fn has_fewest_pieces(
  variants: [Outline],
  after: QuadraticOutline,
  tolerance: F64,
  units: Units,
) -> Bool {
  every c in 0..after.contours.size {
    every s in 0..after.contours[c].segments.size {
      if variants.size > 0 and curve_at(variants[0], c, s) is not none {
        every fewer in 1..handle_count(after.contours[c].segments[s]) {
          is_too_few(fewer, variants, c, s, tolerance, units)
        }
      }
    }
  }
}

pub spec fn is_too_few(
  count: Count,
  variants: [Outline],
  c: Size,
  s: Size,
  tolerance: F64,
  units: Units,
) -> Bool {
  any variant in variants {
    curve_at(variant, c, s) is some(curve) and not is_enough(count, curve, tolerance, units)
  }
}

pub spec fn is_enough(count: Count, curve: Cubic, tolerance: F64, units: Units) -> Bool {
  opaque
  passes(Fit(curve, tolerance, units), count)
}

pub spec fn is_fitted(handles: Handles, curve: Cubic, tolerance: F64, units: Units) -> Bool {
  opaque
  identical(handles, Fit(curve, tolerance, units).handles(handles.size))
}

// A piece ends midway to the next handle, unless it's the last one.
pub spec fn piece_end(handles: [Point], index: Size, end: Point) -> Point {
  if index + 1 < handles.size { handles[index] / 2 + handles[index + 1] / 2 } else { end }
}

pub spec fn curve_at(outline: Outline, c: Size, s: Size) -> Cubic? {
  curve_in(try outline.contours.get(c), s)
}

// Returns the cubic at a position, which starts where the segment before it ends.
pub spec fn curve_in(contour: Contour, s: Size) -> Cubic? {
  :cubic(first_handle, second_handle, end) = try contour.segments.get(s) else return none
  start = match contour.segments.get(s - 1) {
    none => contour.start
    some(:line(last)) | some(:quadratic(_, last)) | some(:cubic(_, _, last)) => last
  }

  Cubic { start, first_handle, second_handle, end }
}

spec fn segment_at(outline: QuadraticOutline, c: Size, s: Size) -> QuadraticSegment? {
  try (try outline.contours.get(c)).segments.get(s)
}
