// Which cubics become lines, and how near those lines are to them.
import ../cubic { Cubic }
import ../outline { Outline, Point, QuadraticOutline }
import ../straight { are_judged_to_agree, is_judged_straight }
import ../textbook { coordinates_within, points_within, size_of }
import ./places { curve_at, is_single_point }

// A cubic has become a line exactly where all its variants should.
pub spec fn has_right_lines(variants: [Outline], after: QuadraticOutline) -> Bool {
  every c in 0..after.contours.size {
    every s in 0..after.contours[c].segments.size {
      if variants.size > 0 and curve_at(variants[0], c, s) is not none {
        (after.contours[c].segments[s] is :line(_)) == should_become_lines(variants, c, s)
      }
    }
  }
}

// Each variant is a point or is straight, they aren't all points, and the straight ones all agree
// in direction or all agree in spacing.
pub spec fn should_become_lines(variants: [Outline], c: Size, s: Size) -> Bool {
  opaque
  (every variant in variants {
    curve_at(variant, c, s) is some(curve) and may_be_line(curve)
  })
    and (any variant in variants { edge_at(variant, c, s) is not none })
    and (edges_agree(variants, c, s, :direction) or edges_agree(variants, c, s, :spacing))
}

pub spec fn may_be_line(curve: Cubic) -> Bool {
  is_single_point(curve) or is_judged_straight(curve)
}

// Returns the cubic at a position, unless it's a single point.
pub spec fn edge_at(outline: Outline, c: Size, s: Size) -> Cubic? {
  curve = try curve_at(outline, c, s)
  if is_single_point(curve) { none } else { curve }
}

pub spec type Aspect = direction | spacing

// Every two variants agree in one respect, leaving out those that are single points.
pub spec fn edges_agree(variants: [Outline], c: Size, s: Size, aspect: Aspect) -> Bool {
  every one in variants {
    every other in variants {
      if edge_at(one, c, s) is some(a) and edge_at(other, c, s) is some(b) {
        are_judged_to_agree(a, b, aspect)
      }
    }
  }
}

// The cubic has no bend or overshoot that the line between its ends would lose. Its handles are
// within 7e-15 of its size along each axis, and so within 1e-14 in all.
pub spec fn stays_on_line(curve: Cubic) -> Bool {
  opaque
  curve.start != curve.end
    and if points_within(curve, 1e20) and size_of(curve) >= 1e-20 {
      is_near_line(curve.first_handle, curve.start, curve.end, 7e-15 * size_of(curve))
        and is_near_line(curve.second_handle, curve.start, curve.end, 7e-15 * size_of(curve))
    }
}

// Along each axis, the point is within `reach` of one that's between the line's ends.
pub spec fn is_near_line(at: Point, start: Point, end: Point, reach: F64) -> Bool {
  any share: F64 { is_near_share(at - start, end - start, share, reach) }
}

pub spec fn is_near_share(offset: Point, chord: Point, share: F64, reach: F64) -> Bool {
  0.0 <= share <= 1.0 and coordinates_within(offset - chord * share, reach)
}
