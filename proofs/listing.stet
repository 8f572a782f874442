// Why converted variants can be listed without rounding, and why their lists pair up.
import ../outline { Outline, Point, QuadraticContour, QuadraticOutline, QuadraticSegment }
import ../promises/places { curve_at }
import ../promises/replacements { is_faithful }
import ../promises/structure { can_blend, can_blend_contours, handle_count, keeps_outline }
import ../promises/truetype_points {
  ends_at_start, handles_of, is_on_grid, lies_on_grid, lists_contour, lists_family, marks,
  obeys_grid, pairs_up, points_pair_up, suits_grid,
}
import ../truetype { TrueTypeOutline, TrueTypePoint }

pub proof fn faithful_lies_on_grid(before: Outline, after: QuadraticOutline, tolerance: F64) {
  require suits_grid(before), keeps_outline(before, after)
  require is_faithful(before, after, tolerance, :whole)
  claim every contour in after.contours { lies_on_grid(contour) }

  prove every c in 0..after.contours.size {
    every s in 0..after.contours[c].segments.size {
      is_on_grid(after.contours[c].segments[s].end())
        and every handle in handles_of(after.contours[c].segments[s]) { is_on_grid(handle) }
    }
  } by {
    if curve_at(before, c, s) is some(curve) {
      prove if after.contours[c].segments[s] is :quadratic(handles, _) {
        obeys_grid(curve, handles)
      }
    }
  }
}

pub proof fn listed_family_pairs_up(
  listed: [TrueTypeOutline],
  variants: [QuadraticOutline],
  is_reversed: Bool,
) {
  require lists_family(listed, variants, is_reversed)
  require every v in 0..variants.size { can_blend(variants[0], variants[v]) }
  claim every v in 0..listed.size { pairs_up(listed[0], listed[v]) }

  prove every v in 0..listed.size {
    every c in 0..listed[0].contours.size {
      points_pair_up(listed[0].contours[c], listed[v].contours[c])
    }
  } by {
    listed_contours_pair_up(
      listed[0].contours[c],
      listed[v].contours[c],
      variants[0].contours[c],
      variants[v].contours[c],
      ends_at_start(variants, c),
      is_reversed,
    )
  }
}

proof fn listed_contours_pair_up(
  p: [TrueTypePoint],
  q: [TrueTypePoint],
  a: QuadraticContour,
  b: QuadraticContour,
  drops_last: Bool,
  is_reversed: Bool,
) {
  require can_blend_contours(a, b)
  require lists_contour(p, a, drops_last, is_reversed), lists_contour(q, b, drops_last, is_reversed)
  claim points_pair_up(p, q)

  marks_pair_up(a.start, a.segments, b.start, b.segments)
}

proof fn marks_pair_up(
  a_start: Point,
  a: [QuadraticSegment],
  b_start: Point,
  b: [QuadraticSegment],
) {
  require a.size == b.size, every s in 0..a.size { handle_count(a[s]) == handle_count(b[s]) }

  spec p = marks(a_start, a)
  spec q = marks(b_start, b)
  claim p.size == q.size and every i in 0..p.size { p[i].is_on_curve == q[i].is_on_curve }

  if a.size > 0 {
    marks_pair_up(a_start, a[..a.size - 1], b_start, b[..b.size - 1])
  }
}
