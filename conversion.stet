// Converts variants in which `first_problem` has found nothing wrong.
import ./correspondence { all_correspond }
import ./cubic { Cubic }
import ./fit { Count, Fit, Units }
import ./outline { Contour, Outline, QuadraticContour, QuadraticOutline, QuadraticSegment }
import ./piece_count { smallest_count }
import ./promises/counts { has_fewest_pieces, is_enough, is_too_few }
import ./promises/lines { has_right_lines, may_be_line, should_become_lines }
import ./promises/places { curve_at, curve_in }
import ./promises/replacements { is_fitted, passes_checks }
import ./promises/structure { can_blend, keeps_contour, keeps_outline, keeps_segment }
import ./straight { become_lines }

// What becomes of the segments at one place, in every variant.
type Plan =
  | keep          // They're lines or quadratics already.
  | straighten    // They're cubics that become lines.
  | split(Count)  // They're cubics that become this many quadratic pieces.

pub fn convert(variants: [Outline], tolerance: F64, units: Units) -> List<QuadraticOutline> {
  proved require all_correspond(variants)
  claim result.size == variants.size
  claim every v in 0..variants.size { keeps_outline(variants[v], result[v]) }
  claim every v in 0..variants.size { can_blend(result[0], result[v]) }
  claim every v in 0..variants.size { passes_checks(variants[v], result[v], tolerance, units) }
  claim every v in 0..variants.size { has_fewest_pieces(variants, result[v], tolerance, units) }
  claim every v in 0..variants.size { has_right_lines(variants, result[v]) }

  first = variants.first() else return []

  // The plans are made once for all the variants, by contour and then by segment.
  plans = List.filled_by(first.contours.size, contour => {
    List.filled_by(first.contours[contour].segments.size, segment => {
      plan_for(variants, contour, segment, tolerance, units)
    })
  })

  prove every c in 0..plans.size {
    plans[c].size == first.contours[c].segments.size and every s in 0..plans[c].size {
      is_right_plan(plans[c][s], variants, c, s, tolerance, units)
    }
  }

  variants.map(variant => convert_outline(variant, plans, tolerance, units))
}

fn plan_for(
  variants: [Outline],
  contour: Size,
  segment: Size,
  tolerance: F64,
  units: Units,
) -> Plan {
  proved require every variant in variants {
    contour < variant.contours.size and segment < variant.contours[contour].segments.size
  }

  claim is_right_plan(result, variants, contour, segment, tolerance, units)

  if become_lines(variants, contour, segment) { return :straighten }

  fits = variants.filter_map(variant => {
    Fit(try Cubic.of_segment(variant.contours[contour], segment), tolerance, units)
  })

  // This step makes the proof quicker and steadier.
  prove every fit in fits {
    any variant in variants {
      curve_at(variant, contour, segment) is some(curve)
        and identical(fit, Fit(curve, tolerance, units))
    }
  }

  if fits.is_empty() { :keep } else { :split(smallest_count(fits)) }
}

fn convert_outline(
  outline: Outline,
  plans: [List<Plan>],
  tolerance: F64,
  units: Units,
) -> QuadraticOutline {
  proved require plans.size == outline.contours.size
  proved require every c, contour in outline.contours { plans[c].size == contour.segments.size }
  claim keeps_outline(outline, result)
  claim every c, contour in outline.contours {
    follows_plans(contour, plans[c], result.contours[c], tolerance, units)
  }

  QuadraticOutline {
    contours: List.filled_by(outline.contours.size, index => {
      convert_contour(outline.contours[index], plans[index], tolerance, units)
    }),
  }
}

fn convert_contour(
  contour: Contour,
  plans: [Plan],
  tolerance: F64,
  units: Units,
) -> QuadraticContour {
  proved require plans.size == contour.segments.size
  claim keeps_contour(contour, result) and follows_plans(contour, plans, result, tolerance, units)

  QuadraticContour {
    start: contour.start,
    segments: List.filled_by(contour.segments.size, index => {
      convert_segment(contour, index, plans[index], tolerance, units)
    }),
    is_closed: contour.is_closed,
  }
}

fn convert_segment(
  contour: Contour,
  index: Size,
  plan: Plan,
  tolerance: F64,
  units: Units,
) -> QuadraticSegment {
  require index < contour.segments.size
  claim keeps_segment(contour.segments[index], result)
  claim if curve_in(contour, index) is some(curve) {
    follows_plan(curve, plan, result, tolerance, units)
  }

  if plan is :split(count) and Cubic.of_segment(contour, index) is some(curve) {
    return :quadratic(Fit(curve, tolerance, units).handles(count), curve.end)
  }

  match contour.segments[index] {
    :line(end) | :cubic(_, _, end) => :line(end)
    :quadratic(handles, end) => :quadratic(handles, end)
  }
}

spec fn is_right_plan(
  plan: Plan,
  variants: [Outline],
  c: Size,
  s: Size,
  tolerance: F64,
  units: Units,
) -> Bool {
  (plan is :straighten) == should_become_lines(variants, c, s) and match plan {
    :keep => every variant in variants { curve_at(variant, c, s) is none }
    :straighten => every variant in variants {
      curve_at(variant, c, s) is some(curve) and may_be_line(curve)
    }
    // The count is enough for every variant, and no smaller one is.
    :split(count) => (every variant in variants {
      if curve_at(variant, c, s) is some(curve) { is_enough(count, curve, tolerance, units) }
    }) and every fewer in 1..count { is_too_few(fewer, variants, c, s, tolerance, units) }
  }
}

spec fn follows_plan(
  curve: Cubic,
  plan: Plan,
  segment: QuadraticSegment,
  tolerance: F64,
  units: Units,
) -> Bool {
  match plan {
    :keep => true  // `is_right_plan` never gives this to a cubic.
    :straighten => segment is :line(_)
    :split(count) => {
      segment is :quadratic(handles, _)
        and handles.size == count
        and is_fitted(handles, curve, tolerance, units)
    }
  }
}

spec fn follows_plans(
  before: Contour,
  plans: [Plan],
  after: QuadraticContour,
  tolerance: F64,
  units: Units,
) -> Bool {
  plans.size == after.segments.size and every s, segment in after.segments {
    if curve_in(before, s) is some(curve) {
      follows_plan(curve, plans[s], segment, tolerance, units)
    }
  }
}
