// Converts variants in which `first_problem` has found nothing wrong.
import ./correspondence { all_correspond }
import ./cubic { Cubic }
import ./fit { Fit, Units }
import ./outline { Contour, Outline, QuadraticContour, QuadraticOutline, QuadraticSegment }
import ./piece_count { smallest_count }
import ./promises/counts { has_fewest_pieces, is_enough, is_too_few }
import ./promises/lines { has_right_lines, may_be_line, should_become_lines }
import ./promises/places { curve_at, curve_in }
import ./promises/replacements { is_fitted, passes_checks }
import ./promises/structure { can_blend, keeps_contour, keeps_outline, keeps_segment }
import ./straight { become_lines }

pub fn convert(variants: [Outline], tolerance: F64, units: Units) -> List<QuadraticOutline> {
  proved require all_correspond(variants)
  claim result.size == variants.size
  claim every v in 0..variants.size { keeps_outline(variants[v], result[v]) }
  claim every v in 0..variants.size { can_blend(result[0], result[v]) }
  claim every v in 0..variants.size { passes_checks(variants[v], result[v], tolerance, units) }
  claim every v in 0..variants.size { has_fewest_pieces(variants, result[v], tolerance, units) }
  claim every v in 0..variants.size { has_right_lines(variants, result[v]) }

  first = variants.first() else return []

  // The counts are chosen once for all the variants, by contour and then by segment.
  counts = List.filled_by(first.contours.size, contour => {
    List.filled_by(first.contours[contour].segments.size, segment => {
      shared_count(variants, contour, segment, tolerance, units)
    })
  })

  prove every c in 0..counts.size {
    every s in 0..counts[c].size { (counts[c][s] == 0) == should_become_lines(variants, c, s) }
  }

  // Each curve's count is enough for every variant, and no smaller one is.
  prove every c in 0..counts.size {
    counts[c].size == first.contours[c].segments.size and every s in 0..counts[c].size {
      (every v in 0..variants.size {
        if counts[c][s] > 0 and curve_at(variants[v], c, s) is some(curve) {
          is_enough(counts[c][s], curve, tolerance, units)
        }
      }) and every fewer in 1..counts[c][s] { is_too_few(fewer, variants, c, s, tolerance, units) }
    }
  }

  variants.map(variant => convert_outline(variant, counts, tolerance, units))
}

// Returns how many handles the cubics at one place get, which is 0 if they become lines. If they
// aren't cubics, it's 1 and goes unused.
fn shared_count(
  variants: [Outline],
  contour: Size,
  segment: Size,
  tolerance: F64,
  units: Units,
) -> Size {
  proved require every variant in variants {
    contour < variant.contours.size and segment < variant.contours[contour].segments.size
  }

  claim (result == 0) == should_become_lines(variants, contour, segment)
  claim every variant in variants {
    if result == 0 and curve_at(variant, contour, segment) is some(curve) { may_be_line(curve) }
  }

  claim every variant in variants {
    if result > 0 and curve_at(variant, contour, segment) is some(curve) {
      is_enough(result, curve, tolerance, units)
    }
  }

  claim every fewer in 1..result {
    is_too_few(fewer, variants, contour, segment, tolerance, units)
  }

  if become_lines(variants, contour, segment) { return 0 }

  fits = variants.filter_map(variant => {
    Fit(try Cubic.of_segment(variant.contours[contour], segment), tolerance, units)
  })

  // This step makes the proof quicker and steadier.
  prove every fit in fits {
    any variant in variants {
      curve_at(variant, contour, segment) is some(curve)
        and identical(fit, Fit(curve, tolerance, units))
    }
  }

  smallest_count(fits)
}

fn convert_outline(
  outline: Outline,
  counts: [List<Size>],
  tolerance: F64,
  units: Units,
) -> QuadraticOutline {
  proved require counts.size == outline.contours.size
  proved require every c, contour in outline.contours { counts[c].size == contour.segments.size }
  claim keeps_outline(outline, result)
  claim every c, contour in outline.contours {
    follows_counts(contour, counts[c], result.contours[c], tolerance, units)
  }

  QuadraticOutline {
    contours: List.filled_by(outline.contours.size, index => {
      convert_contour(outline.contours[index], counts[index], tolerance, units)
    }),
  }
}

fn convert_contour(
  contour: Contour,
  counts: [Size],
  tolerance: F64,
  units: Units,
) -> QuadraticContour {
  proved require counts.size == contour.segments.size
  claim keeps_contour(contour, result) and follows_counts(contour, counts, result, tolerance, units)

  QuadraticContour {
    start: contour.start,
    segments: List.filled_by(contour.segments.size, index => {
      convert_segment(contour, index, counts[index], tolerance, units)
    }),
    is_closed: contour.is_closed,
  }
}

fn convert_segment(
  contour: Contour,
  index: Size,
  count: Size,
  tolerance: F64,
  units: Units,
) -> QuadraticSegment {
  require index < contour.segments.size
  claim keeps_segment(contour.segments[index], result)
  claim if curve_in(contour, index) is some(curve) {
    is_split(curve, count, result, tolerance, units)
  }

  match contour.segments[index] {
    :line(end) => :line(end)
    :quadratic(handles, end) => :quadratic(handles, end)
    :cubic(_, _, end) if count == 0 => :line(end)
    :cubic(first_handle, second_handle, end) => {
      curve = Cubic { start: contour.start_of(index), first_handle, second_handle, end }
      :quadratic(Fit(curve, tolerance, units).handles(count), end)
    }
  }
}

spec fn is_split(
  curve: Cubic,
  count: Size,
  segment: QuadraticSegment,
  tolerance: F64,
  units: Units,
) -> Bool {
  if count == 0 { return segment is :line(_) }
  segment is :quadratic(handles, _)
    and handles.size == count
    and is_fitted(handles, curve, tolerance, units)
}

spec fn follows_counts(
  before: Contour,
  counts: [Size],
  after: QuadraticContour,
  tolerance: F64,
  units: Units,
) -> Bool {
  counts.size == after.segments.size and every s, segment in after.segments {
    if curve_in(before, s) is some(curve) { is_split(curve, counts[s], segment, tolerance, units) }
  }
}
