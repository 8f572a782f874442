// Converts variants in which `first_problem` has found nothing wrong.
import ./correspondence { all_correspond }
import ./cubic { Cubic }
import ./fit { Count, Fit }
import ./outline { Contour, Outline, QuadraticContour, QuadraticOutline, QuadraticSegment }
import ./piece_count { smallest_count }
import ./promises { can_blend, keeps_outline }

pub fn convert(variants: [Outline], tolerance: F64) -> List<QuadraticOutline> {
  proved require all_correspond(variants)
  claim result.size == variants.size
  claim every v in 0..variants.size { keeps_outline(variants[v], result[v]) }
  claim every v in 0..variants.size { can_blend(result[0], result[v]) }

  first = variants.first() else return []

  // The counts are chosen once for all the variants, by contour and then by segment.
  counts = List.filled_by(first.contours.size, contour => {
    List.filled_by(first.contours[contour].segments.size, segment => {
      smallest_count(fits_at(variants, contour, segment, tolerance))
    })
  })

  variants.map(variant => convert_outline(variant, counts, tolerance))
}

// Returns each variant's curve at one place, or nothing if the segment there isn't a cubic.
fn fits_at(variants: [Outline], contour: Size, segment: Size, tolerance: F64) -> List<Fit> {
  variants.filter_map(variant => {
    Fit(try Cubic.of_segment(variant.contours[contour], segment), tolerance)
  })
}

fn convert_outline(outline: Outline, counts: [List<Count>], tolerance: F64) -> QuadraticOutline {
  QuadraticOutline {
    contours: List.filled_by(outline.contours.size, index => {
      convert_contour(outline.contours[index], counts[index], tolerance)
    }),
  }
}

fn convert_contour(contour: Contour, counts: [Count], tolerance: F64) -> QuadraticContour {
  QuadraticContour {
    start: contour.start,
    segments: List.filled_by(contour.segments.size, index => {
      convert_segment(contour, index, counts[index], tolerance)
    }),
    is_closed: contour.is_closed,
  }
}

fn convert_segment(
  contour: Contour,
  index: Size,
  count: Count,
  tolerance: F64,
) -> QuadraticSegment {
  match contour.segments[index] {
    :line(end) => :line(end)
    :quadratic(handles, end) => :quadratic(handles, end)
    :cubic(first_handle, second_handle, end) => {
      curve = Cubic { start: contour.start_of(index), first_handle, second_handle, end }
      :quadratic(Fit(curve, tolerance).handles(count), end)
    }
  }
}
