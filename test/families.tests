// Generated families of outlines, with every kind of segment, in fractional and whole units.
import matchingcurves {
  Contour, Outline, Point, QuadraticContour, Segment, TrueTypePoint, convert_all,
  convert_to_truetype,
}
import ../helpers { GridPoint, cubic, handle_counts, position_of }
import ../model { direction_error, sampled_error, should_be_lines, suits_truetype }

// A generated family has three variants, and each of its points has a position in each.
data Moving { positions: [GridPoint; 3] }

type MovingSegment =
  | line(Moving)
  | quadratic(Moving, Moving, Moving)
  | cubic(Moving, Moving, Moving)
  | edge([Bool; 3], Moving, Moving)  // A cubic that can bend only in the variants marked true.

data MovingContour { start: Moving, segments: List<MovingSegment>, is_closed: Bool }

fn variants_of(family: [MovingContour]) -> List<Outline> {
  List.filled_by(3, v => Outline { contours: family.map(contour => contour.at(v)) })
}

fn Moving.at(self, v: Int) -> Point { @positions[v].point() }

fn MovingContour.at(self, v: Int) -> Contour {
  segments = @segments.map(segment => match segment {
    :line(end) => Segment.line(end.at(v))
    :quadratic(a, b, end) => Segment.quadratic([a.at(v), b.at(v)], end.at(v))
    :cubic(a, b, end) => Segment.cubic(a.at(v), b.at(v), end.at(v))
    :edge(bends, a, end) => {
      Segment.cubic(if bends[v] { a.at(v) } else { end.at(v) }, end.at(v), end.at(v))
    }
  })

  Contour { start: @start.at(v), segments, is_closed: @is_closed }
}

// Says of each segment in one contour whether it's a cubic that should become a line.
fn straight_places(variants: [Outline], c: Size) -> List<Bool> {
  List.filled_by(variants[0].contours[c].segments.size, s => {
    curves = variants.filter_map(variant => {
      contour = variant.contours[c]
      start = if s == 0 { contour.start } else { contour.segments[s - 1].end() }
      :cubic(a, b, end) = contour.segments[s] else return none
      cubic(start, a, b, end)
    })

    should_be_lines(curves)
  })
}

fn expect_faithful(
  original: Contour,
  straight: [Bool],
  converted: QuadraticContour,
  tolerance: F64,
) {
  expect converted.start == original.start and converted.is_closed == original.is_closed
  expect converted.segments.size == original.segments.size
  var start = original.start
  for index, segment in original.segments {
    replacement = converted.segments[index]
    match segment {
      :line(end) => expect replacement == :line(end)
      :quadratic(handles, end) => expect replacement == :quadratic(handles, end)
      :cubic(_, _, end) if straight[index] => expect replacement == :line(end)
      :cubic(a, b, end) => {
        :quadratic(handles, new_end) = replacement else panic("a cubic became a line")
        expect new_end == end
        expect sampled_error(cubic(start, a, b, end), handles) <= tolerance
        expect direction_error(cubic(start, a, b, end), handles) < 1e-9
      }
    }

    start = segment.end()
  }
}

test "any family comes back compatible and faithful" (family: List<MovingContour>, size: u8) {
  (variants, tolerance) = (variants_of(family), 0.02 * 1.04.powi(size))
  converted = convert_all(variants, tolerance)
  expect converted.size == 3
  for v, one in converted {
    expect handle_counts(one) == handle_counts(converted[0])
    expect one.contours.size == family.size
    for c, contour in one.contours {
      expect_faithful(variants[v].contours[c], straight_places(variants, c), contour, tolerance)
    }
  }
}

// Reads a contour back from TrueType points, which have to end with the last segment's end.
fn expect_points_follow(
  original: Contour,
  straight: [Bool],
  points: [TrueTypePoint],
  tolerance: F64,
) {
  positions = points.map(position_of)
  expect points[0].is_on_curve and positions[0] == original.start
  var from = 0
  for index, segment in original.segments {
    var to = from + 1
    while not points[to].is_on_curve { to += 1 }
    handles = positions[from + 1..to]
    expect positions[to] == segment.end()
    match segment {
      :line(_) => expect handles.is_empty()
      :quadratic(kept, _) => expect handles == kept
      :cubic(_, _, _) if straight[index] => expect handles.is_empty()
      :cubic(a, b, end) => {
        curve = cubic(positions[from], a, b, end)
        expect suits_truetype(curve, handles) and sampled_error(curve, handles) <= tolerance
      }
    }

    from = to
  }

  expect from == points.size - 1
}

test "any family's TrueType points pair up, and follow it" (family: List<MovingContour>, size: u8) {
  var variants = variants_of(family)

  // Some variants, or all of them, are made to end at their starts.
  returning = each(0, 2, 3)
  for v in 0..3 {
    for edit contour in variants[v].contours {
      contour.is_closed = true
      if v < returning and contour.segments.last() is some(last) { contour.start = last.end() }
    }
  }

  tolerance = each(1.0, 1.02.powi(size))
  forward = convert_to_truetype(variants, tolerance, false)
  backward = convert_to_truetype(variants, tolerance, true)
  expect forward.size == 3 and backward.size == 3
  for v, one in forward {
    expect one.contours.size == family.size and backward[v].contours.size == family.size
    for c, points in one.contours {
      expect points.map(at => at.is_on_curve) == forward[0].contours[c].map(at => at.is_on_curve)
      expect backward[v].contours[c] == points[..1] + points[1..].reversed()
      is_implied = variants.all(other => {
        other.contours[c].segments.last() is some(last) and last.end() == other.contours[c].start
      })

      in_full = points + points[..if is_implied { 1 } else { 0 }]
      expect_points_follow(
        variants[v].contours[c],
        straight_places(variants, c),
        in_full,
        tolerance,
      )
    }
  }
}
