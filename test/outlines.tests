// What `convert` and `convert_all` make of whole outlines, and `pieces` of a segment.
import matchingcurves {
  Contour, Mismatch, Outline, Piece, QuadraticContour, QuadraticSegment, convert, convert_all,
  pieces, point,
}
import ../helpers { handle_counts, origin, shape }

// A quarter of a disk.
fn wedge(radius: F64) -> Outline {
  near = radius * 0.5625
  shape(origin, [
    :line(point(radius, 0)),
    :cubic(point(radius, near), point(near, radius), point(0, radius)),
  ])
}

test "a cubic becomes one segment, with its inner joints left out" {
  segments: List<QuadraticSegment> = [
    :line(point(64, 0)),
    :quadratic([point(64, 27), point(27, 64)], point(0, 64)),
  ]

  expect convert(wedge(64.0), 1.0).contours
    == [QuadraticContour { start: point(0, 0), segments, is_closed: true }]
}

test "a segment's joints are put back midway between its handles" {
  expect pieces([point(0, 2), point(4, 6), point(10, 6)], point(10, 0)) == [
    Piece { handle: point(0, 2), end: point(2, 4) },
    Piece { handle: point(4, 6), end: point(7, 6) },
    Piece { handle: point(10, 6), end: point(10, 0) },
  ]
}

test "variants are all split like the one that needs it most" {
  expect handle_counts(convert(wedge(10.0), 1.0)) == [0, 1]
  expect handle_counts(convert(wedge(1000.0), 1.0)) == [0, 5]
  converted = convert_all([wedge(10.0), wedge(1000.0), wedge(0.0)], 1.0)
  expect converted.map(handle_counts) == [[0, 5], [0, 5], [0, 5]]
}

test "each curve gets its own count" {
  both = Outline { contours: wedge(1000.0).contours + wedge(10.0).contours }
  expect handle_counts(convert(both, 1.0)) == [0, 5, 0, 1]
}

test "there may be no variants, contours or segments" {
  expect convert_all([], 1.0).is_empty()
  expect convert(Outline { contours: [] }, 1.0).contours.is_empty()
  anchor = Contour { start: point(1, 2), segments: [], is_closed: false }
  expect convert(Outline { contours: [anchor] }, 1.0).contours
    == [QuadraticContour { start: point(1, 2), segments: [], is_closed: false }]
}

test "variants that don't correspond are refused" {
  var corner = wedge(5.0)
  corner.contours[0].segments[1] = :line(point(0, 5))
  expect convert_all([wedge(1.0), wedge(2.0), corner], 1.0) fails :mismatch(Mismatch {
    variant: 2,
    contour: 0,
    segment: 1,
    expected: :cubic,
    found: :line,
  })
}
