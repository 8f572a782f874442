// Whole outlines: what is kept, how variants are split, and which of them correspond.
import matchingcurves {
  Contour, Mismatch, Outline, Piece, Point, QuadraticContour, QuadraticSegment, Segment, convert,
  convert_all, convert_to_truetype, pieces, point,
}
import ../helpers { handle_counts, on, origin, shape }

// A quarter of a disk.
fn wedge(radius: F64) -> Outline {
  near = radius * 0.5625
  shape(origin, [
    :line(point(radius, 0)),
    :cubic(point(radius, near), point(near, radius), point(0, radius)),
  ])
}

test "a cubic becomes one segment, with its inner joints left out" {
  segments: List<QuadraticSegment> = [
    :line(point(64, 0)),
    :quadratic([point(64, 27), point(27, 64)], point(0, 64)),
  ]

  expect convert(wedge(64.0), 1.0).contours
    == [QuadraticContour { start: point(0, 0), segments, is_closed: true }]
}

test "a segment's joints are put back midway between its handles" {
  expect pieces([point(0, 2), point(4, 6), point(10, 6)], point(10, 0)) == [
    Piece { handle: point(0, 2), end: point(2, 4) },
    Piece { handle: point(4, 6), end: point(7, 6) },
    Piece { handle: point(10, 6), end: point(10, 0) },
  ]
}

test "variants are all split like the one that needs it most" {
  expect handle_counts(convert(wedge(10.0), 1.0)) == [0, 1]
  expect handle_counts(convert(wedge(1000.0), 1.0)) == [0, 5]
  converted = convert_all([wedge(10.0), wedge(1000.0), wedge(0.0)], 1.0)
  expect converted.map(handle_counts) == [[0, 5], [0, 5], [0, 5]]
}

test "each curve gets its own count" {
  both = Outline { contours: wedge(1000.0).contours + wedge(10.0).contours }
  expect handle_counts(convert(both, 1.0)) == [0, 5, 0, 1]
}

test "there may be no variants, contours or segments" {
  expect convert_all([], 1.0).is_empty()
  expect convert(Outline { contours: [] }, 1.0).contours.is_empty()
  anchor = Contour { start: point(1, 2), segments: [], is_closed: false }
  expect convert(Outline { contours: [anchor] }, 1.0).contours
    == [QuadraticContour { start: point(1, 2), segments: [], is_closed: false }]
}

test "variants that don't correspond are refused" {
  var corner = wedge(5.0)
  corner.contours[0].segments[1] = :line(point(0, 5))
  expect convert_all([wedge(1.0), wedge(2.0), corner], 1.0) fails :mismatch(Mismatch {
    variant: 2,
    contour: 0,
    segment: 1,
    expected: :cubic,
    found: :line,
  })
}

fn polygon(corners: [Point]) -> Outline { shape(origin, corners.map(at => Segment.line(at))) }

test "variants that run opposite ways round are accepted" {
  (right, far, up) = (point(100, 0), point(100, 100), point(0, 100))
  squares = [polygon([right, far, up]), polygon([up, far, right])]
  expect convert_all(squares, 1.0).map(one => one.contours) == [
    [
      QuadraticContour {
        start: origin,
        segments: [:line(right), :line(far), :line(up)],
        is_closed: true,
      },
    ],
    [
      QuadraticContour {
        start: origin,
        segments: [:line(up), :line(far), :line(right)],
        is_closed: true,
      },
    ],
  ]

  expect convert_to_truetype(squares, 1.0, false).map(one => one.contours) == [
    [[on(0, 0), on(100, 0), on(100, 100), on(0, 100)]],
    [[on(0, 0), on(0, 100), on(100, 100), on(100, 0)]],
  ]
}

test "a closing line that's spelled out doesn't correspond to one that's implied" {
  corners = [point(100, 0), point(100, 100), origin]
  triangles = [polygon(corners), polygon(corners[..2])]
  message = "the variants differ at contour 0, segment 2: "
    + "variant 0 has a line, but variant 1 has the end of a closed contour"
  expect convert_all(triangles, 1.0) fails problem and "{problem}" == message
  expect convert_to_truetype(triangles, 1.0, false) fails refusal and "{refusal}" == message
}
