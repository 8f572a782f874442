// Which cubics become lines, in all three conversions.
import matchingcurves {
  Mismatch, Outline, Place, Point, QuadraticSegment, convert, convert_all, convert_to_truetype,
  point,
}
import ../helpers { cubic, handle_counts, lone, off, on, origin, points_of, shape }

fn stem() -> Outline { lone(cubic(origin, origin, point(500, 0), point(500, 0))) }

// Returns the first contour's segments, having checked that both fractional calls agree on them.
fn segments_of(only: Outline, tolerance: F64 = 1.0) -> List<QuadraticSegment> {
  converted = convert(only, tolerance)
  expect convert_all([only], tolerance) == [converted]
  converted.contours[0].segments
}

test "a stem comes back as a line, at any tolerance, and in an open contour too" {
  var edge = stem()
  expect points_of(edge) == [on(0, 0), on(500, 0)]
  edge.contours[0].is_closed = each(true, false)
  expect segments_of(edge, each(1.0, 0.001)) == [:line(point(500, 0))]
}

test "a cubic that's straight in every variant is a line in each" {
  bold = lone(cubic(point(10, 20), point(10, 20), point(610, 20), point(610, 20)))
  expect convert_all([stem(), bold], 1.0).map(one => one.contours[0].segments)
    == [[:line(point(500, 0))], [:line(point(610, 20))]]
  expect convert_to_truetype([stem(), bold], 1.0, false).map(one => one.contours[0])
    == [[on(0, 0), on(500, 0)], [on(10, 20), on(610, 20)]]
}

test "a straight cubic's handles may be uneven, swapped or fractional" {
  (a, b, x, y) = each(
    (point(0, 0), point(100, 100), 300, 300),
    (point(7, 3), point(49, 21), 70, 30),
    (point(0, 90), point(0, 10), 0, 100),
    (point(12.5, 0), point(80.25, 0), 100, 0),
  )

  end = point(F64(x), F64(y))
  expect segments_of(lone(cubic(origin, a, b, end))) == [:line(end)]
  expect points_of(lone(cubic(origin, a, b, end))) == [on(0, 0), on(x, y)]
}

test "a straight cubic that closes a contour leaves no point" {
  fin = shape(point(0, 0), [
    :cubic(point(0, 200), point(100, 300), point(300, 300)),
    :cubic(point(300, 300), point(300, 0), point(300, 0)),
    :cubic(point(200.5, 0), point(100.25, 0), point(0, 0)),
  ])

  expect points_of(fin) == [on(0, 0), off(0, 300), on(300, 300), on(300, 0)]
  expect convert_to_truetype([fin], 1.0, true)[0].contours
    == [[on(0, 0), on(300, 0), on(300, 300), off(0, 300)]]
}

test "a cubic that only looks straight stays a curve" {
  expect points_of(lone(cubic(origin, point(33, 17), point(67, 33), point(100, 50))))
    == [on(0, 0), off(25, 13), off(75, 37), on(100, 50)]
}

test "a slight bend isn't flattened, however loose the tolerance" {
  bow = lone(cubic(origin, point(100, 0.001), point(200, 0.001), point(300, 0)))
  tolerance = each(1.0, 100.0, F64.max_value())
  expect segments_of(bow, tolerance) is [:quadratic(handles, _)] and handles.size == 1
  expect points_of(bow, tolerance).map(at => at.is_on_curve) == [true, false, true]
}

test "a cubic that runs past its end and back stays a curve" {
  overshoot = lone(cubic(origin, point(50, 0), point(150, 0), point(100, 0)))
  expect segments_of(overshoot) is [:quadratic(handles, _)] and handles.size == 4
  expect points_of(overshoot)
    == [on(0, 0), off(19, 0), off(68, 0), off(107, 0), off(119, 0), on(100, 0)]
}

test "a cubic that's a single point keeps its handle" {
  spot = point(5, 5)
  dot = lone(cubic(spot, spot, spot, spot))
  expect segments_of(dot) == [:quadratic([spot], spot)]
  expect points_of(dot) == [on(5, 5), off(5, 5)]
}

test "neighboring lines aren't merged, and a straight quadratic is kept" {
  edge = shape(point(0, 0), [
    :line(point(100, 0)),
    :cubic(point(100, 0), point(200, 0), point(200, 0)),
    :quadratic([point(250, 0)], point(300, 0)),
  ])

  expect segments_of(edge)
    == [:line(point(100, 0)), :line(point(200, 0)), :quadratic([point(250, 0)], point(300, 0))]
  expect points_of(edge) == [on(0, 0), on(100, 0), on(200, 0), off(250, 0), on(300, 0)]
}

test "a straight cubic is refused as any cubic is" {
  expect convert(stem(), 1e-15) fails :tolerance_too_fine(
    Place { variant: 0, contour: 0, segment: 0 },
    _,
  )
  expect points_of(lone(cubic(origin, origin, point(500, 0), point(500.5, 0)))) fails :not_whole(
    Place { variant: 0, contour: 0, segment: 0 }
  )

  mixed = [stem(), shape(point(0, 0), [:line(point(500, 0))])]
  expect convert_all(mixed, 1.0) fails :mismatch(Mismatch { expected: :cubic, found: :line, .. })
  expect convert_to_truetype(mixed, 1.0, false) fails :mismatch(Mismatch {
    expected: :cubic,
    found: :line,
    ..,
  })
}

test "a straight cubic stays a curve if any other variant isn't straight" {
  var variants = [stem(), stem(), stem()]
  variants[each(0..3)] = each(
    lone(cubic(origin, point(100, 10), point(400, 10), point(500, 0))),
    // It ends at its start, but isn't a point.
    lone(cubic(origin, point(10, 0), point(10, 0), origin)),
  )

  for one in convert_all(variants, 1.0) {
    expect one.contours[0].segments is [:quadratic(handles, _)] and handles.size == 6
  }

  for one in convert_to_truetype(variants, 1.0, false) {
    expect one.contours[0].count(at => not at.is_on_curve) == 6
  }
}

fn upright() -> Outline { lone(cubic(origin, origin, point(0, 600), point(0, 600))) }

fn slanted() -> Outline {
  lone(cubic(origin, point(40, 200), point(80, 400), point(120, 600)))
}

// Whether a family of single cubics comes back as lines, having checked that the variants and the
// calls all agree.
fn are_lines(variants: [Outline], tolerance: F64 = 1.0) -> Bool {
  converted = convert_all(variants, tolerance).map(one => one.contours[0].segments[0])
  listed = convert_to_truetype(variants, tolerance, false).map(one => one.contours[0])
  is_line = converted[0] is :line(_)
  for v, variant in variants {
    expect (converted[v] == :line(variant.contours[0].segments[0].end())) == is_line
    expect listed[v].all(at => at.is_on_curve) == is_line
  }

  is_line
}

test "straight variants stay curves if a blend of them would bow" {
  stems = [upright(), slanted()]
  for one in convert_all(stems, 1.0) {
    expect one.contours[0].segments is [:quadratic(handles, _)] and handles.size == 7
  }

  listed = convert_to_truetype(stems, 1.0, false).map(one => one.contours[0])
  expect listed[0] == [on(0, 0)] + [1, 87, 224, 376, 513, 599].map(y => off(0, y)) + [on(0, 600)]
  expect listed[1]
    == [on(0, 0)] + [10, 30, 50, 70, 90, 110].map(x => off(x, 5 * x)) + [on(120, 600)]
  expect not are_lines(stems, 100.0)
  expect are_lines([upright()]) and are_lines([slanted()])

  across = lone(cubic(origin, origin, origin, point(300, 0)))
  up = lone(cubic(origin, point(0, 300), point(0, 300), point(0, 300)))
  expect not are_lines([across, up])
}

test "straight variants are lines if they all run the same way, or are all spaced alike" {
  parallel = lone(cubic(point(50, 0), point(50, 100), point(50, 450), point(50, 700)))
  alike = lone(cubic(origin, origin, point(120, 600), point(120, 600)))
  expect are_lines([upright(), parallel]) and are_lines([upright(), alike])
  expect not are_lines([upright(), parallel, alike])
}

test "opposite directions aren't the same" {
  right = lone(cubic(origin, origin, point(300, 0), point(300, 0)))
  expect not are_lines([right, lone(cubic(origin, point(-100, 0), point(-200, 0), point(-300, 0)))])
  expect are_lines([right, lone(cubic(origin, origin, point(-300, 0), point(-300, 0)))])
}

fn at_thirds() -> Outline {
  (a, b) =
    (point(133.33333333333334, 233.33333333333334), point(166.66666666666669, 466.6666666666667))
  lone(cubic(point(100, 0), a, b, point(200, 700)))
}

test "a slanted edge with its handles at thirds is a line, alone or beside another" {
  expect segments_of(at_thirds()) == [:line(point(200, 700))]
  expect points_of(at_thirds()) == [on(100, 0), on(200, 700)]

  (a, b) =
    (point(153.33333333333334, 236.66666666666666), point(196.66666666666669, 473.3333333333333))
  expect are_lines([at_thirds(), lone(cubic(point(110, 0), a, b, point(240, 710)))])
}

test "a level edge whose handles are off by rounding is a line" {
  (a, b) = (point(100, 0.10000000000000002), point(200, 0.10000000000000002))
  expect segments_of(lone(cubic(point(0, 0.1), a, b, point(300, 0.1)))) == [:line(point(300, 0.1))]
}

test "a handle that's 1e-9 to the side, or past the end, keeps a curve" {
  (a, b) = each((point(100, 1e-9), point(200, 0)), (point(100, 0), point(300.000000001, 0)))
  expect not are_lines([lone(cubic(origin, a, b, point(300, 0)))], each(1.0, 100.0))
}

fn collapsed(spot: Point = point(0, 0)) -> Outline { lone(cubic(spot, spot, spot, spot)) }

test "an edge that collapses in one variant is a line in all" {
  expect are_lines([stem(), collapsed()]) and are_lines([collapsed(), stem()])
  expect convert_to_truetype([stem(), collapsed()], 1.0, false).map(one => one.contours[0])
    == [[on(0, 0), on(500, 0)], [on(0, 0), on(0, 0)]]
}

test "a point doesn't make lines of variants that disagree, or that are all points" {
  expect not are_lines([upright(), slanted(), collapsed()])
  spots = [point(5, 5), point(7, 7)]
  expect convert_all(spots.map(spot => collapsed(spot)), 1.0).map(one => one.contours[0].segments)
    == [[:quadratic([spots[0]], spots[0])], [:quadratic([spots[1]], spots[1])]]
  expect not are_lines(spots.map(spot => collapsed(spot)))
}

test "each place in a contour is judged by itself" {
  // The first place shares a direction, the second a spacing, and the third neither.
  triangles = [
    shape(origin, [
      :cubic(origin, point(300, 0), point(300, 0)),
      :cubic(point(300, 0), point(300, 400), point(300, 400)),
      :cubic(point(300, 400), origin, origin),
    ]),
    shape(origin, [
      :cubic(point(100, 0), point(200, 0), point(400, 0)),
      :cubic(point(400, 0), point(440, 400), point(440, 400)),
      :cubic(point(330, 300), point(110, 100), origin),
    ]),
  ]

  expect convert_all(triangles, 1.0).map(handle_counts) == [[0, 0, 6], [0, 0, 6]]
  listed = convert_to_truetype(triangles, 1.0, false).map(one => one.contours[0])
  expect listed[0][..3] == [on(0, 0), on(300, 0), on(300, 400)]
  expect listed[0][3..] == [off(299, 399), off(239, 318), off(150, 200), off(61, 82), off(1, 1)]
  expect listed[1][..3] == [on(0, 0), on(400, 0), on(440, 400)]
  expect listed[1][3..] == [off(407, 370), off(319, 290), off(220, 200), off(121, 110), off(33, 30)]
}

test "a closing edge that collapses in one variant leaves no point in either" {
  (right, far) = (point(100, 0), point(100, 100))
  triangle = shape(origin, [:line(right), :line(far), :cubic(far, origin, origin)])
  flat = shape(origin, [:line(right), :line(origin), :cubic(origin, origin, origin)])
  expect convert_to_truetype([triangle, flat], 1.0, true).map(one => one.contours[0])
    == [[on(0, 0), on(100, 100), on(100, 0)], [on(0, 0), on(0, 0), on(100, 0)]]
}
