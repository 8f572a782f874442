import ./helpers { place_for, with_points }
import ./outline { Segment, point }

test "a tolerance has to be a finite number above 0" {
  tolerance = each(0.0, -0.0, -1.0, F64.nan(), F64.infinity())
  expect first_problem([], tolerance) is some(:bad_tolerance(_))
}

test "a coordinate that's out of range is named, wherever it is" {
  position = each(0..8)
  bad = each(F64.nan(), F64.infinity(), -F64.infinity(), 1.1e300, -1.1e300)
  variants = with_points([(position, each(point(bad, 0), point(0, bad)))])
  expect first_problem(variants, 1.0) == :bad_coordinate(place_for(position))
}

test "the largest coordinates are accepted" {
  expect first_problem(with_points([(each(0..8), point(1e300, -1e300))]), 1e290) is none
}

test "a tolerance that's lost in a curve's rounding is refused, with one that will do" {
  variants = with_points([(each(4..8), point(0, 1024))])
  finest = 1.0.ldexp(-34)
  place = Place { variant: 1, contour: 1, segment: 2 }
  expect first_problem(variants, finest * 0.99) == :tolerance_too_fine(place, finest)
  expect first_problem(variants, finest) is none
}

test "lines and quadratics don't limit the tolerance, since they're kept as they are" {
  expect first_problem(with_points([(each(0..4), point(1e300, 0))]), 1e-9) is none
}

test "of several problems, a bad tolerance comes first, and then a mismatch" {
  variants = with_points([(1, point(F64.nan(), 0))]) + [Outline { contours: [] }]
  expect first_problem(variants, -2.0) == :bad_tolerance(-2.0)
  expect first_problem(variants, 1e-30) is some(:mismatch(_))
}

test "of several places, the first is named, by variant, then contour, and then segment" {
  dot = point(1, 1)
  (good, lost) = (Segment.line(dot), Segment.line(point(F64.nan(), 0)))
  curved = Segment.cubic(dot, dot, dot)
  shapes = [
    [good, good, good, lost],
    [lost, good, good, good],
    [good, lost, lost, good],
    [curved, lost, good, good],
  ]
  outlines = shapes.map(s => Outline {
    contours: [
      Contour { start: dot, segments: [s[0], s[1]] },
      Contour { start: dot, segments: [s[2], s[3]] },
    ],
  })

  expect first_problem(outlines[..2], 1.0)
    == :bad_coordinate(Place { variant: 0, contour: 1, segment: 1 })
  expect first_problem(outlines[2..3], 1.0)
    == :bad_coordinate(Place { variant: 0, contour: 0, segment: 1 })
  expect first_problem(outlines[3..], 1e-30)
    == :tolerance_too_fine(Place { variant: 0, contour: 0, segment: 0 }, 1.0.ldexp(-44))
}

test "the messages say what's wrong, and where" {
  place = Place { variant: 1, contour: 2, segment: 3 }
  expect "{Problem.bad_tolerance(-1.0)}" == "the tolerance has to be finite and above 0, but is -1"
  expect "{Problem.bad_coordinate(place)}"
    == "variant 1, contour 2, segment 3 has a coordinate that isn't between -1e300 and 1e300"
  expect "{Problem.tolerance_too_fine(place, 0.5)}"
    == "variant 1, contour 2, segment 3 needs a tolerance of at least 0.5, since floats round at "
      + "that scale"
}
