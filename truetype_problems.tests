import ./helpers { place_for, with_points }
import ./outline { point }

test "a tolerance has to be a finite number of at least 1" {
  tolerance = each(1.0.nextafter(0.0), 0.0, -1.0, F64.nan(), F64.infinity())
  expect first_problem([], tolerance) is some(:bad_tolerance(_))
  expect first_problem([], each(1.0, F64.max_value())) is none
}

test "a coordinate that's off the grid is named, wherever it is" {
  position = each(0..8)
  bad = each(F64.nan(), F64.infinity(), -F64.infinity(), 16384.0, 16383.5, -16384.5, -16385.0)
  variants = with_points([(position, each(point(bad, 0), point(0, bad)))])
  expect first_problem(variants, 1.0) == :out_of_range(place_for(position))
}

test "the grid's corners are accepted" {
  corner = each(point(-16384, 16383), point(16383, -16384))
  expect first_problem(with_points([(each(0..8), corner)]), 1.0) is none
}

test "only a cubic's handles may be fractional" {
  position = each(0..8)
  problem = first_problem(with_points([(position, each(point(0.5, 0), point(0, -1e-320)))]), 1.0)
  if position == 5 or position == 6 {
    expect problem is none
  } else {
    expect problem == :not_whole(place_for(position))
  }
}

test "a start comes first, then each segment, and within one the range comes first" {
  (half, far) = (point(0.5, 0), point(0, 1e5))
  expect first_problem(with_points([(0, half), (1, far)]), 1.0) == :not_whole(place_for(0))
  expect first_problem(with_points([(0, half + far)]), 1.0) == :out_of_range(place_for(0))
  expect first_problem(with_points([(2, half), (4, far)]), 1.0) == :out_of_range(place_for(4))
  expect first_problem(with_points([(4, half), (5, far)]), 1.0) == :not_whole(place_for(4))
}

test "an open contour comes after its own points, and before later contours and variants" {
  var variants = with_points([(0, point(0.5, 0))])
  for edit variant in variants { variant.contours[1].is_closed = false }
  expect first_problem(variants, 1.0) == :open_contour(Place { variant: 0, contour: 1, segment: 3 })
  expect first_problem(variants[1..], 1.0)
    == :not_whole(Place { variant: 0, contour: 1, segment: 0 })

  variants[1].contours[0].is_closed = false
  expect first_problem(variants[1..], 1.0)
    == :open_contour(Place { variant: 0, contour: 0, segment: 0 })
}

test "a bad tolerance comes first, and then a mismatch" {
  var variants = with_points([(1, point(F64.nan(), 0))])
  variants[0].contours[1].is_closed = false
  expect first_problem(variants, 0.5) == :bad_tolerance(0.5)
  expect first_problem(variants, 1.0) is some(:mismatch(Mismatch { contour: 1, segment: 3, .. }))
}

test "the messages say what's wrong, and where" {
  (place, named) = (place_for(5), "variant 1, contour 1, segment 2")
  expect "{TrueTypeProblem.bad_tolerance(0.99)}"
    == "the tolerance has to be finite and at least 1, but is 0.99"
  expect "{TrueTypeProblem.out_of_range(place)}"
    == "{named} has a coordinate that isn't between -16384 and 16383"
  expect "{TrueTypeProblem.not_whole(place)}"
    == "{named} has a start, an end or a quadratic's handle that isn't whole"
  expect "{TrueTypeProblem.open_contour(place)}"
    == "{named} is the end of an open contour, which TrueType can't hold"

  mismatch = Mismatch { variant: 1, contour: 0, segment: 2, expected: :line, found: :cubic }
  expect "{TrueTypeProblem.mismatch(mismatch)}" == "{mismatch}"
}
