test "halves are rounded upward" {
  expect nearest(point(2.5, -2.5)) == point(3, -2)
  expect nearest(point(0.5.nextafter(0.0), -0.51)) == point(0, -1)
}

test "a step follows the nearest axis or diagonal" {
  from = point(10, 20)
  expect step_along(from, point(-0.8, 0.6)) == point(9, 21)
  expect step_along(from, point(-0.6, 0.8)) == point(9, 21)
  expect step_along(from, point(1, -1).normalize_or_zero()) == point(11, 19)

  // These are a hair to either side of 22.5 degrees.
  expect step_along(from, point(-33461, 13860).normalize_or_zero()) == point(9, 20)
  expect step_along(from, point(-13860, 5741).normalize_or_zero()) == point(9, 21)
  expect step_along(from, point(13860, -33461).normalize_or_zero()) == point(10, 19)
  expect step_along(from, point(5741, -13860).normalize_or_zero()) == point(11, 19)
  expect step_along(from, point(0, 0)) == from
}

test "a handle has to be ahead, and near the tangent" {
  (end, heading) = (point(10, 20), point(0.6, 0.8))
  expect keeps_heading(end, heading, point(10, 21))      // It's 0.6 from the line.
  expect not keeps_heading(end, heading, point(11, 20))  // It's 0.8 from the line.
  expect not keeps_heading(end, heading, end)
  expect not keeps_heading(end, heading, point(7, 16))
}

test "a horizontal or vertical direction has no leeway" {
  expect keeps_heading(point(0, 0), point(1, 0), point(900, 0))
  expect not keeps_heading(point(0, 0), point(1, 0), point(900, 0.5))
  expect not keeps_heading(point(0, 0), point(0, -1), point(0.5, -900))
}
