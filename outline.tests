test "one handle makes one piece" {
  expect pieces([point(1, 2)], point(3, 0)) == [Piece { handle: point(1, 2), end: point(3, 0) }]
}

test "a joint between the largest numbers doesn't overflow" {
  far = point(F64.max_value(), F64.min_value())
  expect joint(far, far) == far
}
