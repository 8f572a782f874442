test "one handle makes one piece" {
  expect pieces([point(1, 2)], point(3, 0)) == [Piece { handle: point(1, 2), end: point(3, 0) }]
}

test "pieces meet midway between their handles" {
  expect pieces([point(0, 2), point(4, 6), point(10, 6)], point(10, 0)) == [
    Piece { handle: point(0, 2), end: point(2, 4) },
    Piece { handle: point(4, 6), end: point(7, 6) },
    Piece { handle: point(10, 6), end: point(10, 0) },
  ]
}

test "a joint between the largest numbers doesn't overflow" {
  far = point(F64.max_value(), F64.min_value())
  expect joint(far, far) == far
}
