// What `convert_to_truetype` makes of particular outlines.
import matchingcurves { Outline, Place, Point, Segment, convert, convert_to_truetype, point }
import ../helpers {
  Cubic, cubic, lone, new_handles, off, on, origin, points_of, position_of, shape,
}
import ../model { peak_error }

// Returns a cubic's handles in whole units, having checked its error and the points around them.
fn checked_handles(curve: Cubic, tolerance: F64 = 1.0) -> List<Point> {
  handles = new_handles([curve], tolerance, :whole)[0]
  expect peak_error(curve, handles) <= tolerance
  points = points_of(lone(curve), tolerance)
  expect points.map(position_of) == [curve.start] + handles + [curve.end]
  expect points[0].is_on_curve and points[points.size - 1].is_on_curve
  handles
}

fn fin(last: Point) -> Outline {
  curve = Segment.cubic(point(0, 200), point(100, 300), point(300, 300))
  shape(point(0, 0), [curve, :line(point(300, 0)), :line(last)])
}

test "a last point that repeats the start is left out, and reversing keeps the first" {
  expect points_of(fin(point(0, 0))) == [on(0, 0), off(0, 300), on(300, 300), on(300, 0)]
  expect points_of(fin(point(0, 0)), is_reversed: true)
    == [on(0, 0), on(300, 0), on(300, 300), off(0, 300)]
}

test "all variants keep the last point if any of them needs it" {
  both = convert_to_truetype([fin(point(0, 0)), fin(point(10, 0))], 1.0, false)
  expect both[0].contours == [[on(0, 0), off(0, 300), on(300, 300), on(300, 0), on(0, 0)]]
  expect both[1].contours == [[on(0, 0), off(0, 300), on(300, 300), on(300, 0), on(10, 0)]]
}

test "handles that rounding would put too far off aren't used" {
  curve = cubic(point(360, 0), point(360, 11), point(198, 20), point(0, 20))
  rounded = new_handles([curve], 1.0)[0].map(at => at.map(F64.round_half_ceiling))
  expect rounded.size == 3 and peak_error(curve, rounded) > 1.15

  handles = checked_handles(curve)
  (first, last) = (handles[0], handles[handles.size - 1])
  expect first.x == 360.0 and first.y > 0.0 and last.y == 20.0 and last.x > 0.0
}

test "a handle isn't rounded onto its endpoint" {
  first = checked_handles(cubic(origin, origin, point(100, 0), point(300, 200)))[0]
  expect first.y == 0.0 and first.x >= 1.0
}

test "a lone handle that's out of range gives way to two" {
  expect checked_handles(
    cubic(point(16100, 0), point(16300, 100), point(16300, 200), point(16100, 300))
  ) == [point(16250, 75), point(16250, 225)]
}

test "a cubic's handles may be fractional, but its end may not" {
  (start, a, b) = (point(0, 0), point(0, 80.25), point(100, 80.25))
  arches = [100.0, 100.5, 16384.5].map(x => lone(cubic(start, a, b, point(x, 0))))
  expect checked_handles(cubic(start, a, b, point(100, 0)), 4.0).size == 2
  expect points_of(arches[1], 4.0) fails :not_whole(Place { variant: 0, contour: 0, segment: 0 })
  expect points_of(arches[2], 4.0) fails :out_of_range(Place { variant: 0, contour: 0, segment: 0 })
  for arch in arches { expect points_of(arch, 0.99) fails :bad_tolerance(_) }
}

test "an open contour is refused, after its points" {
  hooks =
    [10.0, 10.5].map(y => shape(point(0, 0), [:line(point(10, 0)), :line(point(10, y))], false))
  expect points_of(hooks[0]) fails :open_contour(Place { variant: 0, contour: 0, segment: 2 })
  expect points_of(hooks[1]) fails :not_whole(Place { variant: 0, contour: 0, segment: 1 })
}

test "a lone start and a quadratic keep their points" {
  expect points_of(shape(point(-16384, 16383), []), 1.0, each(false, true)) == [on(-16384, 16383)]
  expect points_of(shape(point(0, 0), [:quadratic([point(0, 11), point(21, 10)], point(20, 0))]))
    == [on(0, 0), off(0, 11), off(21, 10), on(20, 0)]
}

test "no variants, or no contours, give empty lists" {
  expect convert_to_truetype([], 1.0, true).is_empty()
  blank = Outline { contours: [] }
  expect convert_to_truetype([blank, blank], 1.0, true).map(one => one.contours.size) == [0, 0]
}

test "a contour that ends with a curve to its start ends with a handle" {
  loop_back = shape(point(0, 0), [:line(point(9, 0)), :quadratic([point(9, 9)], point(-0.0, 0))])
  expect points_of(loop_back) == [on(0, 0), on(9, 0), off(9, 9)]
  expect points_of(loop_back, is_reversed: true) == [on(0, 0), off(9, 9), on(9, 0)]
}

test "only one repeat of the start is left out, and no endpoint that's between two handles" {
  home = Segment.line(point(0, 0))
  expect points_of(shape(point(0, 0), [home, home])) == [on(0, 0), on(0, 0)]
  humps: List<Segment> = [
    :quadratic([point(0, 4)], point(4, 4)),
    :quadratic([point(8, 4)], point(8, 0)),
  ]
  expect points_of(shape(point(0, 0), humps))
    == [on(0, 0), off(0, 4), on(4, 4), off(8, 4), on(8, 0)]
}

test "a short handle on a diagonal stays on it" {
  (start, handle, end) = (point(0, 0), point(100, 100), point(300, 200))
  expect checked_handles(cubic(start, point(1, 1), handle, end))
    == [point(1, 1), point(67, 59), point(200, 150)]
  expect checked_handles(cubic(end, handle, start, start))
    == [point(200, 150), point(67, 58), point(1, 1)]
  expect checked_handles(cubic(start, start, handle, end))[0] == point(1, 1)

  // This one is straight, so it's only a curve beside a variant that isn't.
  straight = lone(cubic(start, start, handle, point(300, 300)))
  out_and_back = lone(cubic(start, point(1, 0), point(1, 0), start))
  expect convert_to_truetype([straight, out_and_back], 1.0, false)[0].contours
    == [[on(0, 0), off(1, 1), on(300, 300)]]
}

test "a handle steps off its endpoint along a diagonal or an axis, whichever is nearer" {
  start = point(0, 0)
  expect checked_handles(cubic(start, start, point(-100, 60), point(-300, 100)))
    == [point(-1, 1), point(-67, 33), point(-200, 80)]
  expect checked_handles(cubic(start, start, point(100, 30), point(300, 200)))
    == [point(1, 0), point(38, 15), point(113, 57), point(225, 136)]
}

test "a short handle that rounding leaves off its endpoint can still turn an end by 45 degrees" {
  expect checked_handles(cubic(point(100, 100), point(99, 101), point(0, 200), point(-200, 300)))[0]
    == point(100, 101)
}

test "an error of exactly the tolerance costs a piece, as the check allows for rounding" {
  curve = cubic(origin, point(17, 20), point(31, 20), point(48, 0))
  expect checked_handles(curve, 1.0 + 1e-9) == [point(24, 28)]
  expect checked_handles(curve, 1.0).size == 2
}

test "a curve that only looks straight takes two pieces" {
  expect checked_handles(cubic(origin, point(33, 17), point(67, 33), point(100, 50))).size == 2
}

test "a stem whose ends were rounded without its handles gets a hook at each end" {
  (start, end) = (point(102, 0), point(102, 1434))
  hooked = checked_handles(cubic(start, point(102.4, 0), point(102.4, 1433.6), end))
  expect hooked.size == 10 and hooked[0] == point(103, 0) and hooked[9] == point(103, 1433)
  expect points_of(lone(cubic(start, start, end, end))) == [on(102, 0), on(102, 1434)]
}

test "a lone handle that's out of range is tried next to the start, and not the end" {
  curve = cubic(point(16100, 0), point(16383, 0), point(16383, 0), point(16000, 0))
  expect convert(lone(curve), 1000.0).contours[0].segments
    == [:quadratic([point(16549.5, 0)], curve.end)]
  expect points_of(lone(curve), 1000.0) == [on(16100, 0), off(16101, 0), on(16000, 0)]
  expect points_of(lone(curve.reversed()), 1000.0)
    == [on(16000, 0), off(16287, 0), off(16312, 0), on(16100, 0)]
}

test "two variants can take more pieces than either does alone" {
  first = cubic(origin, origin, point(40, 30), point(110, 70))
  second = cubic(origin, origin, point(140, 80), point(210, 50))
  expect checked_handles(first).size == 3 and checked_handles(second).size == 4
  expect new_handles([first, second], 1.0, :whole) == [
    [point(1, 1), point(9, 7), point(28, 19), point(54, 37), point(89, 58)],
    [point(1, 1), point(30, 16), point(78, 37), point(134, 54), point(189, 59)],
  ]
}
