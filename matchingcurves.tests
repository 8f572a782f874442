import ./cubic as geometry { Cubic }
import ./helpers {
  GridCubic, GridPoint, cubic, cubic_of, lone, mapped, new_handles, origin, position_of, shape,
}
import ./model {
  direction_error, distance, distance_to_line, expect_directions_kept, largest_coordinate,
  sampled_error, should_be_lines, suits_truetype,
}

// A quarter of a disk.
fn wedge(radius: F64) -> Outline {
  near = radius * 0.5625
  shape(origin, [
    :line(point(radius, 0)),
    :cubic(point(radius, near), point(near, radius), point(0, radius)),
  ])
}

fn handle_counts(converted: QuadraticOutline) -> List<Int> {
  converted.contours.flat_map(contour => contour.segments.map(segment => match segment {
    :line(_) => 0
    :quadratic(handles, _) => handles.size
  }))
}

test "a cubic becomes one segment, with its inner joints left out" {
  segments: List<QuadraticSegment> = [
    :line(point(64, 0)),
    :quadratic([point(64, 27), point(27, 64)], point(0, 64)),
  ]

  expect convert(wedge(64.0), 1.0).contours
    == [QuadraticContour { start: point(0, 0), segments, is_closed: true }]
}

test "a segment's joints are put back midway between its handles" {
  expect pieces([point(0, 2), point(4, 6), point(10, 6)], point(10, 0)) == [
    Piece { handle: point(0, 2), end: point(2, 4) },
    Piece { handle: point(4, 6), end: point(7, 6) },
    Piece { handle: point(10, 6), end: point(10, 0) },
  ]
}

test "variants are all split like the one that needs it most" {
  expect handle_counts(convert(wedge(10.0), 1.0)) == [0, 1]
  expect handle_counts(convert(wedge(1000.0), 1.0)) == [0, 5]
  converted = convert_all([wedge(10.0), wedge(1000.0), wedge(0.0)], 1.0)
  expect converted.map(handle_counts) == [[0, 5], [0, 5], [0, 5]]
}

test "each curve gets its own count" {
  both = Outline { contours: wedge(1000.0).contours + wedge(10.0).contours }
  expect handle_counts(convert(both, 1.0)) == [0, 5, 0, 1]
}

test "there may be no variants, contours or segments" {
  expect convert_all([], 1.0).is_empty()
  expect convert(Outline { contours: [] }, 1.0).contours.is_empty()
  anchor = Contour { start: point(1, 2), segments: [], is_closed: false }
  expect convert(Outline { contours: [anchor] }, 1.0).contours
    == [QuadraticContour { start: point(1, 2), segments: [], is_closed: false }]
}

test "variants that don't correspond are refused" {
  var corner = wedge(5.0)
  corner.contours[0].segments[1] = :line(point(0, 5))
  expect convert_all([wedge(1.0), wedge(2.0), corner], 1.0) fails :mismatch(Mismatch {
    variant: 2,
    contour: 0,
    segment: 1,
    expected: :cubic,
    found: :line,
  })
}

// A generated family has three variants, and each of its points has a position in each.
data Moving { positions: [GridPoint; 3] }

type MovingSegment =
  | line(Moving)
  | quadratic(Moving, Moving, Moving)
  | cubic(Moving, Moving, Moving)
  | edge([Bool; 3], Moving, Moving)  // A cubic that can bend only in the variants marked true.

data MovingContour { start: Moving, segments: List<MovingSegment>, is_closed: Bool }

fn variants_of(family: [MovingContour]) -> List<Outline> {
  List.filled_by(3, v => Outline { contours: family.map(contour => contour.at(v)) })
}

fn Moving.at(self, v: Int) -> Point { @positions[v].point() }

fn MovingContour.at(self, v: Int) -> Contour {
  segments = @segments.map(segment => match segment {
    :line(end) => Segment.line(end.at(v))
    :quadratic(a, b, end) => Segment.quadratic([a.at(v), b.at(v)], end.at(v))
    :cubic(a, b, end) => Segment.cubic(a.at(v), b.at(v), end.at(v))
    :edge(bends, a, end) => {
      Segment.cubic(if bends[v] { a.at(v) } else { end.at(v) }, end.at(v), end.at(v))
    }
  })

  Contour { start: @start.at(v), segments, is_closed: @is_closed }
}

// Says of each segment in one contour whether it's a cubic that should become a line.
fn straight_places(variants: [Outline], c: Size) -> List<Bool> {
  List.filled_by(variants[0].contours[c].segments.size, s => {
    curves = variants.filter_map(variant => {
      contour = variant.contours[c]
      start = if s == 0 { contour.start } else { contour.segments[s - 1].end() }
      :cubic(a, b, end) = contour.segments[s] else return none
      cubic(start, a, b, end)
    })

    should_be_lines(curves)
  })
}

fn expect_faithful(
  original: Contour,
  straight: [Bool],
  converted: QuadraticContour,
  tolerance: F64,
) {
  expect converted.start == original.start and converted.is_closed == original.is_closed
  expect converted.segments.size == original.segments.size
  var start = original.start
  for index, segment in original.segments {
    replacement = converted.segments[index]
    match segment {
      :line(end) => expect replacement == :line(end)
      :quadratic(handles, end) => expect replacement == :quadratic(handles, end)
      :cubic(_, _, end) if straight[index] => expect replacement == :line(end)
      :cubic(a, b, end) => {
        :quadratic(handles, new_end) = replacement else panic("a cubic became a line")
        expect new_end == end
        expect sampled_error(cubic(start, a, b, end), handles) <= tolerance
        expect direction_error(cubic(start, a, b, end), handles) < 1e-9
      }
    }

    start = segment.end()
  }
}

test "any family comes back compatible and faithful" (family: List<MovingContour>, size: u8) {
  (variants, tolerance) = (variants_of(family), 0.02 * 1.04.powi(size))
  converted = convert_all(variants, tolerance)
  expect converted.size == 3
  for v, one in converted {
    expect handle_counts(one) == handle_counts(converted[0])
    expect one.contours.size == family.size
    for c, contour in one.contours {
      expect_faithful(variants[v].contours[c], straight_places(variants, c), contour, tolerance)
    }
  }
}

// Reads a contour back from TrueType points, which have to end with the last segment's end.
fn expect_points_follow(
  original: Contour,
  straight: [Bool],
  points: [TrueTypePoint],
  tolerance: F64,
) {
  positions = points.map(position_of)
  expect points[0].is_on_curve and positions[0] == original.start
  var from = 0
  for index, segment in original.segments {
    var to = from + 1
    while not points[to].is_on_curve { to += 1 }
    handles = positions[from + 1..to]
    expect positions[to] == segment.end()
    match segment {
      :line(_) => expect handles.is_empty()
      :quadratic(kept, _) => expect handles == kept
      :cubic(_, _, _) if straight[index] => expect handles.is_empty()
      :cubic(a, b, end) => {
        curve = cubic(positions[from], a, b, end)
        expect suits_truetype(curve, handles) and sampled_error(curve, handles) <= tolerance
      }
    }

    from = to
  }

  expect from == points.size - 1
}

test "any family's TrueType points pair up, and follow it" (family: List<MovingContour>, size: u8) {
  var variants = variants_of(family)

  // Some variants, or all of them, are made to end at their starts.
  returning = each(0, 2, 3)
  for v in 0..3 {
    for edit contour in variants[v].contours {
      contour.is_closed = true
      if v < returning and contour.segments.last() is some(last) { contour.start = last.end() }
    }
  }

  tolerance = each(1.0, 1.02.powi(size))
  forward = convert_to_truetype(variants, tolerance, false)
  backward = convert_to_truetype(variants, tolerance, true)
  expect forward.size == 3 and backward.size == 3
  for v, one in forward {
    expect one.contours.size == family.size and backward[v].contours.size == family.size
    for c, points in one.contours {
      expect points.map(at => at.is_on_curve) == forward[0].contours[c].map(at => at.is_on_curve)
      expect backward[v].contours[c] == points[..1] + points[1..].reversed()
      is_implied = variants.all(other => {
        other.contours[c].segments.last() is some(last) and last.end() == other.contours[c].start
      })

      in_full = points + points[..if is_implied { 1 } else { 0 }]
      expect_points_follow(
        variants[v].contours[c],
        straight_places(variants, c),
        in_full,
        tolerance,
      )
    }
  }
}

// This runs out and back, so it isn't straight, but it's so small that it passes at any count. As
// one more variant, it keeps the others curves, and changes nothing else.
const curve_keeper = cubic(origin, point(1.0.ldexp(-1070), 0), point(1.0.ldexp(-1070), 0), origin)

// Returns the handles that a cubic gets when it has to stay a curve. By itself it has to get the
// same ones, unless it's straight to within README.md's limit and becomes a line.
fn curve_handles(curve: Cubic, tolerance: F64) -> List<Point> {
  handles = new_handles([curve, curve_keeper], tolerance, is_closed: false)[0]
  expect not handles.is_empty()
  alone = convert(lone(curve, is_closed: false), tolerance).contours[0].segments
  if alone != [:quadratic(handles, curve.end)] {
    expect alone == [:line(curve.end)]
    unit = mapped(curve, at => at / largest_coordinate(curve))
    for at in [unit.first_handle, unit.second_handle] {
      expect distance_to_line(at, unit.start, unit.end) <= 1e-14
    }
  }

  handles
}

test "any floats are refused or fitted" (points: [Point; 4], tolerance: F64) {
  set_time_limit(120s)
  curve = cubic_of(points)
  handles = curve_handles(curve, tolerance) catch _ {
    sizes = points.flat_map(p => [p.x.abs(), p.y.abs()]) + [1e-300]
    expect not tolerance.is_finite()
      or sizes.any(size => not (size <= 1e300 and tolerance >= size * 6e-14))

    return
  }

  expect sampled_error(curve, handles) <= tolerance
  expect_directions_kept(curve, handles, tolerance)
}

test "the bound and the directions hold at any size and position" (
  grid: GridCubic,
  size: i8,
  shift: GridPoint,
  fine: u8,
) {
  scale = 1.0.ldexp(Int(size) * 7) * 1.1
  offset = shift.point() * each(0.0, 1e3, 1e8)
  curve = mapped(each(grid.cubic(), grid.cramped()), corner => (corner + offset) * scale)
  tolerance = 0.001 * 1.05.powi(fine) * scale
  handles = curve_handles(curve, tolerance)
  expect sampled_error(curve, handles) <= tolerance
  expect_directions_kept(curve, handles, tolerance)
}

test "a nearly straight curve keeps its directions, at any size and position" {
  scale = each(1e-200, 1.0, 1e200)
  offset = point(0.7, -0.9) * each(0.0, 1e3, 1e6, 1e9, 1e12)
  (first_side, second_side) = each((1.0, -1.0), (1.0, 0.0), (0.0, 1.0), (1.0, 3.0))
  (along, across) = (point(8, 6), point(-6, 8))
  for step in 0..200 {
    bend = across * 0.85.powi(step)
    drawn = cubic(origin, along + bend * first_side, along * 2 + bend * second_side, along * 3)
    curve = mapped(drawn, corner => (corner + offset) * scale)
    handles = curve_handles(curve, 20.0 * scale)
    expect_directions_kept(curve, handles, 20.0 * scale)
  }
}

test "an end with no handle of its own turns more as the tolerance gets finer" {
  (tolerance, most) = each((1.0, 1e-12), (1e-6, 2e-7), (1e-9, 2e-4))
  curve = cubic(point(700, 900), point(700, 900), point(813, 951), point(1000, 1000))
  handles = curve_handles(curve, tolerance)
  expect direction_error(curve, handles) < most
  expect_directions_kept(curve, handles, tolerance)
}

test "a straight curve's lone handle is kept off its end, as it is off its start" {
  (far, handle, bare) = (point(0, 0), point(20, 40), point(30, 60))
  curve = each(cubic(bare, bare, handle, far), cubic(far, handle, bare, bare))
  handles = curve_handles(curve, 1.0)
  expect handles.size == 1
  expect (distance(handles[0], bare) - 0.125).abs() < 1e-12
}

test "no straight curve has a handle left right beside an endpoint" (
  from: GridPoint,
  step: GridPoint,
) {
  // Each handle may be behind, on, between or beyond the endpoints.
  (start, stride, tolerance) = (from.point(), step.point(), each(0.5, 1e4))
  (end, room) = (start + stride * 6.0, stride.max_abs_component() * 6.0)
  for first in -2..=8 {
    for second in -2..=8 {
      curve = cubic(start, start + stride * F64(first), start + stride * F64(second), end)
      handles = curve_handles(curve, tolerance)
      least = min(tolerance, room / F64(handles.size)) / 8.0 - 1e-12
      expect distance(handles[0], start) >= least
      expect distance(handles[handles.size - 1], end) >= least
    }
  }
}

test "a straight curve with a handle on its endpoint is one piece at a fine tolerance too" {
  (start, handle, end) = (point(700, 900), point(813, 951), point(1039, 1053))
  tolerance = each(1.0, 1e-4, 1e-6, 1e-9)
  expect curve_handles(cubic(start, start, handle, end), tolerance).size == 1
}

test "a curve that's all but a quadratic is one piece, however fine the tolerance" (
  from: GridPoint,
  toward: GridPoint,
  step: GridPoint,
  fine: u8,
) {
  start = from.point() * 9.0
  end = start + step.point() * 3.0
  tolerance = 1e-9 * 1.08.powi(fine)

  // The quadratic's handle is on its start, or some tolerances away. Unless it's on the start, the
  // cubic's other handle also slides a little along its tangent.
  (reach, slide) = each((0.0, 0.0), (0.2, 0.0), (0.2, 0.1), (3.0, 0.1), (1e3, 0.1))
  handle = start + toward.point().normalize_or_zero() * (reach * tolerance)
  first = start + (handle - start) * 2.0 / 3.0
  second = end + (handle - end) * 2.0 / 3.0 + (handle - end).normalize_or_zero() * slide * tolerance
  curve = each(cubic(start, first, second, end), cubic(end, second, first, start))

  handles = curve_handles(curve, tolerance)
  expect handles.size == 1
  expect sampled_error(curve, handles) <= tolerance
  expect_directions_kept(curve, handles, tolerance)
}

test "a curve that's only some floats wide keeps its directions, alone or beside a large one" {
  (spot, spacing) = (point(700, 900), 700.0.nextafter(701.0) - 700.0)
  wave = cubic(origin, point(1, 1), point(2, -1), point(3, 0))
  (speck, large) = (mapped(wave, at => spot + at * spacing), mapped(wave, at => at * 1000.0))
  handles = new_handles([speck, each(large, speck), curve_keeper], 1.0, is_closed: false)[0]
  expect direction_error(speck, handles) <= 0.04
}

test "the bound and the directions hold as a curve shrinks to nothing" (
  grid: GridCubic,
  at: GridPoint,
) {
  scale = each(F64.smallest_normal(), 1.1, 1e200)
  tolerance = scale * each(8e-12, 1.0)
  drawn = each(grid.cubic(), grid.cramped())
  for halvings in 36..58 {
    curve = mapped(drawn, corner => (at.point() + corner * 0.5.powi(halvings)) * scale)
    handles = curve_handles(curve, tolerance)
    expect sampled_error(curve, handles) <= tolerance
    expect_directions_kept(curve, handles, tolerance)
  }
}

test "a blend of curves is close to the blend of originals" (
  one: GridCubic,
  other: GridCubic,
  at: u8,
) {
  (p, q, share) = (one.cubic().points(), other.cubic().points(), F64(at) / 255.0)
  var curves: List<Cubic> = [one.cubic(), other.cubic()]
  if should_be_lines(curves) { curves.push(curve_keeper) }

  results = new_handles(curves, 0.5, is_closed: false)
  (from, to) = (results[0], results[1])
  expect not from.is_empty() and to.size == from.size
  original = cubic_of(List.filled_by(4, i => p[i].mix(q[i], share)))
  handles = List.filled_by(from.size, i => from[i].mix(to[i], share))
  expect sampled_error(original, handles) <= 0.5
}
