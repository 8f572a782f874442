// Blends of the results, where cubics stay curves and where they become lines.
import matchingcurves { Point, point }
import random
import ../helpers { Cubic, GridCubic, GridPoint, cubic, cubic_of, curve_keeper, new_handles }
import ../model { cubic_at, distance_to_line, largest_coordinate, sampled_error, should_be_lines }

test "a blend of curves is close to the blend of originals" (
  one: GridCubic,
  other: GridCubic,
  at: u8,
) {
  (p, q, share) = (one.cubic().points(), other.cubic().points(), F64(at) / 255.0)
  var curves: List<Cubic> = [one.cubic(), other.cubic()]
  if should_be_lines(curves) { curves.push(curve_keeper) }

  results = new_handles(curves, 0.5, is_closed: false)
  (from, to) = (results[0], results[1])
  expect not from.is_empty() and to.size == from.size
  original = cubic_of(List.filled_by(4, i => p[i].mix(q[i], share)))
  handles = List.filled_by(from.size, i => from[i].mix(to[i], share))
  expect sampled_error(original, handles) <= 0.5
}

fn blend(points: [Point], weights: [F64]) -> Point {
  var sum = point(0, 0)
  for v, weight in weights { sum += points[v] * (weight / weights.sum()) }
  sum
}

// Tries the average of all the variants and that of each pair. A line is judged by the ground that
// it covers, and a curve at each parameter.
fn expect_close_blends(curves: [Cubic], handles: [List<Point>], tolerance: F64) {
  n = curves.size
  pairs = List.filled_by(n * n, i => {
    List.filled_by(n, v => if v == i / n or v == i % n { 1.0 } else { 0.0 })
  })

  for weights in pairs + [List.filled(n, 1.0)] {
    p = List.filled_by(4, i => blend(curves.map(curve => curve.points()[i]), weights))
    original = cubic_of(p)
    if handles[0].is_empty() {
      for step in 0..=16 {
        expect distance_to_line(cubic_at(original, F64(step) / 16.0), original.start, original.end)
          <= tolerance
      }
    } else {
      blended = List.filled_by(handles[0].size, i => blend(handles.map(one => one[i]), weights))
      expect sampled_error(original, blended, 8) <= tolerance
    }
  }
}

fn edge(start: Point, chord: Point, first: F64, second: F64) -> Cubic {
  cubic(start, start + chord * first, start + chord * second, start + chord)
}

// There are few enough directions and spacings that variants often share one.
data WholeEdge { way: Way, length: Length, first: Quarters, second: Quarters, start: [i8; 2] }
type Way = up | down | slanted | across
type Length = Int where 0 <= it <= 5
type Quarters = Int where 0 <= it <= 4

fn WholeEdge.cubic(self) -> Cubic {
  stride = match @way {
    :up => point(0, 20)
    :down => point(0, -20)
    :slanted => point(4, 20)
    :across => point(-12, 4)
  }

  (start, steps) =
    (point(F64(@start[0]), F64(@start[1])), [0.0, 1.0, 8.0, 15.0, 22.0, 29.0][@length])
  edge(start, stride * steps, F64(@first) / 4.0, F64(@second) / 4.0)
}

test "whole edges become lines by the rule, and blend within the tolerance" (
  edges: [WholeEdge; 3],
) {
  // Either some variants are given the first one's direction, or some are given its spacing.
  var family = copy edges[..each(2, 3)]
  (turned, spaced) = each((1, 1), (2, 1), (3, 1), (1, 2), (1, 3))
  for v, edit other in family {
    if v < turned { other.way = edges[0].way }
    if v < spaced {
      other = WholeEdge { ..other, first: edges[0].first, second: edges[0].second }
    }
  }

  curves = family.map(one => one.cubic())
  for handles in [new_handles(curves, 1.0), new_handles(curves, 1.0, :whole)] {
    expect_close_blends(curves, handles, 1.0)
    expect handles[0].is_empty() == should_be_lines(curves)
  }
}

fn anywhere(edit rng: random.Rng) -> Point { point(rng.float() - 0.5, rng.float() - 0.5) }

// Returns a number from 1 down to far below rounding, with every size as likely.
fn any_size(edit rng: random.Rng) -> F64 { 0.5.pow(rng.float() * 64.0) }

test "lines blend within the finest tolerance, however nearly their cubics agree" (seed: u16) {
  var rng = random.new(seed)
  scale = each(1e-300, 1.0, 1e290)
  for _ in 0..20 {
    (way, first, second) = (anywhere(edit rng), rng.float(), rng.float())
    (turn, slide) = (any_size(edit rng), any_size(edit rng))
    curves = List.filled_by(2 + rng.below(3), _ => {
      // Rounding blurs a short edge, so that it can agree with two that don't agree together.
      length = if rng.below(3) == 0 { any_size(edit rng) } else { 1.0 }
      edge(
        anywhere(edit rng) * scale,
        (way + anywhere(edit rng) * turn) * (length * scale),
        first + (rng.float() - first) * slide,
        second + (rng.float() - second) * slide,
      )
    })

    size = curves.map(largest_coordinate).max() else panic("there are no variants")
    is_line = new_handles(curves, size)[0].is_empty()
    expect new_handles(curves.reversed(), size)[0].is_empty() == is_line
    tolerance = size * if is_line { 5.7e-14 } else { 0.01 }
    expect_close_blends(curves, new_handles(curves, tolerance), tolerance)
  }
}

test "edges that agree but for rounding are lines, at any size and position" (seed: u16) {
  var rng = random.new(seed)
  scale = each(1e-280, 1.0, 1e290)
  is_parallel = each(true, false)
  for _ in 0..20 {
    (way, first, second) = (anywhere(edit rng), rng.float(), rng.float())
    curves = List.filled_by(1 + rng.below(4), _ => {
      size = scale * any_size(edit rng)
      (start, length) = (anywhere(edit rng) * size, size * 0.5.pow(rng.float() * 30.0))
      if is_parallel {
        edge(start, way * length, rng.float(), rng.float())
      } else {
        edge(start, anywhere(edit rng) * length, first, second)
      }
    })

    expect new_handles(curves, scale).all(handles => handles.is_empty())
  }
}

test "a variant that's a point changes nothing for the others, and is split as they are" (
  edges: [WholeEdge; 2],
  bent: GridCubic,
  at: GridPoint,
) {
  (spot, first) = (at.point(), edges[0].cubic())
  others: List<Cubic> = each([first], [first, edges[1].cubic()], [first, bent.cramped()])
  place = each(0..=others.size)
  curves = others[..place] + [cubic(spot, spot, spot, spot)] + others[place..]

  (without, beside) = each(
    (new_handles(others, 1.0), new_handles(curves, 1.0)),
    (new_handles(others, 1.0, :whole), new_handles(curves, 1.0, :whole)),
  )

  expect beside[..place] + beside[place + 1..] == without
  expect beside[place] == List.filled(without[0].size, spot)
}
