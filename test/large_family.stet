// Converts a family the size of a large font, and a few curves at nearly the finest tolerance. Then
// it makes TrueType points of such a family, and of many variants that span the whole grid, with
// and without handles on their starts. Last, it converts a large family of straight cubics in both
// ways.
import matchingcurves { Contour, Outline, Point, QuadraticOutline, Segment, point }
import random

fn anywhere(edit rng: random.Rng) -> Point { point(rng.float(), rng.float()) * 1000.0 }

fn on_whole_units(edit rng: random.Rng) -> Point { anywhere(edit rng).map(F64.floor) }

fn across_the_grid(edit rng: random.Rng) -> Point {
  point(F64(rng.below(32768) - 16384), F64(rng.below(32768) - 16384))
}

fn scribble(contour_count: Size, curves_each: Size, scatter: fn() -> Point) -> Outline {
  contours = List.filled_by(contour_count, _ => Contour {
    start: scatter(),
    segments: List.filled_by(curves_each, _ => Segment.cubic(scatter(), scatter(), scatter())),
  })

  Outline { contours }
}

// These need the most pieces in whole units, as each first handle has to step off its start.
fn without_first_handles(take shape: Outline) -> Outline {
  for edit contour in shape.contours {
    var start = contour.start
    for edit segment in contour.segments {
      if segment is :cubic(_, second, end) { segment = :cubic(start, second, end) }
      start = segment.end()
    }
  }

  shape
}

fn handle_counts(shape: QuadraticOutline) -> List<Int> {
  shape.contours.flat_map(contour => contour.segments.map(segment => match segment {
    :line(_) => panic("a cubic became a line")
    :quadratic(handles, _) => handles.size
  }))
}

fn convert_and_report(variants: [Outline], tolerance: F64) {
  start = Clock.monotonic()
  converted = matchingcurves.convert_all(variants, tolerance)
  elapsed = Clock.monotonic() - start
  counts = handle_counts(converted[0])
  if converted.any(shape => handle_counts(shape) != counts) { panic("the variants don't match") }
  Console.print(
    "{variants.size} variants of {counts.size} curves, within {tolerance}: "
      + "{counts.sum()} pieces each, in {elapsed}"
  )
}

fn list_and_report(variants: [Outline]) {
  start = Clock.monotonic()
  listed = matchingcurves.convert_to_truetype(variants, 1.0, true)
  elapsed = Clock.monotonic() - start
  flags = listed.map(shape => shape.contours.map(points => points.map(at => at.is_on_curve)))
  if flags.any(other => other != flags[0]) { panic("the variants don't match") }
  Console.print(
    "{variants.size} variants of {variants[0].contours.sum(contour => contour.segments.size)} "
      + "curves, in whole units: {flags[0].sum(points => points.size)} points each, in {elapsed}"
  )
}

// Each cubic has its handles three quarters and a quarter of the way to its end.
fn polygons(contour_count: Size, edges_each: Size, edit rng: random.Rng) -> Outline {
  contours = List.filled_by(contour_count, _ => {
    corners = List.filled_by(edges_each + 1, _ => across_the_grid(edit rng))
    segments = List.filled_by(edges_each, i => {
      (from, to) = (corners[i], corners[i + 1])
      Segment.cubic(from.mix(to, 0.75), from.mix(to, 0.25), to)
    })

    Contour { start: corners[0], segments }
  })

  Outline { contours }
}

fn straighten_and_report(variants: [Outline]) {
  start = Clock.monotonic()
  converted = matchingcurves.convert_all(variants, 1e-9)
  elapsed = Clock.monotonic() - start
  segments = converted.flat_map(shape => shape.contours.flat_map(contour => contour.segments))
  if segments.any(segment => segment is not :line(_)) { panic("a straight cubic stayed a curve") }
  Console.print("{segments.size} straight cubics in all, within 1e-9: all lines, in {elapsed}")
  list_and_report(variants)
}

fn main() {
  var rng = random.new(1)
  convert_and_report(List.filled_by(4, _ => scribble(10_000, 10, () => anywhere(edit rng))), 1.0)
  convert_and_report(List.filled_by(4, _ => scribble(1, 10, () => anywhere(edit rng))), 1e-10)
  list_and_report(List.filled_by(4, _ => scribble(10_000, 10, () => on_whole_units(edit rng))))
  list_and_report(List.filled_by(500, _ => scribble(10, 10, () => across_the_grid(edit rng))))
  list_and_report(
    List.filled_by(
      500,
      _ => without_first_handles(scribble(1, 10, () => across_the_grid(edit rng))),
    )
  )
  straighten_and_report(List.filled_by(4, _ => polygons(10_000, 10, edit rng)))
}
