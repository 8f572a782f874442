// Converts a family the size of a large font, and a few curves at nearly the finest tolerance.
import matchingcurves { Contour, Outline, Point, QuadraticOutline, Segment, point }
import random

fn scatter(edit rng: random.Rng) -> Point { point(rng.float(), rng.float()) * 1000.0 }

fn scribble(edit rng: random.Rng, contour_count: Size, curves_each: Size) -> Outline {
  contours = List.filled_by(contour_count, _ => Contour {
    start: scatter(edit rng),
    segments: List.filled_by(curves_each, _ => {
      Segment.cubic(scatter(edit rng), scatter(edit rng), scatter(edit rng))
    }),
  })

  Outline { contours }
}

fn handle_counts(shape: QuadraticOutline) -> List<Int> {
  shape.contours.flat_map(contour => contour.segments.map(segment => match segment {
    :line(_) => panic("a cubic became a line")
    :quadratic(handles, _) => handles.size
  }))
}

fn convert_and_report(variants: [Outline], tolerance: F64) {
  start = Clock.monotonic()
  converted = matchingcurves.convert_all(variants, tolerance)
  elapsed = Clock.monotonic() - start
  counts = handle_counts(converted[0])
  if converted.any(shape => handle_counts(shape) != counts) { panic("the variants don't match") }
  Console.print(
    "{variants.size} variants of {counts.size} curves, within {tolerance}: "
      + "{counts.sum()} pieces each, in {elapsed}"
  )
}

fn main() {
  var rng = random.new(1)
  convert_and_report(List.filled_by(4, _ => scribble(edit rng, 10_000, 10)), 1.0)
  convert_and_report(List.filled_by(4, _ => scribble(edit rng, 1, 10)), 1e-10)
}
