// Lists the points of outlines that are already in whole units, as a TrueType font holds them.
import ./grid { highest, lowest }
import ./outline { Point, QuadraticContour, QuadraticOutline }
import ./promises/structure { can_blend }
import ./promises/truetype_points {
  Mark, ends_at_start, is_at, is_on_grid, lies_on_grid, lists_contour, lists_family, marks,
}

pub type Coordinate = Int where lowest <= it <= highest

// Two neighbors that are both off the curve imply a joint midway between them.
pub data TrueTypePoint { x: Coordinate, y: Coordinate, is_on_curve: Bool }

// Each contour is closed, and its first point is on the curve.
pub data TrueTypeOutline { contours: List<List<TrueTypePoint>> }

pub fn list_points(variants: [QuadraticOutline], is_reversed: Bool) -> List<TrueTypeOutline> {
  proved require every variant in variants { can_blend(variants[0], variant) }
  proved require every variant in variants {
    every contour in variant.contours { lies_on_grid(contour) }
  }

  claim lists_family(result, variants, is_reversed)

  first = variants.first() else return []

  // This is decided once for all the variants, so that their points still pair up.
  drops_last = List.filled_by(first.contours.size, c => all_repeat_start(variants, c))
  variants.map(variant => outline_points(variant, drops_last, is_reversed))
}

fn all_repeat_start(variants: [QuadraticOutline], c: Size) -> Bool {
  proved require every variant in variants { c < variant.contours.size }
  claim result == ends_at_start(variants, c)

  variants.all(variant => {
    contour = variant.contours[c]
    contour.segments.last() is some(last) and last.end() == contour.start
  })
}

fn outline_points(
  outline: QuadraticOutline,
  drops_last: [Bool],
  is_reversed: Bool,
) -> TrueTypeOutline {
  proved require drops_last.size == outline.contours.size
  proved require every c, contour in outline.contours {
    lies_on_grid(contour) and if drops_last[c] { contour.segments.size > 0 }
  }

  claim result.contours.size == outline.contours.size
  claim every c, contour in outline.contours {
    lists_contour(result.contours[c], contour, drops_last[c], is_reversed)
  }

  TrueTypeOutline {
    contours: List.filled_by(outline.contours.size, c => {
      contour_points(outline.contours[c], drops_last[c], is_reversed)
    }),
  }
}

fn contour_points(
  contour: QuadraticContour,
  drops_last: Bool,
  is_reversed: Bool,
) -> List<TrueTypePoint> {
  proved require lies_on_grid(contour) and if drops_last { contour.segments.size > 0 }
  claim lists_contour(result, contour, drops_last, is_reversed)

  var points = all_points(contour)
  if drops_last { _ = points.pop() }
  if is_reversed { points[1..].reverse() }
  points
}

fn all_points(contour: QuadraticContour) -> List<TrueTypePoint> {
  proved require lies_on_grid(contour)
  claim are_at(result, marks(contour.start, contour.segments))

  var points: List<TrueTypePoint> = [TrueTypePoint(contour.start, true)]
  for s, segment in contour.segments {
    invariant are_at(points, marks(contour.start, contour.segments[..s]))

    if segment is :quadratic(handles, _) {
      points.append(handles.map(handle => TrueTypePoint(handle, false)))
    }

    points.push(TrueTypePoint(segment.end(), true))
  }

  points
}

fn TrueTypePoint.new(at: Point, is_on_curve: Bool) -> TrueTypePoint {
  proved require is_on_grid(at)
  claim is_at(result, Mark { at, is_on_curve })

  TrueTypePoint { x: coordinate(at.x), y: coordinate(at.y), is_on_curve }
}

fn coordinate(value: F64) -> Coordinate {
  value.to_int(lowest, highest) else panic("a point that was checked is off the grid")
}

spec fn are_at(points: [TrueTypePoint], all: [Mark]) -> Bool {
  points.size == all.size and every i in 0..all.size { is_at(points[i], all[i]) }
}
