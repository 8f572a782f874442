// Builds the inputs that the tests share, and reads their results, which model.tests judges.
import ./cubic as geometry
import ./fit { Units }
import ./matchingcurves { QuadraticOutline, TrueTypePoint, convert_all, convert_to_truetype }
import ./outline { Contour, Outline, Point, Segment, point }
import ./problems { Place }

// The tests of the public calls can't import the package's private modules.
pub type Cubic = geometry.Cubic

pub const origin = point(0, 0)

// Generated points lie on a grid, where they often coincide or line up.
pub data GridPoint { x: i8, y: i8 }
pub data GridCubic { a: GridPoint, b: GridPoint, c: GridPoint, d: GridPoint }

pub fn GridPoint.point(self) -> Point { point(F64(@x), F64(@y)) }

pub fn GridCubic.cubic(self) -> Cubic { cubic(@a.point(), @b.point(), @c.point(), @d.point()) }

// Moves the curve onto a grid of 4 by 4, where most curves have a special case of some kind.
pub fn GridCubic.cramped(self) -> Cubic {
  mapped(@cubic(), at => at.map(n => n.floor_mod(4.0)) * 40.0)
}

pub fn cubic(start: Point, first_handle: Point, second_handle: Point, end: Point) -> Cubic {
  Cubic { start, first_handle, second_handle, end }
}

pub fn cubic_of(points: [Point]) -> Cubic {
  [start, first_handle, second_handle, end] = points else panic("a cubic has four points")
  cubic(start, first_handle, second_handle, end)
}

// Returns the cubic that has each of a curve's points moved by a function.
pub fn mapped(curve: Cubic, move: fn(Point) -> Point) -> Cubic {
  cubic_of(curve.points().map(move))
}

// This runs out and back, so it isn't straight, but it's so small that it passes at any count. As
// one more variant, it keeps the others curves, and changes nothing else.
pub const curve_keeper =
  cubic(origin, point(1.0.ldexp(-1070), 0), point(1.0.ldexp(-1070), 0), origin)

// Returns an outline with one contour.
pub fn shape(start: Point, segments: [Segment], is_closed: Bool = true) -> Outline {
  Outline { contours: [Contour { start, segments, is_closed }] }
}

// Returns an outline with nothing but one cubic.
pub fn lone(curve: Cubic, is_closed: Bool = true) -> Outline {
  shape(curve.start, [:cubic(curve.first_handle, curve.second_handle, curve.end)], is_closed)
}

pub fn on(x: Int, y: Int) -> TrueTypePoint { TrueTypePoint { x, y, is_on_curve: true } }
pub fn off(x: Int, y: Int) -> TrueTypePoint { TrueTypePoint { x, y, is_on_curve: false } }

pub fn position_of(at: TrueTypePoint) -> Point { point(F64(at.x), F64(at.y)) }

// Returns the TrueType points of an outline's first contour.
pub fn points_of(
  only: Outline,
  tolerance: F64 = 1.0,
  is_reversed: Bool = false,
) -> List<TrueTypePoint> {
  convert_to_truetype([only], tolerance, is_reversed)[0].contours[0]
}

// Converts the variants of a lone cubic, and returns each one's new handles. A line has none.
pub fn new_handles(
  curves: [Cubic],
  tolerance: F64,
  units: Units = :fractional,
  is_closed: Bool = true,
) -> List<List<Point>> {
  variants = curves.map(curve => lone(curve, is_closed))
  match units {
    :fractional => convert_all(variants, tolerance).map(one => {
      if one.contours[0].segments[0] is :quadratic(handles, _) { copy handles[..] } else { [] }
    })
    :whole => convert_to_truetype(variants, tolerance, false).map(one => {
      one.contours[0].filter(at => not at.is_on_curve).map(position_of)
    })
  }
}

// Returns how many handles each segment has, through all the contours.
pub fn handle_counts(converted: QuadraticOutline) -> List<Int> {
  converted.contours.flat_map(contour => contour.segments.map(segment => match segment {
    :line(_) => 0
    :quadratic(handles, _) => handles.size
  }))
}

const dot = point(1, 1)

// Returns two variants, in which the second has points of our choosing at some of eight positions:
// a start, and then the points of a line, of a quadratic with two handles and of a cubic.
pub fn with_points(chosen: [(Int, Point)]) -> List<Outline> {
  var changed = List.filled(8, dot)
  for (position, at) in chosen { changed[position] = at }
  [List.filled(8, dot), changed].map(p => {
    segments: List<Segment> = [
      :line(p[1]),
      :quadratic([p[2], p[3]], p[4]),
      :cubic(p[5], p[6], p[7]),
    ]
    Outline { contours: [Contour { start: dot, segments: [] }, Contour { start: p[0], segments }] }
  })
}

// Returns the place of one of the positions in `with_points`.
pub fn place_for(position: Int) -> Place {
  Place { variant: 1, contour: 1, segment: [0, 0, 1, 1, 1, 2, 2, 2][position] }
}
