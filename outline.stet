// The outlines that go into a conversion, and those that come out.
import vectors { Vec2 }

pub type Point = Vec2<F64>

pub fn point(x: F64, y: F64) -> Point { Point { x, y } }

// The handles of a run of quadratic pieces, one for each piece. Two pieces meet midway between
// their handles, so those joints aren't stored.
pub type Handles = List<Point> where it.size >= 1

// A segment starts where the one before it ended, and ends at its last point.
pub type Segment = line(Point) | quadratic(Handles, Point) | cubic(Point, Point, Point)

// A closed contour returns to its start by a straight line, unless it's already there.
pub data Contour { start: Point, segments: List<Segment>, is_closed: Bool = true }

pub data Outline { contours: List<Contour> }

// The results have types of their own, so that code which reads them needs no case for a cubic.
pub type QuadraticSegment = line(Point) | quadratic(Handles, Point)

pub data QuadraticContour { start: Point, segments: List<QuadraticSegment>, is_closed: Bool }

pub data QuadraticOutline { contours: List<QuadraticContour> }

// One quadratic curve, which starts where the one before it ended.
pub data Piece { handle: Point, end: Point }

pub fn Segment.end(self) -> Point {
  match self {
    :line(end) | :quadratic(_, end) | :cubic(_, _, end) => end
  }
}

// Whether a test holds of each of the segment's handles, and of its end.
pub fn Segment.all_points(self, passes: fn(Point) -> Bool) -> Bool {
  match self {
    :line(end) => passes(end)
    :quadratic(handles, end) => handles.all(handle => passes(handle)) and passes(end)
    :cubic(first, second, end) => passes(first) and passes(second) and passes(end)
  }
}

// Returns the point at which one of the contour's segments starts.
pub fn Contour.start_of(self, index: Size) -> Point {
  require index < @segments.size

  if index == 0 { @start } else { @segments[index - 1].end() }
}

pub fn QuadraticSegment.end(self) -> Point {
  match self {
    :line(end) | :quadratic(_, end) => end
  }
}

// Puts the implied joints back, for a format such as SVG that needs every one.
pub fn pieces(handles: Handles, end: Point) -> List<Piece> {
  List.filled_by(handles.size, i => Piece {
    handle: handles[i],
    end: if i + 1 < handles.size { joint(handles[i], handles[i + 1]) } else { end },
  })
}

// Returns the joint that two neighboring handles imply.
pub fn joint(before: Point, after: Point) -> Point { before / 2 + after / 2 }
