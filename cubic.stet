// The geometry of one cubic Bézier curve.
import ./outline { Contour, Point }

pub data Cubic { start: Point, first_handle: Point, second_handle: Point, end: Point }

// Returns one of a contour's segments, if it's a cubic.
pub fn Cubic.of_segment(contour: Contour, index: Size) -> Cubic? {
  require index < contour.segments.size

  :cubic(first_handle, second_handle, end) = contour.segments[index] else return none
  Cubic { start: contour.start_of(index), first_handle, second_handle, end }
}

// Returns the cubic that traces the same points as a quadratic, at the same parameters.
pub fn Cubic.of_quadratic(start: Point, handle: Point, end: Point) -> Cubic {
  Cubic {
    start,
    first_handle: start.mix(handle, 2.0 / 3.0),
    second_handle: end.mix(handle, 2.0 / 3.0),
    end,
  }
}

pub fn Cubic.points(self) -> [Point; 4] { [@start, @first_handle, @second_handle, @end] }

pub fn Cubic.is_point(self) -> Bool {
  @end == @start and @first_handle == @start and @second_handle == @start
}

pub fn Cubic.reversed(self) -> Cubic {
  Cubic { start: @end, first_handle: @second_handle, second_handle: @first_handle, end: @start }
}

// Returns the part of the curve between two parameters. It's inline for the sake of `Fit.part`.
pub inline fn Cubic.part(self, from: F64, to: F64) -> Cubic {
  Cubic {
    start: @blossom(from, from, from),
    first_handle: @blossom(from, from, to),
    second_handle: @blossom(to, to, from),
    end: @blossom(to, to, to),
  }
}

// Returns the parts before and after the parameter 0.5, in fewer steps than `part` takes.
pub fn Cubic.halves(self) -> (Cubic, Cubic) {
  a = @start.mix(@first_handle, 0.5)
  b = @first_handle.mix(@second_handle, 0.5)
  c = @second_handle.mix(@end, 0.5)
  (before, after) = (a.mix(b, 0.5), b.mix(c, 0.5))
  middle = before.mix(after, 0.5)
  (
    Cubic { start: @start, first_handle: a, second_handle: before, end: middle },
    Cubic { start: middle, first_handle: after, second_handle: c, end: @end },
  )
}

// De Casteljau's construction, with a parameter of its own for each level.
inline fn Cubic.blossom(self, r: F64, s: F64, t: F64) -> Point {
  a = @start.mix(@first_handle, r)
  b = @first_handle.mix(@second_handle, r)
  c = @second_handle.mix(@end, r)
  a.mix(b, s).mix(b.mix(c, s), t)
}

// Returns the unit vector in which the curve leaves its start. A handle that lies on the start says
// nothing, so the next control point decides.
pub fn Cubic.start_direction(self) -> Point {
  proved require not @is_point()

  if @first_handle != @start { return direction(@start, @first_handle) }
  if @second_handle != @start { return direction(@start, @second_handle) }
  direction(@start, @end)
}

// Returns the unit vector from one point toward another.
pub fn direction(from: Point, to: Point) -> Point {
  proved require from != to

  // Scaling comes first, since the square of a very large or very small offset isn't a float.
  offset = to - from
  scaled = offset / magnitude(offset)
  scaled / scaled.length()
}

// Returns the size of a point's larger coordinate.
pub fn magnitude(point: Point) -> F64 { max(point.x.abs(), point.y.abs()) }
