// Replaces one cubic with a given number of quadratic pieces, and says whether they're close
// enough.
//
// Piece i of n stands for the cubic's parameters from i/n to (i + 1)/n. Each handle is worked out
// by itself, so a count can be turned down after a look at one piece, with nothing allocated.
import ./cubic { Cubic, direction, magnitude }
import ./error_bound { stays_within }
import ./grid
import ./outline { Handles, Point, joint, pieces }
import ./promises/directions { is_ahead, lone_handle_slack }
import ./promises/places { is_single_point }
import ./rounding { finest_tolerance, rounding_scale, rounding_share }
import ./textbook { extent_of, heading_from, points_within, size_of }

part proofs/directions, proofs/tolerance, proofs/whole_units

pub type Count = Size where it >= 1

// Whether handles may go anywhere, or only on TrueType's grid, which has its own rule for
// directions.
pub type Units = fractional | whole

// A lone handle never turns an end by more than this many radians, since more pieces would do
// better even at the finest tolerance.
const max_turn = 0.03

// A curve and a tolerance, with what's needed again for every count.
pub type Fit {
  curve: Cubic,
  tolerance: F64,
  units: Units,
  error_limit: F64,  // What's left of the tolerance after an allowance for rounding.
  extent: F64,       // How far the control points get from the start, along either axis.
  start: Tangent,
  end: Tangent,
}

// The ray on which the handle next to an endpoint has to lie. At the end it points backward.
type Tangent { origin: Point, heading: Point, handle_length: F64 }

pub fn Fit.new(curve: Cubic, tolerance: F64, units: Units = :fractional) -> Fit {
  claim identical(result.curve, curve) and identical(result.tolerance, tolerance)
  claim result.units == units
  claim identical(result.extent, extent_of(curve))
  claim result.start.is_from(curve.start, curve.first_handle, curve.second_handle, curve.end)
  claim result.end.is_from(curve.end, curve.second_handle, curve.first_handle, curve.start)

  // The limit leaves room for rounding inside the tolerance, and gives up no more than that.
  spec share = 64.0 * F64.epsilon()
  claim identical(result.error_limit, tolerance - share * tolerance - share * size_of(curve))
  claim if 0.0 < tolerance < F64.infinity() and points_within(curve, 1e300) {
    result.error_limit <= tolerance
  }

  var extent = 0.0
  for point in curve.points() { extent = max(extent, magnitude(point - curve.start)) }

  Fit {
    curve,
    tolerance,
    units,
    error_limit: tolerance - rounding_share * tolerance - rounding_share * rounding_scale(curve),
    extent,
    start: Tangent.at_start(curve),
    end: Tangent.at_start(curve.reversed()),
  }
}

pub fn Fit.handles(self, count: Count) -> Handles {
  claim result.size == count

  List.filled_by(count, index => @handle(count, index))
}

// Whether one of the pieces that `handles` describes is within the tolerance all along its length.
pub fn Fit.piece_passes(self, count: Count, index: Size) -> Bool {
  require index < count

  // What's measured is the very piece that a user gets by putting the joints back.
  spec drawn = pieces(@handles(count), @curve.end)
  spec from = if index == 0 { @curve.start } else { drawn[index - 1].end }
  spec is_close = stays_within(
    Cubic.of_quadratic(from, drawn[index].handle, drawn[index].end),
    @part(count, index),
    @error_limit,
  )

  claim result == (is_close and @allows(drawn[index].handle, count, index))

  handle = @handle(count, index)
  if not @allows(handle, count, index) { return false }

  start = if index == 0 { @curve.start } else { joint(@handle(count, index - 1), handle) }
  end = if index == count - 1 { @curve.end } else { joint(handle, @handle(count, index + 1)) }
  stays_within(Cubic.of_quadratic(start, handle, end), @part(count, index), @error_limit)
}

fn Fit.part(self, count: Count, index: Size) -> Cubic {
  @curve.part(F64(index) / F64(count), F64(index + 1) / F64(count))
}

// Whether a handle meets the rules other than the tolerance.
fn Fit.allows(self, handle: Point, count: Count, index: Size) -> Bool {
  claim if @units is :fractional { result == (count > 1 or @keeps_both_directions(handle)) }

  match @units {
    :fractional => count > 1 or @keeps_both_directions(handle)
    :whole => {
      grid.is_in_truetype_range(handle)
        and grid.is_whole(handle)
        and (index > 0 or @keeps_on_grid(@start, handle))
        and (index < count - 1 or @keeps_on_grid(@end, handle))
    }
  }
}

fn Fit.keeps_on_grid(self, tangent: Tangent, handle: Point) -> Bool {
  @curve.is_point() or grid.keeps_heading(tangent.origin, tangent.heading, handle)
}

fn Fit.handle(self, count: Count, index: Size) -> Point {
  match @units {
    :fractional => @unrounded_handle(count, index)
    :whole => @whole_handle(count, index)
  }
}

// Rounding moves a handle by at most 0.71, but a diagonal step can leave an outer one 1.42 from
// where it belongs. Together they can move a curve by over 1, which costs pieces. As the count
// grows, though, the next handle comes to belong three times as far out as the outer one, so they
// can't both be that far off. The most is then 0.99, and enough pieces pass at a tolerance of 1.
fn Fit.whole_handle(self, count: Count, index: Size) -> Point {
  handle = grid.nearest(@unrounded_handle(count, index))

  // A loose tolerance can move a short handle out past the grid's edge, for thousands of counts.
  is_outside = not grid.is_in_truetype_range(handle)
  if index == 0 and (is_outside or handle == @start.origin) { return @start.first_step() }
  if index == count - 1 and (is_outside or handle == @end.origin) { return @end.first_step() }
  handle
}

// This is inline so that choosing between the units costs fractional handles no time.
inline fn Fit.unrounded_handle(self, count: Count, index: Size) -> Point {
  if count == 1 { return @single_handle() }
  if index == 0 { return @end_handle(@start, count) }
  if index == count - 1 { return @end_handle(@end, count) }
  midpoint_handle(@part(count, index))
}

// Returns the handle of the quadratic that meets a cubic at both ends and in the middle.
fn midpoint_handle(curve: Cubic) -> Point {
  handles = joint(curve.first_handle, curve.second_handle)
  handles + (handles - joint(curve.start, curve.end)) / 2
}

// Returns the handle that gives the first or last piece the cubic's own velocity at its endpoint.
fn Fit.end_handle(self, tangent: Tangent, count: Count) -> Point {
  tangent.at(max(1.5 * tangent.handle_length / F64(count), @least_reach(count)))
}

// A handle on its endpoint would lose the direction, so it's kept at least this far out. That's
// little beside the piece, unless the piece is too few floats wide to show a direction, and it
// costs at most a twelfth of the tolerance.
fn Fit.least_reach(self, count: Count) -> F64 {
  min(@tolerance, max(@extent / F64(count), finest_tolerance(@curve))) / 8.0
}

// A lone handle has to lie on both tangents. If they don't meet, `piece_passes` turns it down.
fn Fit.single_handle(self) -> Point {
  // The tangents of a straight curve overlap, and where they seem to cross is only rounding.
  ideal = midpoint_handle(@curve)
  least = min(@least_reach(1), magnitude(@curve.end - @curve.start) / 2.0)
  handle = @on_nearer_tangent(
    max((ideal - @start.origin).dot(@start.heading), least),
    max((ideal - @end.origin).dot(@end.heading), least),
  )

  if @keeps_both_directions(handle) { return handle }

  // A tangent that runs through the other endpoint meets the other tangent right there. Rounding
  // could put the crossing a hair ahead, and the piece would pass though it's drawn as a line.
  chord = @end.origin - @start.origin
  hair = rounding_share * rounding_scale(@curve)
  if chord.cross(@start.heading).abs() <= hair { return @end.origin }
  if chord.cross(@end.heading).abs() <= hair { return @start.origin }

  spread = @start.heading.cross(@end.heading)
  @on_nearer_tangent(chord.cross(@end.heading) / spread, chord.cross(@start.heading) / spread)
}

// Places a point that's at these distances along the two tangents. It's measured from the nearer
// endpoint, whose direction a small slip would turn the most.
fn Fit.on_nearer_tangent(self, from_start: F64, from_end: F64) -> Point {
  if from_start <= from_end { @start.at(from_start) } else { @end.at(from_end) }
}

fn Fit.keeps_both_directions(self, handle: Point) -> Bool {
  spec at_start = lone_handle_slack(handle - @start.origin, size_of(@curve), @extent, @tolerance)
  spec at_end = lone_handle_slack(handle - @end.origin, size_of(@curve), @extent, @tolerance)
  claim result
    == (is_single_point(@curve)
      or (is_ahead(handle, @start.origin, @start.heading, at_start)
        and is_ahead(handle, @end.origin, @end.heading, at_end)))

  @curve.is_point() or (@keeps_direction(@start, handle) and @keeps_direction(@end, handle))
}

fn Fit.keeps_direction(self, tangent: Tangent, handle: Point) -> Bool {
  // These are in radians. Directions are less exact in a small curve that's far from the origin.
  size = rounding_scale(@curve)
  curve_blur = rounding_share * (size / @extent)

  // Rounding also turns a handle that's near its endpoint. That's allowed only as far as more
  // pieces would do no better, and their handles are moved out by an eighth of the tolerance.
  reach = max(magnitude(handle - tangent.origin), @tolerance / 8.0)
  handle_blur = F64.epsilon() * (size / reach)

  tangent.points_at(handle, min(1e-9 + max(curve_blur, handle_blur), max_turn))
}

fn Tangent.at_start(curve: Cubic) -> Tangent {
  // A single point has no direction, so whatever is placed along its tangent has to stay on it.
  heading = if curve.is_point() { Point.zero() } else { curve.start_direction() }
  Tangent {
    origin: curve.start,
    heading,
    handle_length: (curve.first_handle - curve.start).dot(heading),
  }
}

fn Tangent.at(self, distance: F64) -> Point { @origin + @heading * distance }

fn Tangent.first_step(self) -> Point { grid.step_along(@origin, @heading) }

fn Tangent.points_at(self, point: Point, slack: F64) -> Bool {
  claim result == is_ahead(point, @origin, @heading, slack)

  if point == @origin { return false }
  toward = direction(@origin, point)
  toward.dot(@heading) > 0.0 and toward.cross(@heading).abs() <= slack
}

spec fn Tangent.is_from(self, endpoint: Point, first: Point, second: Point, third: Point) -> Bool {
  identical(@origin, endpoint)
    and identical(@heading, heading_from(endpoint, first, second, third))
    and identical(@handle_length, (first - endpoint).dot(@heading))
}
