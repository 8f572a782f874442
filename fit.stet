// Replaces one cubic with a given number of quadratic pieces, and says whether they're close
// enough.
//
// Piece i of n stands for the cubic's parameters from i/n to (i + 1)/n. Each handle is worked out
// by itself, so a count can be turned down after a look at one piece, with nothing allocated.
// The files in fit/ say where the handles go, and what else they have to meet, in each of the
// units.
import ./cubic { Cubic, magnitude }
import ./error_bound { stays_within }
import ./outline { Handles, Point, joint, pieces }
import ./rounding { finest_tolerance, rounding_scale, rounding_share }
import ./textbook { extent_of, heading_from, points_within, size_of }

part fit/fractional_units, fit/lone_handle, fit/whole_units
part proofs/directions, proofs/tolerance, proofs/whole_units

pub type Count = Size where it >= 1

// Whether handles may go anywhere, or only on TrueType's grid, which has its own rule for
// directions.
pub type Units = fractional | whole

// A curve and a tolerance, with what's needed again for every count.
pub type Fit {
  curve: Cubic,
  tolerance: F64,
  units: Units,
  error_limit: F64,  // What's left of the tolerance after an allowance for rounding.
  extent: F64,       // How far the control points get from the start, along either axis.
  start: Tangent,
  end: Tangent,
}

// The ray on which the handle next to an endpoint has to lie. At the end it points backward.
type Tangent { origin: Point, heading: Point, handle_length: F64 }

pub fn Fit.new(curve: Cubic, tolerance: F64, units: Units = :fractional) -> Fit {
  claim identical(result.curve, curve) and identical(result.tolerance, tolerance)
  claim result.units == units
  claim identical(result.extent, extent_of(curve))
  claim result.start.is_from(curve.start, curve.first_handle, curve.second_handle, curve.end)
  claim result.end.is_from(curve.end, curve.second_handle, curve.first_handle, curve.start)

  // The limit leaves room for rounding inside the tolerance, and gives up no more than that.
  spec share = 64.0 * F64.epsilon()
  claim identical(result.error_limit, tolerance - share * tolerance - share * size_of(curve))
  claim if 0.0 < tolerance < F64.infinity() and points_within(curve, 1e300) {
    result.error_limit <= tolerance
  }

  var extent = 0.0
  for point in curve.points() { extent = max(extent, magnitude(point - curve.start)) }

  Fit {
    curve,
    tolerance,
    units,
    error_limit: tolerance - rounding_share * tolerance - rounding_share * rounding_scale(curve),
    extent,
    start: Tangent.at_start(curve),
    end: Tangent.at_start(curve.reversed()),
  }
}

pub fn Fit.handles(self, count: Count) -> Handles {
  claim result.size == count

  List.filled_by(count, index => @handle(count, index))
}

// Whether one of the pieces that `handles` describes is within the tolerance all along its length.
pub fn Fit.piece_passes(self, count: Count, index: Size) -> Bool {
  require index < count

  // What's measured is the very piece that a user gets by putting the joints back.
  spec drawn = pieces(@handles(count), @curve.end)
  spec from = if index == 0 { @curve.start } else { drawn[index - 1].end }
  spec is_close = stays_within(
    Cubic.of_quadratic(from, drawn[index].handle, drawn[index].end),
    @part(count, index),
    @error_limit,
  )

  claim result == (is_close and @suits_units(drawn[index].handle, count, index))

  handle = @handle(count, index)
  if not @suits_units(handle, count, index) { return false }

  start = if index == 0 { @curve.start } else { joint(@handle(count, index - 1), handle) }
  end = if index == count - 1 { @curve.end } else { joint(handle, @handle(count, index + 1)) }
  stays_within(Cubic.of_quadratic(start, handle, end), @part(count, index), @error_limit)
}

// This is inline since a call here would make a whole conversion some 5% slower.
inline fn Fit.part(self, count: Count, index: Size) -> Cubic {
  @curve.part(F64(index) / F64(count), F64(index + 1) / F64(count))
}

// Whether a handle meets the rules other than the tolerance, which differ with the units.
fn Fit.suits_units(self, handle: Point, count: Count, index: Size) -> Bool {
  claim if @units is :fractional {
    result == (count > 1 or @keeps_fractional_directions(handle))
  }

  match @units {
    :fractional => @suits_fractional_units(handle, count)
    :whole => @suits_whole_units(handle, count, index)
  }
}

fn Fit.handle(self, count: Count, index: Size) -> Point {
  match @units {
    :fractional => @fractional_handle(count, index)
    :whole => @whole_handle(count, index)
  }
}

fn Tangent.at_start(curve: Cubic) -> Tangent {
  // A single point has no direction, so whatever is placed along its tangent has to stay on it.
  heading = if curve.is_point() { Point.zero() } else { curve.start_direction() }
  Tangent {
    origin: curve.start,
    heading,
    handle_length: (curve.first_handle - curve.start).dot(heading),
  }
}

fn Tangent.at(self, distance: F64) -> Point { @origin + @heading * distance }

spec fn Tangent.is_from(self, endpoint: Point, first: Point, second: Point, third: Point) -> Bool {
  identical(@origin, endpoint)
    and identical(@heading, heading_from(endpoint, first, second, third))
    and identical(@handle_length, (first - endpoint).dot(@heading))
}
