// Where handles go when they may go anywhere, and the rule for directions that they then meet.
part of fit

import ../cubic { direction }
import ../promises/directions { is_ahead, lone_handle_slack }
import ../promises/places { is_single_point }

// A handle is moved off its endpoint by at most the tolerance divided by this: README.md's eighth.
const reach_divisor = 8.0

// Beyond what rounding explains, a lone handle may turn an end by this many radians, so that a
// nearly straight curve can be one piece. README.md promises this figure.
const allowed_turn = 1e-9

// A lone handle never turns an end by more than this many radians, since more pieces would do
// better even at the finest tolerance.
const max_turn = 0.03

// This is inline so that choosing between the units costs fractional handles no time.
inline fn Fit.fractional_handle(self, count: Count, index: Size) -> Point {
  if count == 1 { return @lone_handle() }
  if index == 0 { return @end_handle(@start, count) }
  if index == count - 1 { return @end_handle(@end, count) }
  midpoint_handle(@part(count, index))
}

// Returns the handle of the quadratic that meets a cubic at both ends and in the middle.
fn midpoint_handle(curve: Cubic) -> Point {
  handles = joint(curve.first_handle, curve.second_handle)
  handles + (handles - joint(curve.start, curve.end)) / 2
}

// Returns the handle that gives the first or last piece the cubic's own velocity at its endpoint.
fn Fit.end_handle(self, tangent: Tangent, count: Count) -> Point {
  tangent.at(max(1.5 * tangent.handle_length / F64(count), @least_reach(count)))
}

// A handle on its endpoint would lose the direction, so it's kept at least this far out. That's
// little beside the piece, unless the piece is too few floats wide to show a direction, and it
// costs at most a twelfth of the tolerance.
fn Fit.least_reach(self, count: Count) -> F64 {
  min(@tolerance, max(@extent / F64(count), finest_tolerance(@curve))) / reach_divisor
}

// The outer two of several handles are put on the tangents, so only a lone one needs a check.
fn Fit.suits_fractional_units(self, handle: Point, count: Count) -> Bool {
  count > 1 or @keeps_fractional_directions(handle)
}

// Whether a lone handle is on both tangents, as nearly as floats allow.
fn Fit.keeps_fractional_directions(self, handle: Point) -> Bool {
  spec at_start = lone_handle_slack(handle - @start.origin, size_of(@curve), @extent, @tolerance)
  spec at_end = lone_handle_slack(handle - @end.origin, size_of(@curve), @extent, @tolerance)
  claim result
    == (is_single_point(@curve)
      or (is_ahead(handle, @start.origin, @start.heading, at_start)
        and is_ahead(handle, @end.origin, @end.heading, at_end)))

  @curve.is_point()
    or (@start.keeps_fractional_direction(handle, @fractional_slack(@start, handle))
      and @end.keeps_fractional_direction(handle, @fractional_slack(@end, handle)))
}

// Returns how many radians a lone handle may be off a tangent.
fn Fit.fractional_slack(self, tangent: Tangent, handle: Point) -> F64 {
  // Directions are less exact in a small curve that's far from the origin.
  size = rounding_scale(@curve)
  curve_blur = rounding_share * (size / @extent)

  // Rounding also turns a handle that's near its endpoint. That's allowed only as far as more
  // pieces would do no better, and their handles are moved out by an eighth of the tolerance.
  reach = max(magnitude(handle - tangent.origin), @tolerance / reach_divisor)
  handle_blur = F64.epsilon() * (size / reach)

  min(allowed_turn + max(curve_blur, handle_blur), max_turn)
}

fn Tangent.keeps_fractional_direction(self, handle: Point, slack: F64) -> Bool {
  claim result == is_ahead(handle, @origin, @heading, slack)

  if handle == @origin { return false }
  toward = direction(@origin, handle)
  toward.dot(@heading) > 0.0 and toward.cross(@heading).abs() <= slack
}
