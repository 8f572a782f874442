// TrueType's grid of whole units.
import ./outline { Point, point }

pub const lowest = -16384
pub const highest = 16383

// This is 0.75 units, less an allowance for the rounding of floats.
const max_drift = 0.75 - 1e-10

// The slope at 22.5 degrees, which is halfway between an axis and a diagonal.
const halfway_slope = 2.0.sqrt() - 1.0

// A NaN isn't in range.
pub fn is_in_truetype_range(at: Point) -> Bool {
  F64(lowest) <= at.x <= F64(highest) and F64(lowest) <= at.y <= F64(highest)
}

// Whether a point that's in range would lose nothing as a pair of Ints.
pub fn is_whole(at: Point) -> Bool { is_int(at.x) and is_int(at.y) }

fn is_int(value: F64) -> Bool { value.to_int() is some(whole) and F64(whole) == value }

// Returns the nearest whole point, with halves going upward. It may be out of range.
pub fn nearest(at: Point) -> Point { point(at.x.round_half_ceiling(), at.y.round_half_ceiling()) }

// Returns whichever of a point's eight neighbors is nearest in direction to a heading.
pub fn step_along(from: Point, heading: Point) -> Point {
  (across, up) = (heading.x.abs(), heading.y.abs())
  point(
    if across > up * halfway_slope { from.x + heading.x.sign() } else { from.x },
    if up > across * halfway_slope { from.y + heading.y.sign() } else { from.y },
  )
}

// Whether a handle keeps an endpoint's direction, which is a unit vector, as whole units have to.
pub fn keeps_heading(endpoint: Point, heading: Point, handle: Point) -> Bool {
  if heading.x == 0.0 and handle.x != endpoint.x { return false }
  if heading.y == 0.0 and handle.y != endpoint.y { return false }

  offset = handle - endpoint
  offset.dot(heading) > 0.0 and offset.cross(heading).abs() <= max_drift
}
