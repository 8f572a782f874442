// Decides whether a cubic draws nothing but the line between its ends.
import ./cubic { Cubic, magnitude }
import ./outline { Point }

part proofs/straight

pub fn is_straight(curve: Cubic) -> Bool {
  curve.start != curve.end
    and lies_between(curve.first_handle, curve.start, curve.end)
    and lies_between(curve.second_handle, curve.start, curve.end)
}

fn lies_between(handle: Point, start: Point, end: Point) -> Bool {
  is_between(handle.x, start.x, end.x)
    and is_between(handle.y, start.y, end.y)
    and (handle == start or slope(handle - start) == slope(end - start))
}

fn is_between(value: F64, a: F64, b: F64) -> Bool { a <= value <= b or b <= value <= a }

// Scales an offset so that its larger coordinate is 1 or -1. Equal ratios round alike at any scale,
// whereas a cross product would overflow for a huge curve, and be 0 for a tiny one that bends.
fn slope(offset: Point) -> Point { offset / magnitude(offset) }
