// Where the handle of a single piece goes, before any rounding to whole units.
part of fit

// Returns a point on both tangents. If they don't meet ahead of both ends, it returns one that the
// check of fractional directions turns down.
fn Fit.lone_handle(self) -> Point {
  // The tangents of a straight curve overlap, and where they seem to cross is only rounding.
  handle = @handle_if_straight()
  if @keeps_fractional_directions(handle) { return handle }
  @endpoint_on_other_tangent() else @tangent_crossing()
}

// Returns the point on a tangent that best matches the curve's middle, and is off both endpoints.
fn Fit.handle_if_straight(self) -> Point {
  ideal = midpoint_handle(@curve)
  least = min(@least_reach(1), magnitude(@curve.end - @curve.start) / 2.0)
  @on_nearer_tangent(
    max((ideal - @start.origin).dot(@start.heading), least),
    max((ideal - @end.origin).dot(@end.heading), least),
  )
}

// Returns an endpoint that the other end's tangent runs through, as the two meet right there.
// Rounding could put their crossing a hair ahead, and the piece would pass though it's drawn as a
// line.
fn Fit.endpoint_on_other_tangent(self) -> Point? {
  chord = @end.origin - @start.origin
  hair = rounding_share * rounding_scale(@curve)
  if chord.cross(@start.heading).abs() <= hair { return @end.origin }
  if chord.cross(@end.heading).abs() <= hair { return @start.origin }
  none
}

fn Fit.tangent_crossing(self) -> Point {
  (chord, spread) = (@end.origin - @start.origin, @start.heading.cross(@end.heading))
  @on_nearer_tangent(chord.cross(@end.heading) / spread, chord.cross(@start.heading) / spread)
}

// Places a point that's at these distances along the two tangents. It's measured from the nearer
// endpoint, whose direction a small slip would turn the most.
fn Fit.on_nearer_tangent(self, from_start: F64, from_end: F64) -> Point {
  if from_start <= from_end { @start.at(from_start) } else { @end.at(from_end) }
}
