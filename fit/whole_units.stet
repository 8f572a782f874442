// Where handles go on TrueType's grid, and the rules that they have to meet there.
//
// Rounding moves a handle by at most 0.71, but a diagonal step can leave an outer one 1.42 from
// where it belongs. Together they can move a curve by over 1, which costs pieces. As the count
// grows, though, the next handle comes to belong three times as far out as the outer one, so they
// can't both be that far off. The most is then 0.99, and enough pieces pass at a tolerance of 1.
part of fit

import ../grid

// Returns the fractional handle, rounded. If that would put a first or last handle on its endpoint
// or out of range, it returns the endpoint's neighbor along the tangent. A lone handle that's out
// of range goes next to the start.
fn Fit.whole_handle(self, count: Count, index: Size) -> Point {
  handle = grid.nearest(@fractional_handle(count, index))

  // A loose tolerance can move a short handle out past the grid's edge, for thousands of counts.
  is_outside = not grid.is_in_truetype_range(handle)
  if index == 0 and (is_outside or handle == @start.origin) { return @start.first_step() }
  if index == count - 1 and (is_outside or handle == @end.origin) { return @end.first_step() }
  handle
}

fn Tangent.first_step(self) -> Point { grid.step_along(@origin, @heading) }

fn Fit.suits_whole_units(self, handle: Point, count: Count, index: Size) -> Bool {
  grid.is_in_truetype_range(handle)
    and grid.is_whole(handle)
    and (index > 0 or @keeps_whole_direction(@start, handle))
    and (index < count - 1 or @keeps_whole_direction(@end, handle))
}

fn Fit.keeps_whole_direction(self, tangent: Tangent, handle: Point) -> Bool {
  @curve.is_point() or grid.keeps_heading(tangent.origin, tangent.heading, handle)
}
