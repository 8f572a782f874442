// Why the subdivision passes every curve that's well inside the disk: each halving makes it
// flatter, so its handles are inside too by the time that the halvings run out.
part of error_bound

spec fn is_bound_to_pass(curve: Cubic, halvings: Size) -> Bool {
  opaque
  points_within(curve, 8.0)
    and is_well_inside(curve, halvings)
    and is_flat(curve, max_bend(halvings))
}

spec fn is_well_inside(curve: Cubic, halvings: Size) -> Bool {
  opaque
  every t: F64 {
    if 0.0 <= t <= 1.0 {
      on_cubic(curve, t).length_squared() <= inner_squared_radius(halvings)
    }
  }
}

spec fn inner_squared_radius(halvings: Size) -> F64 { 1.0 - 5e-7 - 2e-9 * F64(halvings) }

spec fn is_flat(curve: Cubic, most: F64) -> Bool {
  coordinates_within(first_bend(curve), most) and coordinates_within(second_bend(curve), most)
}

spec fn first_bend(curve: Cubic) -> Point {
  curve.start - curve.first_handle * 2.0 + curve.second_handle
}

spec fn second_bend(curve: Cubic) -> Point {
  curve.first_handle - curve.second_handle * 2.0 + curve.end
}

// A halving divides the bend by 4. Counting on 3 leaves room for rounding.
spec fn max_bend(halvings: Size) -> F64 {
  claim 1e-9 <= result <= 40.0

  if halvings == 0 { 1e-9 } else { min(3.0 * max_bend(halvings - 1), 40.0) }
}

proof fn scale_down(a: Cubic, b: Cubic, limit: F64) {
  require 1e-11 <= limit <= 1e10, points_within(a, 3e6 * limit), points_within(b, 2e6 * limit)
  require are_well_within(a, b, limit)
  claim is_bound_to_pass(difference(a, b, limit), max_halvings)

  curve = difference(a, b, limit)
  prove every t: F64 {
    if 0.0 <= t <= 1.0 {
      on_cubic(curve, t).length_squared() <= inner_squared_radius(max_halvings)
    }
  } by {
    difference_traces_gap(a, b, limit, t)
    nudge((on_cubic(a, t) - on_cubic(b, t)) / limit, on_cubic(curve, t), 0.999_996, 3e-7)
  }

  offset_is_bounded(a.start, b.start, limit)
  offset_is_bounded(a.first_handle, b.first_handle, limit)
  offset_is_bounded(a.second_handle, b.second_handle, limit)
  offset_is_bounded(a.end, b.end, limit)
  inside_limits_points(curve, max_halvings)

  // There are enough halvings to flatten any curve whose points are within 8.
  prove max_bend(max_halvings) == 40.0
  bound_limits_bend(curve)
}

proof fn offset_is_bounded(a: Point, b: Point, limit: F64) {
  require 1e-11 <= limit <= 1e10,
    coordinates_within(a, 3e6 * limit),
    coordinates_within(b, 2e6 * limit)
  claim coordinates_within((a - b) / limit, 1e7)
}

proof fn bound_limits_bend(curve: Cubic) {
  require points_within(curve, 8.0)
  claim is_flat(curve, 40.0)
}

proof fn bound_limits_halves(curve: Cubic) {
  require points_within(curve, 8.0)
  claim points_within(curve.halves().0, 1e7) and points_within(curve.halves().1, 1e7)
}

// Such a curve isn't turned down, and either passes or has two halves like itself.
proof fn gets_through_step(curve: Cubic, halvings: Size) {
  require halvings <= max_halvings
  claim if is_bound_to_pass(curve, halvings) {
    is_in_unit_disk(curve.start)
      and is_in_unit_disk(curve.end)
      and if halvings == 0 {
        is_in_unit_disk(curve.first_handle) and is_in_unit_disk(curve.second_handle)
      } else {
        is_bound_to_pass(curve.halves().0, halvings - 1)
          and is_bound_to_pass(curve.halves().1, halvings - 1)
      }
  }

  if is_bound_to_pass(curve, halvings) {
    inside_limits_points(curve, halvings)
    if halvings == 0 {
      flat_handles_are_inside(curve)
    } else {
      halves_are_inside(curve, halvings)
      bound_limits_halves(curve)
      inside_limits_points(curve.halves().0, halvings - 1)
      inside_limits_points(curve.halves().1, halvings - 1)
      halves_are_flatter(curve, max_bend(halvings - 1))
    }
  }
}

proof fn inside_limits_points(curve: Cubic, halvings: Size) {
  require halvings <= max_halvings, points_within(curve, 1e7), is_well_inside(curve, halvings)
  claim is_in_unit_disk(curve.start) and is_in_unit_disk(curve.end) and points_within(curve, 8.0)

  prove 0.5 <= inner_squared_radius(halvings) <= 1.0 - 5e-7

  curve_traces_ends(curve)
  nudge(on_cubic(curve, 0.0), curve.start, 1.0 - 5e-7, 4e-8)
  nudge(on_cubic(curve, 1.0), curve.end, 1.0 - 5e-7, 4e-8)
  points_limit_handles(curve)
}

proof fn curve_traces_ends(curve: Cubic) {
  require points_within(curve, 1e7)
  claim coordinates_within(curve.start - on_cubic(curve, 0.0), 4e-8)
  claim coordinates_within(curve.end - on_cubic(curve, 1.0), 4e-8)
}

proof fn flat_handles_are_inside(curve: Cubic) {
  require points_within(curve, 8.0), is_well_inside(curve, 0), is_flat(curve, 1e-9)
  claim is_in_unit_disk(curve.first_handle) and is_in_unit_disk(curve.second_handle)

  // The handles differ from the points at a third and two thirds by a mix of the two bends.
  (near, far) = (on_cubic(curve, 1.0 / 3.0), on_cubic(curve, 2.0 / 3.0))
  (first, second) = (first_bend(curve), second_bend(curve))
  mix_is_small(curve.first_handle - near, first, second)
  mix_is_small(curve.second_handle - far, second, first)
  nudge(near, curve.first_handle, 1.0 - 5e-7, 1e-9)
  nudge(far, curve.second_handle, 1.0 - 5e-7, 1e-9)
}

proof fn mix_is_small(offset: Point, a: Point, b: Point) {
  require coordinates_within(a, 1e-9),
    coordinates_within(b, 1e-9),
    coordinates_within(offset, 100.0)
  require coordinates_within(offset + (a * 8.0 + b) / 27.0, 1e-11)
  claim coordinates_within(offset, 1e-9)
}

proof fn halves_are_inside(curve: Cubic, halvings: Size) {
  require 1 <= halvings <= max_halvings, points_within(curve, 8.0), is_well_inside(curve, halvings)

  spec first = curve.halves().0
  spec second = curve.halves().1
  claim is_well_inside(first, halvings - 1) and is_well_inside(second, halvings - 1)

  (tight, loose) = (inner_squared_radius(halvings), inner_squared_radius(halvings - 1))
  prove 0.5 <= tight <= 1.1 and tight + 10.0 * 1e-10 <= loose
  prove every t: F64 {
    if 0.0 <= t <= 1.0 {
      on_cubic(first, t).length_squared() <= loose and on_cubic(second, t).length_squared() <= loose
    }
  } by {
    curve_traces_halves(curve, t)
    nudge(on_cubic(curve, 0.5 * t), on_cubic(first, t), tight, 1e-10)
    nudge(on_cubic(curve, 0.5 + 0.5 * t), on_cubic(second, t), tight, 1e-10)
  }
}

proof fn curve_traces_halves(curve: Cubic, t: F64) {
  require 0.0 <= t <= 1.0, points_within(curve, 8.0)
  claim coordinates_within(on_cubic(curve.halves().0, t) - on_cubic(curve, 0.5 * t), 1e-10)
  claim coordinates_within(on_cubic(curve.halves().1, t) - on_cubic(curve, 0.5 + 0.5 * t), 1e-10)
}

proof fn halves_are_flatter(curve: Cubic, most: F64) {
  require 1e-9 <= most <= 40.0, points_within(curve, 8.0), is_flat(curve, 3.0 * most)
  claim is_flat(curve.halves().0, most) and is_flat(curve.halves().1, most)

  (first, second) = (first_bend(curve), second_bend(curve))
  eighth_is_small(first_bend(curve.halves().0), first, first, most)
  eighth_is_small(second_bend(curve.halves().0), first, second, most)
  eighth_is_small(first_bend(curve.halves().1), first, second, most)
  eighth_is_small(second_bend(curve.halves().1), second, second, most)
}

proof fn eighth_is_small(bend: Point, a: Point, b: Point, most: F64) {
  require 1e-9 <= most <= 40.0, coordinates_within(a, 3.0 * most), coordinates_within(b, 3.0 * most)
  require coordinates_within(bend, 1e3), coordinates_within(bend - (a + b) / 8.0, 1e-11)
  claim coordinates_within(bend, most)
}
