// Why a curve that passes the subdivision is close at every parameter.
part of error_bound

import ../textbook { coordinates_within }

proof fn hull_is_near(curve: Cubic, halvings: Size) {
  require halvings <= max_halvings
  require is_in_unit_disk(curve.start), is_in_unit_disk(curve.first_handle)
  require is_in_unit_disk(curve.second_handle), is_in_unit_disk(curve.end)
  claim is_near_unit_disk(curve, halvings)

  prove points_within(curve, 8.0)
  prove squared_radius(halvings) >= 1.0 + 2e-11
  prove every t: F64 {
    if 0.0 <= t <= 1.0 {
      on_cubic(curve, t).length_squared() <= squared_radius(halvings)
    }
  } by {
    disk_holds_hull(curve, t)
  }
}

proof fn join_halves(curve: Cubic, halvings: Size) {
  require 1 <= halvings <= max_halvings, is_in_unit_disk(curve.start), is_in_unit_disk(curve.end)
  claim if has_near_halves(curve, halvings - 1) { is_near_unit_disk(curve, halvings) }

  if has_near_halves(curve, halvings - 1) {
    halves_limit_handles(curve)
    prove every t: F64 {
      if 0.0 <= t <= 1.0 {
        on_cubic(curve, t).length_squared() <= squared_radius(halvings)
      }
    } by {
      point_is_on_a_half(curve, halvings, t)
    }

    prove squared_radius(halvings) <= 1.1
    points_limit_handles(curve)
  }
}

spec fn has_near_halves(curve: Cubic, halvings: Size) -> Bool {
  is_near_unit_disk(curve.halves().0, halvings) and is_near_unit_disk(curve.halves().1, halvings)
}

proof fn point_is_on_a_half(curve: Cubic, halvings: Size, t: F64) {
  require 1 <= halvings <= max_halvings, 0.0 <= t <= 1.0
  require points_within(curve, 40.0), has_near_halves(curve, halvings - 1)
  claim on_cubic(curve, t).length_squared() <= squared_radius(halvings)

  halves_trace_curve(curve, t)
  if t <= 0.5 {
    beside_half(on_cubic(curve, t), curve.halves().0, halvings, 2.0 * t)
  } else {
    beside_half(on_cubic(curve, t), curve.halves().1, halvings, 2.0 * t - 1.0)
  }
}

proof fn beside_half(point: Point, half: Cubic, halvings: Size, t: F64) {
  require 1 <= halvings <= max_halvings, 0.0 <= t <= 1.0
  require is_near_unit_disk(half, halvings - 1),
    coordinates_within(point - on_cubic(half, t), 1e-10)
  claim point.length_squared() <= squared_radius(halvings)

  prove squared_radius(halvings - 1) + 10.0 * 1e-10 <= squared_radius(halvings)

  nudge(on_cubic(half, t), point, squared_radius(halvings - 1), 1e-10)
}

proof fn halves_trace_curve(curve: Cubic, t: F64) {
  require 0.0 <= t <= 1.0, points_within(curve, 40.0)

  spec point = on_cubic(curve, t)
  claim if t <= 0.5 {
    coordinates_within(point - on_cubic(curve.halves().0, 2.0 * t), 1e-10)
  }

  claim if t > 0.5 {
    coordinates_within(point - on_cubic(curve.halves().1, 2.0 * t - 1.0), 1e-10)
  }
}

// Rounding grows with the handles, which may lie outside the disk. This gives them a rough limit,
// and `points_limit_handles` tightens it again, so that it doesn't grow with each halving.
proof fn halves_limit_handles(curve: Cubic) {
  require points_within(curve.halves().0, 8.0), points_within(curve.halves().1, 8.0)
  claim points_within(curve, 40.0)
}

proof fn points_limit_handles(curve: Cubic) {
  require points_within(curve, 1e7), is_in_unit_disk(curve.start), is_in_unit_disk(curve.end)
  require on_cubic(curve, 0.25).length_squared() <= 1.1
  require on_cubic(curve, 0.75).length_squared() <= 1.1
  claim points_within(curve, 8.0)

  prove coordinates_within(curve.start, 1.1) and coordinates_within(curve.end, 1.1)
  prove coordinates_within(on_cubic(curve, 0.25), 1.1)
    and coordinates_within(on_cubic(curve, 0.75), 1.1)
}

// What holds of the difference, in the unit disk, holds of the two curves, in limits.
proof fn scale_back(a: Cubic, b: Cubic, limit: F64) {
  require 1e-11 <= limit <= 1e10, points_within(b, 2e6 * limit)
  require is_near_unit_disk(difference(a, b, limit), max_halvings)
  claim points_within(a, 3e6 * limit) and are_close(a, b, limit)

  // Each control point is within 8 limits of the other curve's.
  prove points_within(a, 3e6 * limit) by {
    neighbor_is_bounded(a.start, b.start, limit)
    neighbor_is_bounded(a.first_handle, b.first_handle, limit)
    neighbor_is_bounded(a.second_handle, b.second_handle, limit)
    neighbor_is_bounded(a.end, b.end, limit)
  }

  prove every t: F64 {
    if 0.0 <= t <= 1.0 {
      squared_gap(on_cubic(a, t), on_cubic(b, t), limit) <= 1.000_004
    }
  } by {
    difference_traces_gap(a, b, limit, t)
    nudge(
      on_cubic(difference(a, b, limit), t),
      (on_cubic(a, t) - on_cubic(b, t)) / limit,
      squared_radius(max_halvings),
      3e-7,
    )
  }
}

proof fn neighbor_is_bounded(a: Point, b: Point, limit: F64) {
  require 1e-11 <= limit <= 1e10,
    coordinates_within((a - b) / limit, 8.0),
    coordinates_within(b, 2e6 * limit)
  claim coordinates_within(a, 3e6 * limit)
}

proof fn difference_traces_gap(a: Cubic, b: Cubic, limit: F64, t: F64) {
  require 0.0 <= t <= 1.0, 1e-11 <= limit <= 1e10
  require points_within(a, 3e6 * limit), points_within(b, 2e6 * limit)

  spec gap = (on_cubic(a, t) - on_cubic(b, t)) / limit
  claim coordinates_within(gap - on_cubic(difference(a, b, limit), t), 3e-7)
}
