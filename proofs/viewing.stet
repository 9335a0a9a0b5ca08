// What follows from the geometry, in spite of rounding.

part of viewing

// Of two depths, the nearer never needs the wider separation.
pub proof fn nearer_is_narrower(viewing: Viewing, near: F64, far: F64) {
  claim if near <= far
      and viewing.steps_for(near) is some(a)
      and viewing.steps_for(far) is some(b) {
    a <= b
  }

  if near <= far and viewing.steps_for(near) is not none and viewing.steps_for(far) is not none {
    gap = viewing.eye_gap / viewing.cell_width
    near_from_eyes = 1.0 + near / viewing.distance
    far_from_eyes = 1.0 + far / viewing.distance
    prove near / viewing.distance <= far / viewing.distance
    prove near_from_eyes <= far_from_eyes
    prove 1.0 / near_from_eyes >= 1.0 / far_from_eyes
    prove 1.0 - 1.0 / near_from_eyes <= 1.0 - 1.0 / far_from_eyes
    scaling_keeps_order(gap, 1.0 - 1.0 / near_from_eyes, 1.0 - 1.0 / far_from_eyes)
    to_steps_keeps_order(gap * (1.0 - 1.0 / near_from_eyes), gap * (1.0 - 1.0 / far_from_eyes))
  }
}

proof fn scaling_keeps_order(scale: F64, less: F64, more: F64) {
  require 0.0 < scale <= F64(max_cells), less <= more

  claim scale * less <= scale * more
}

proof fn to_steps_keeps_order(fewer: F64, more: F64) {
  claim if fewer <= more and to_steps(fewer) is some(a) and to_steps(more) is some(b) { a <= b }

  if fewer <= more and to_steps(fewer) is not none and to_steps(more) is not none {
    prove (fewer * F64(steps_per_cell)).floor() <= (more * F64(steps_per_cell)).floor()
  }
}

// NaN has no separation, and nor has a point at or behind the eyes. So `grow` refuses them.
pub proof fn behind_the_eyes_is_refused(viewing: Viewing, depth: F64) {
  require depth.is_nan() or depth <= -viewing.distance

  claim viewing.steps_for(depth) is none

  if depth <= -viewing.distance {
    prove depth / viewing.distance <= -viewing.distance / viewing.distance
    prove -viewing.distance / viewing.distance == -1.0
    prove 1.0 + depth / viewing.distance <= 0.0
  }
}

// A scene that stays between nearest_depth and farthest_depth needs no compression.
pub proof fn between_the_ends_fits(viewing: Viewing, depth: F64) {
  require viewing.is_ordinary(), F64(viewing.widest) * viewing.cell_width <= 0.999 * viewing.eye_gap
  require viewing.nearest_depth() <= depth <= viewing.farthest_depth()

  claim viewing.steps_for(depth) is some(steps)
    and viewing.narrowest <= whole_cells(steps) <= viewing.widest

  prove F64(viewing.narrowest) * viewing.cell_width <= F64(viewing.widest) * viewing.cell_width

  // Going to a depth and back moves an end by at most 2 steps in floats, and so by at most 3 in
  // whole numbers. That's far less than the half cell that it would take to round out of the range.
  prove viewing.steps_for(viewing.nearest_depth()) is some(a)
    and (F64(a) - F64(steps_per_cell) * F64(viewing.narrowest)).abs() <= 2.0
  prove viewing.steps_for(viewing.farthest_depth()) is some(a)
    and (F64(a) - F64(steps_per_cell) * F64(viewing.widest)).abs() <= 2.0
  prove viewing.steps_for(viewing.nearest_depth()) is some(a)
    and a >= steps_per_cell * viewing.narrowest - 3
  prove viewing.steps_for(viewing.farthest_depth()) is some(a)
    and a <= steps_per_cell * viewing.widest + 3

  nearer_is_narrower(viewing, viewing.nearest_depth(), depth)
  nearer_is_narrower(viewing, depth, viewing.farthest_depth())
}
