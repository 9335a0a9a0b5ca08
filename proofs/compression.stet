// What follows from a report that describes what was drawn.

part of compression

// Rounding to a whole cell moves a point by at most half a cell. The tenth of a step is slack for
// the rounding of floats.
const rounding_steps = F64(steps_per_half_cell) + 0.1

// The most that two Steps can differ by.
const max_relief = 2 * max_cells * steps_per_cell

proof fn gentlest_keeps_relief(
  report: Compression,
  needed: [List<Steps>],
  shown: [List<Separation>],
  viewing: Viewing,
) {
  require shown.size == needed.size and every y, row in needed { shown[y].size == row.size }
  require report.describes(needed, shown), report.is_gentlest(needed, viewing)

  claim keeps_relief(needed, shown, viewing)

  squeeze = report.squeeze
  start = viewing.narrowest * steps_per_cell
  room = viewing.widest * steps_per_cell - start
  prove is_in_range(viewing, start, min(room, squeeze.high - squeeze.low))

  // A scene that was squeezed has its nearest and farthest points on the ends of the range.
  if squeeze.span < squeeze.high - squeeze.low {
    prove every y, row in needed {
      every x, steps in row {
        if steps == squeeze.low { shown[y][x] == viewing.narrowest }
      }
    }

    prove every y, row in needed {
      every x, steps in row {
        if steps == squeeze.high { shown[y][x] == viewing.widest }
      }
    }

    prove has_point(shown, viewing.widest)
  }
}

// The difference between two points is drawn as relief_kept times what it was, to within a cell.
// That's half a cell for each point's rounding, and 0.01 of slack.
pub proof fn relief_kept_is_drawn(
  report: Compression,
  a: Steps,
  b: Steps,
  shown_a: Separation,
  shown_b: Separation,
) {
  require report.squeeze.draws(a, shown_a), report.squeeze.draws(b, shown_b)

  claim (F64(shown_a - shown_b) - report.relief_kept() * F64(a - b) / F64(steps_per_cell)).abs()
    <= 1.01

  offset_is_scaled(report, a, shown_a)
  offset_is_scaled(report, b, shown_b)
  difference_is_scaled(
    report.relief_kept(),
    report.squeeze.low,
    report.squeeze.start,
    a,
    b,
    shown_a,
    shown_b,
  )
}

// Undoing a compression is off by no more than its rounding, which is half a cell, and 0.01 of
// slack.
pub proof fn undo_undoes(report: Compression, steps: Steps, shown: Separation) {
  require report.squeeze.draws(steps, shown)

  claim (report.undo(shown) - F64(steps) / F64(steps_per_cell)).abs() * report.relief_kept() <= 0.51

  offset_is_scaled(report, steps, shown)
  scaling_is_undone(
    report.relief_kept(),
    report.squeeze.low,
    shown * steps_per_cell - report.squeeze.start,
    steps,
  )
}

// Says in floats what Squeeze.draws says in whole numbers.
proof fn offset_is_scaled(report: Compression, steps: Steps, shown: Separation) {
  require report.squeeze.draws(steps, shown)

  spec squeeze = report.squeeze
  spec offset = shown * steps_per_cell - squeeze.start

  claim (F64(offset) - report.relief_kept() * F64(steps - squeeze.low)).abs() <= rounding_steps

  if squeeze.low < squeeze.high {
    products_as_floats(offset, steps - squeeze.low, squeeze.span, squeeze.high - squeeze.low)
  }
}

proof fn products_as_floats(offset: Int, rise: Int, span: Int, relief: Int) {
  require 1 <= span <= relief <= max_relief, 0 <= rise <= relief
  require -steps_per_half_cell * relief
    < offset * relief - rise * span
    <= steps_per_half_cell * relief

  claim (F64(offset) - F64(span) / F64(relief) * F64(rise)).abs() <= rounding_steps

  prove 0 <= rise * span <= relief * relief
}

proof fn difference_is_scaled(
  kept: F64,
  low: Steps,
  start: Steps,
  a: Steps,
  b: Steps,
  shown_a: Separation,
  shown_b: Separation,
) {
  require 1e-10 <= kept <= 1.1
  require (F64(shown_a * steps_per_cell - start) - kept * F64(a - low)).abs() <= rounding_steps
  require (F64(shown_b * steps_per_cell - start) - kept * F64(b - low)).abs() <= rounding_steps

  claim (F64(shown_a - shown_b) - kept * F64(a - b) / F64(steps_per_cell)).abs() <= 1.01
}

proof fn scaling_is_undone(kept: F64, low: Steps, offset: Int, steps: Steps) {
  require 1e-10 <= kept <= 1.1, offset.abs() <= max_relief
  require (F64(offset) - kept * F64(steps - low)).abs() <= rounding_steps

  claim (
    (F64(low) + F64(offset) / kept) / F64(steps_per_cell) - F64(steps) / F64(steps_per_cell)
  ).abs() * kept <= 0.51
}
