// Brings a scene's separations into the comfortable range.
//
// The whole scene is moved, and squeezed evenly if its relief is more than the range can hold.
// Pinning only the outliers to the ends of the range would flatten them.

import ./viewing { Separation, Steps, Viewing, steps_per_cell, whole_cells }

// Maps the separations in low..=high evenly onto start..=start + span.
internal type Squeeze { low: Steps, high: Steps, start: Steps, span: Int }
  where 0 <= span <= high - low

// Reports how a scene was changed to make it comfortable.
pub type Compression {
  // How many points needed a separation below the range, and how many above it.
  pub readonly too_near: Int,
  pub readonly too_far: Int,
  squeeze: Squeeze,
}

Compression is Shown {
  fn text(self) -> Text {
    percent = (100.0 * @relief_kept()).to_fixed(1)
    points = "{@too_near.with_noun("point was", "points were")} too near and {@too_far} too far"
    "{points}, so the scene was moved into range and keeps {percent}% of its relief"
  }
}

// The share of each difference in separation that's left. It's 1 if the scene was only moved.
pub fn Compression.relief_kept(self) -> F64 {
  needed = @squeeze.high - @squeeze.low
  if needed == 0 { 1.0 } else { F64(@squeeze.span) / F64(needed) }
}

// Undoes the compression of a separation, apart from its rounding. The result is in cells.
internal fn Compression.undo(self, separation: Separation) -> F64 {
  offset = F64(separation * steps_per_cell - @squeeze.start) / @relief_kept()
  (F64(@squeeze.low) + offset) / F64(steps_per_cell)
}

pub spec fn is_comfortable(viewing: Viewing, separation: Int) -> Bool {
  viewing.narrowest <= separation <= viewing.widest
}

// Whether a report counts just the points that don't round to a comfortable separation.
internal spec fn Compression.counts(self, needed: [List<Steps>], viewing: Viewing) -> Bool {
  half = steps_per_cell / 2
  near_limit = viewing.narrowest * steps_per_cell - half
  far_limit = viewing.widest * steps_per_cell + half
  @too_near == needed.sum(row => row.count(steps => steps < near_limit))
    and @too_far == needed.sum(row => row.count(steps => steps >= far_limit))
}

// Returns the separations to draw, for the ones that a scene needs.
internal fn fit(needed: [List<Steps>], viewing: Viewing) -> (List<List<Separation>>, Compression?) {
  spec shown = result.0
  spec compression = result.1

  claim shown.size == needed.size and every y, row in needed { shown[y].size == row.size }
  claim every row in shown {
    every separation in row { is_comfortable(viewing, separation) }
  }

  claim (compression is none) == every row in needed {
    every steps in row { is_comfortable(viewing, whole_cells(steps)) }
  }

  claim if compression is none {
    every y, row in needed {
      every x, steps in row { shown[y][x] == whole_cells(steps) }
    }
  }

  claim if compression is some(report) { report.counts(needed, viewing) }

  // What was nearer never ends up farther, and equal depths stay equal.
  claim every y, row in needed {
    every x, steps in row {
      every other_y, other_row in needed {
        every other_x, other in other_row {
          if steps <= other { shown[y][x] <= shown[other_y][other_x] }
        }
      }
    }
  }

  if needed.all(
    row => row.all(steps => viewing.narrowest <= whole_cells(steps) <= viewing.widest)
  ) {
    return (needed.map(row => row.map(steps => Separation(whole_cells(steps)))), none)
  }

  low = needed.filter_map(row => row.min()).min() else panic("some point is out of range")
  high = needed.filter_map(row => row.max()).max() else panic("some point is out of range")
  squeeze = Squeeze.new(low, high, viewing)
  too_near = needed.sum(row => row.count(steps => whole_cells(steps) < viewing.narrowest))
  too_far = needed.sum(row => row.count(steps => whole_cells(steps) > viewing.widest))
  rows = needed.map(row => row.map(steps => squeeze.apply(steps)))
  (rows, Compression { too_near, too_far, squeeze })
}

// Keeps as much relief as there's room for, and then moves the scene as little as possible.
fn Squeeze.new(low: Steps, high: Steps, viewing: Viewing) -> Squeeze {
  require low <= high

  narrowest = viewing.narrowest * steps_per_cell
  widest = viewing.widest * steps_per_cell
  span = min(high - low, widest - narrowest)
  Squeeze { low, high, start: low.clamp(narrowest, widest - span), span }
}

fn Squeeze.apply(self, steps: Steps) -> Separation {
  require @low <= steps <= @high

  offset = if @high == @low { 0 } else { (steps - @low) * @span / (@high - @low) }
  whole_cells(@start + offset)
}
