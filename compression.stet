// Brings a scene's separations into the comfortable range.
//
// The whole scene is moved, and squeezed evenly if its relief is more than the range can hold.
// Pinning only the outliers to the ends of the range would flatten them.

part proofs/compression

import ./viewing {
  Separation, Steps, Viewing, is_comfortable, max_cells, steps_per_cell, steps_per_half_cell,
  whole_cells,
}

// Maps the separations in low..=high evenly onto start..=start + span.
internal type Squeeze { low: Steps, high: Steps, start: Steps, span: Int }
  where 0 <= span <= high - low
  claim @span > 0 or @low == @high

// Reports how a scene was changed to make it comfortable.
pub type Compression {
  // How many points needed a separation below the range, and how many above it.
  pub readonly too_near: Int,
  pub readonly too_far: Int,
  squeeze: Squeeze,
}

Compression is Shown {
  fn text(self) -> Text {
    percent = (100.0 * @relief_kept()).to_fixed(1)
    points = "{@too_near.with_noun("point was", "points were")} too near and {@too_far} too far"
    "{points}, so the scene was moved into range and keeps {percent}% of its relief"
  }
}

// The share of each difference in separation that's left. It's 1 if the scene was only moved.
pub fn Compression.relief_kept(self) -> F64 {
  claim 1e-10 <= result <= 1.000_001
  claim (result * F64(@squeeze.high - @squeeze.low) - F64(@squeeze.span)).abs() <= 1e-5

  needed = @squeeze.high - @squeeze.low
  if needed == 0 { 1.0 } else { F64(@squeeze.span) / F64(needed) }
}

// Compresses one more point along with the scene. If it's nearer or farther than all of the scene,
// its separation may not be comfortable, or even positive.
internal fn Compression.apply(self, steps: Steps) -> Int { @squeeze.apply(steps) }

// Undoes the compression of a separation, apart from its rounding. The result is in cells.
internal fn Compression.undo(self, separation: Separation) -> F64 {
  offset = F64(separation * steps_per_cell - @squeeze.start) / @relief_kept()
  (F64(@squeeze.low) + offset) / F64(steps_per_cell)
}

// Whether a report counts just the points that don't round to a comfortable separation.
internal spec fn Compression.counts(self, needed: [List<Steps>], viewing: Viewing) -> Bool {
  near_limit = viewing.narrowest * steps_per_cell - steps_per_half_cell
  far_limit = viewing.widest * steps_per_cell + steps_per_half_cell
  @too_near == needed.sum(row => row.count(steps => steps < near_limit))
    and @too_far == needed.sum(row => row.count(steps => steps >= far_limit))
}

// Whether a report tells how each point was drawn.
internal spec fn Compression.describes(
  self,
  needed: [List<Steps>],
  shown: [List<Separation>],
) -> Bool {
  every y, row in needed {
    every x, steps in row { @squeeze.draws(steps, shown[y][x]) }
  }
}

// Whether a point, in the scene or not, has some separation once it's compressed with the scene.
internal spec fn Compression.maps(self, steps: Int, separation: Int) -> Bool {
  @squeeze.maps(steps, separation)
}

spec fn Squeeze.draws(self, steps: Int, separation: Int) -> Bool {
  @low <= steps <= @high and @maps(steps, separation)
}

// Whether a separation is where the even mapping puts a point, give or take half a cell.
spec fn Squeeze.maps(self, steps: Int, separation: Int) -> Bool {
  offset = separation * steps_per_cell - @start
  relief = @high - @low
  if relief == 0 {
    -steps_per_half_cell < offset - (steps - @low) <= steps_per_half_cell
  } else {
    -steps_per_half_cell * relief
      < offset * relief - (steps - @low) * @span
      <= steps_per_half_cell * relief
  }
}

// Whether no even mapping into the range keeps more of a scene's relief, or keeps as much and moves
// it less.
internal spec fn Compression.is_gentlest(self, needed: [List<Steps>], viewing: Viewing) -> Bool {
  has_point(needed, @squeeze.low)
    and has_point(needed, @squeeze.high)
    and @squeeze.is_gentlest(viewing)
}

spec fn Squeeze.is_gentlest(self, viewing: Viewing) -> Bool {
  is_in_range(viewing, @start, @span) and every start: Steps {
    every span: Steps {
      if is_in_range(viewing, start, span) and span <= @high - @low {
        span < @span or (span == @span and (@start - @low).abs() <= (start - @low).abs())
      }
    }
  }
}

spec fn is_in_range(viewing: Viewing, start: Int, span: Int) -> Bool {
  viewing.narrowest * steps_per_cell <= start and start + span <= viewing.widest * steps_per_cell
}

spec fn has_point(rows: [List<Int>], value: Int) -> Bool {
  any row in rows { row.has(value) }
}

// Whether a scene takes up the whole range, or each difference between two points is kept to within
// a cell.
internal spec fn keeps_relief(
  needed: [List<Steps>],
  shown: [List<Separation>],
  viewing: Viewing,
) -> Bool {
  (has_point(shown, viewing.narrowest) and has_point(shown, viewing.widest))
    or every y, row in needed {
      every x, steps in row {
        every other_y, other_row in needed {
          every other_x, other in other_row {
            ((shown[y][x] - shown[other_y][other_x]) * steps_per_cell - (steps - other)).abs()
              < steps_per_cell
          }
        }
      }
    }
}

// Returns the separations to draw, for the ones that a scene needs.
internal fn fit(needed: [List<Steps>], viewing: Viewing) -> (List<List<Separation>>, Compression?) {
  spec shown = result.0
  spec compression = result.1

  claim shown.size == needed.size and every y, row in needed { shown[y].size == row.size }
  claim every row in shown {
    every separation in row { is_comfortable(viewing, separation) }
  }

  claim (compression is none) == every row in needed {
    every steps in row { is_comfortable(viewing, whole_cells(steps)) }
  }

  claim if compression is none {
    every y, row in needed {
      every x, steps in row { shown[y][x] == whole_cells(steps) }
    }
  }

  claim if compression is some(report) { report.counts(needed, viewing) }
  claim if compression is some(report) { report.describes(needed, shown) }
  claim if compression is some(report) { report.is_gentlest(needed, viewing) }
  claim keeps_relief(needed, shown, viewing)

  // What was nearer never ends up farther, and equal depths stay equal.
  claim every y, row in needed {
    every x, steps in row {
      every other_y, other_row in needed {
        every other_x, other in other_row {
          if steps <= other { shown[y][x] <= shown[other_y][other_x] }
        }
      }
    }
  }

  if needed.all(
    row => row.all(steps => viewing.narrowest <= whole_cells(steps) <= viewing.widest)
  ) {
    return (needed.map(row => row.map(steps => Separation(whole_cells(steps)))), none)
  }

  low = needed.filter_map(row => row.min()).min() else panic("some point is out of range")
  high = needed.filter_map(row => row.max()).max() else panic("some point is out of range")
  squeeze = Squeeze.new(low, high, viewing)
  too_near = needed.sum(row => row.count(steps => whole_cells(steps) < viewing.narrowest))
  too_far = needed.sum(row => row.count(steps => whole_cells(steps) > viewing.widest))
  rows = needed.map(row => row.map(steps => Separation(squeeze.apply(steps))))
  report = Compression { too_near, too_far, squeeze }
  proof gentlest_keeps_relief(report, needed, rows, viewing)
  (rows, report)
}

// Keeps as much relief as there's room for, and then moves the scene as little as possible.
fn Squeeze.new(low: Steps, high: Steps, viewing: Viewing) -> Squeeze {
  require low <= high

  claim result.low == low and result.high == high
  claim result.is_gentlest(viewing)

  narrowest = viewing.narrowest * steps_per_cell
  widest = viewing.widest * steps_per_cell
  span = min(high - low, widest - narrowest)
  Squeeze { low, high, start: low.clamp(narrowest, widest - span), span }
}

// The mapping carries on beyond low and high. A flat scene was only moved, so nothing is squeezed.
fn Squeeze.apply(self, steps: Steps) -> Int {
  claim @maps(steps, result)
  claim every other: Separation {
    if @maps(steps, other) { other == result }
  }

  rise = steps - @low
  offset = if @high == @low { rise } else { (rise * @span).floor_div(@high - @low) }
  whole_cells(@start + offset)
}
