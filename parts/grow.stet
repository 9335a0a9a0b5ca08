// Grows a picture from a strip. The module strip.stet spreads each row.

part of stereogram

pub type GrowProblem = empty_strip | bad_depth(x: Int, y: Int)

GrowProblem is Shown {
  fn text(self) -> Text {
    match self {
      :empty_strip => "the strip has no cells"
      :bad_depth(x, y) => "the depth in column {x} of row {y} isn't a place in front of the eyes"
    }
  }
}

// Makes a picture with a cell for each depth. A depth is in millimeters behind the picture.
//
// Each row of the picture uses one row of the strip, and those repeat from the top. For the
// clearest picture, make the strip wider than viewing.widest, and don't repeat a value within a
// row.
pub fn grow<T: Owned + Copy>(depths: Grid<F64>, viewing: Viewing, strip: Grid<T>) -> Stereogram<T>
    fails GrowProblem {
  claim fails == (strip.width == 0 or strip.rows.size == 0 or not can_draw(depths, viewing))

  claim if succeeds {
    result.picture.width == depths.width
      and result.picture.rows.size == depths.rows.size
      and identical(result.viewing, viewing)
  }

  claim if succeeds {
    every y, row in result.picture.rows {
      every cell in row {
        any value in strip.rows[y % strip.rows.size] { identical(cell, value) }
      }
    }
  }

  // A strip that repeats nothing adds no repeats of its own, within its width.
  claim if succeeds and every row in strip.rows { repeats_nothing(row) } {
    every y, row in result.picture.rows {
      adds_no_repeats(row, result.separations.rows[y], strip.width)
    }
  }

  // A compression is reported exactly when some depth needs one. Without it, nothing is changed.
  claim if succeeds {
    (result.compression is none) == every y in 0..depths.rows.size {
      every x in 0..depths.width {
        is_comfortable(viewing, whole_cells(needs(depths, viewing, x, y)))
      }
    }
  }

  claim if succeeds and result.compression is none {
    every y in 0..depths.rows.size {
      every x in 0..depths.width {
        result.separations.rows[y][x] == whole_cells(needs(depths, viewing, x, y))
      }
    }
  }

  // The report counts the points that were too near, and those that were too far.
  claim if succeeds and result.compression is some(report) {
    report.counts(all_needs(depths, viewing), viewing)
  }

  // It tells how each point was drawn, and the scene was squeezed and moved no more than it had to
  // be.
  claim if succeeds and result.compression is some(report) {
    report.describes(all_needs(depths, viewing), result.separations.rows)
      and report.is_gentlest(all_needs(depths, viewing), viewing)
  }

  // Whatever the report says, the scene fills the range or keeps its relief. A stray point counts
  // as part of the scene, so it can still flatten the rest.
  claim if succeeds {
    keeps_relief(all_needs(depths, viewing), result.separations.rows, viewing)
  }

  // What was nearer never ends up farther.
  claim if succeeds {
    every y, row in result.separations.rows {
      every x, separation in row {
        every other_y, other_row in result.separations.rows {
          every other_x, other in other_row {
            if depths.rows[y][x] <= depths.rows[other_y][other_x]
                or needs(depths, viewing, x, y) <= needs(depths, viewing, other_x, other_y) {
              separation <= other
            }
          }
        }
      }
    }
  }

  claim if succeeds { result.depths_differ == not are_all_equal(depths) }

  if strip.width == 0 or strip.height() == 0 { fail :empty_strip }
  geometry = Geometry(depths, viewing)
  separations = geometry.separations.rows
  rows =
    List.filled_by(depths.height(), y => grow_row(separations[y], strip.rows[y % strip.height()]))

  geometry.with_cells(rows, repeat: none)
}

fn grow_row<T: Owned + Copy>(separations: [Separation], strip: [T]) -> List<T> {
  proved require strip.size > 0

  claim result.size == separations.size and shows(result, separations)
  claim every cell in result {
    any value in strip { identical(cell, value) }
  }

  claim if repeats_nothing(strip) { adds_no_repeats(result, separations, strip.size) }

  spread(find_links(separations), separations.size, strip)
}

// Whether only the right cell of a point that both eyes see repeats a value that's fewer than `gap`
// cells before it.
spec fn adds_no_repeats<T: Owned>(cells: [T], row: [Separation], gap: Int) -> Bool {
  every j in 0..cells.size {
    every i in 0..j {
      if j - i < gap and identical(cells[i], cells[j]) {
        any x in 0..row.size { is_seen(row, x) and right_cell(row, x) == j }
      }
    }
  }
}
