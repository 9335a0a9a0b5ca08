// Answers the two questions that decide whether a shape is lost: whether the depths differ, and
// whether the picture shows it.

part of stereogram

fn has_two_depths(depths: Grid<F64>) -> Bool {
  claim result == not are_all_equal(depths)

  depths.rows.any(row => row.any(depth => depth != depths.rows[0][0]))
}

spec fn are_all_equal(depths: Grid<F64>) -> Bool {
  every row in depths.rows {
    every other_row in depths.rows {
      every depth in row {
        every other in other_row { depth == other }
      }
    }
  }
}

fn links_two_separations(rows: [List<Separation>]) -> Bool {
  claim result == shows_a_shape(rows)

  var only: Separation? = none
  for y, row in rows {
    invariant if only is some(separation) { is_linked_with(rows, separation) }
    invariant every above in 0..y { links_only(rows[above], rows[above].size, only) }

    for x, is_linked in visible_points(row) {
      invariant every above in 0..y { links_only(rows[above], rows[above].size, only) }
      invariant links_only(row, x, only)

      if not is_linked { continue }
      if only is some(separation) and separation != row[x] { return true }
      only = row[x]
    }
  }

  false
}

// Whether the linked points of a whole picture have at least two different separations.
spec fn shows_a_shape(rows: [List<Separation>]) -> Bool {
  any near: Separation {
    any far: Separation {
      near < far and is_linked_with(rows, near) and is_linked_with(rows, far)
    }
  }
}

spec fn is_linked_with(rows: [List<Separation>], separation: Int) -> Bool {
  any row in rows {
    any x in 0..row.size { is_seen(row, x) and row[x] == separation }
  }
}

// Whether each linked point that's left of column `width` has this separation.
spec fn links_only(row: [Separation], width: Int, only: Separation?) -> Bool {
  require width <= row.size

  every x in 0..width {
    if is_seen(row, x) { only == row[x] }
  }
}
