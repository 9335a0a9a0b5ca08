// Works out the separation that each point is drawn with, which doesn't depend on the texture.

part of stereogram

// All that the depths and the viewing decide about a stereogram. A strip or a tile then chooses
// only the values in the cells.
type Geometry {
  separations: Grid<Separation>,
  compression: Compression?,
  viewing: Viewing,
  depths_differ: Bool,
}
  claim every row in @separations.rows {
    every separation in row { is_comfortable(@viewing, separation) }
  }

fn Geometry.new(depths: Grid<F64>, viewing: Viewing) -> Geometry fails GrowProblem {
  (separations, compression) = fit(needed_steps(depths, viewing), viewing)
  Geometry {
    separations: Grid.new(depths.width, separations),
    compression,
    viewing,
    depths_differ: has_two_depths(depths),
  }
}

// Makes the stereogram whose picture has these rows of cells.
fn Geometry.with_cells<T: Owned>(
  take self,
  take rows: List<List<T>>,
  repeat: Separation?,
) -> Stereogram<T> {
  proved require rows.size == @separations.rows.size
  proved require every y, row in @separations.rows { shows(rows[y], row) }

  Geometry { separations, compression, viewing, depths_differ } = take self
  picture = Grid.new(separations.width, rows)
  Stereogram { picture, separations, compression, viewing, repeat, depths_differ }
}

fn needed_steps(depths: Grid<F64>, viewing: Viewing) -> List<List<Steps>> fails GrowProblem {
  claim succeeds == can_draw(depths, viewing)
  claim if succeeds { result == all_needs(depths, viewing) }
  claim if succeeds { result.size == depths.rows.size }
  claim if succeeds {
    every y, row in result { are_needed(row, depths.rows[y], viewing) }
  }

  var rows = List<List<Steps>>()
  for y, depth_row in depths.rows {
    var row = List<Steps>()
    for x, depth in depth_row {
      invariant are_needed(row, depth_row[..x], viewing)

      row.push(viewing.steps_for(depth) else fail :bad_depth(x, y))
    }

    rows.push(row)
  }

  rows
}

spec fn can_draw(depths: Grid<F64>, viewing: Viewing) -> Bool {
  every row in depths.rows {
    every depth in row { viewing.steps_for(depth) is not none }
  }
}

spec fn are_needed(row: [Steps], depths: [F64], viewing: Viewing) -> Bool {
  row.size == depths.size and every x, depth in depths { viewing.steps_for(depth) == some(row[x]) }
}

// The separation that a point needs. The claims only use it where there is one.
spec fn needs(depths: Grid<F64>, viewing: Viewing, x: Int, y: Int) -> Steps {
  viewing.steps_for(depths.rows[y][x]) else 0
}

spec fn all_needs(depths: Grid<F64>, viewing: Viewing) -> List<List<Steps>> {
  depths.rows.map(row => row.map(depth => viewing.steps_for(depth) else 0))
}

fn widest_separation(rows: [List<Separation>]) -> Separation? {
  rows.filter_map(row => row.max()).max()
}

spec fn is_widest(cells: Int, rows: [List<Separation>]) -> Bool {
  (any row in rows {
    any separation in row { separation == cells }
  })
    and every row in rows {
      every separation in row { separation <= cells }
    }
}
