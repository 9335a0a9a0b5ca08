// Grows a picture from a tile. The module tiling.stet lays each row.

part of stereogram

pub type TileProblem = empty_tile | bad_anchor(anchor: Int, width: Int)

TileProblem is Shown {
  fn text(self) -> Text {
    match self {
      :empty_tile => "the tile has no cells"
      :bad_anchor(anchor, width) =>
        "the anchor {anchor} isn't a column of a picture that's {width} wide"
    }
  }
}

// Makes a picture as grow does, but from a tile whose pattern stays in order, as on wallpaper. The
// pattern is at its best in the anchor's column, which is the middle one by default. A bad depth
// fails with the same GrowProblem as in grow.
//
// The tile is scaled to the separation without blending, so one that's wider loses columns. Areas
// of flat color read back poorly unless they have some grain. Draw one motif across the tile, since
// several can line up at a false depth, and grain hides that from the check without curing it.
pub fn grow_from_tile<T: Owned + Copy>(
  depths: Grid<F64>,
  viewing: Viewing,
  tile: Grid<T>,
  anchor: Int? = none,
) -> Stereogram<T> fails TileProblem | GrowProblem {
  spec has_cells = depths.width > 0 and depths.rows.size > 0
  spec column = anchor else (depths.width / 2)

  claim succeeds
    == (tile.width > 0
      and tile.rows.size > 0
      and can_draw(depths, viewing)
      and (0 <= column < depths.width or not has_cells))

  claim if succeeds {
    result.picture.width == depths.width
      and result.picture.rows.size == depths.rows.size
      and identical(result.viewing, viewing)
  }

  claim if succeeds {
    match result.repeat {
      some(repeat) => is_widest(repeat, result.separations.rows)
      none => not has_cells
    }
  }

  // Each row holds only values from its row of the tile, placed by the rules and never shuffled.
  claim if succeeds and result.repeat is some(repeat) {
    every y, row in result.picture.rows {
      row_links = find_links(result.separations.rows[y])
      is_tiled(row, row_links, tile_row_for(tile, y, repeat), repeat, column)
    }
  }

  claim if succeeds { result.depths_differ == not are_all_equal(depths) }

  if tile.width == 0 or tile.height() == 0 { fail TileProblem.empty_tile }
  geometry = Geometry(depths, viewing)
  separations = geometry.separations.rows
  repeat = widest_separation(separations) else {
    // With no cells, there's no repeat, and any anchor will do.
    return geometry.with_cells(List.filled(depths.height(), List<T>()), repeat: none)
  }

  rows = tile_rows(separations, tile, repeat, anchor_column(anchor, depths.width))
  geometry.with_cells(rows, repeat)
}

fn anchor_column(anchor: Int?, width: Size) -> Size fails TileProblem {
  column = anchor else (width / 2)
  if not (0 <= column < width) { fail :bad_anchor(column, width) }
  column
}

fn tile_rows<T: Owned + Copy>(
  separations: [List<Separation>],
  tile: Grid<T>,
  repeat: Separation,
  anchor: Size,
) -> List<List<T>> {
  proved require tile.width > 0 and tile.rows.size > 0

  claim result.size == separations.size
  claim every y, row in result { shows(row, separations[y]) }
  claim every y, row in result {
    is_tiled(row, find_links(separations[y]), tile_row_for(tile, y, repeat), repeat, anchor)
  }

  List.filled_by(separations.size, y => {
    tile_row = tile.rows[y * tile.width / repeat % tile.height()]
    lay_tile(find_links(separations[y]), separations[y].size, tile_row, repeat, anchor)
  })
}

spec fn tile_row_for<T: Owned>(tile: Grid<T>, y: Int, repeat: Int) -> [T] {
  tile.rows[y * tile.width / repeat % tile.rows.size]
}

spec fn is_tiled<T: Owned>(cells: [T], links: [Link], tile: [T], repeat: Int, anchor: Int) -> Bool {
  is_laid(cells, links, tile, repeat, anchor)
    and is_unshuffled(cells, links, tile)
    and every cell in cells {
      any value in tile { identical(cell, value) }
    }
}
