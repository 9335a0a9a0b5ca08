// Lemmas that carry facts about one point or one row over to a whole picture.

part of stereogram

proof fn needs_keep_order(
  depths: Grid<F64>,
  viewing: Viewing,
  x: Int,
  y: Int,
  other_x: Int,
  other_y: Int,
) {
  require 0 <= y < depths.rows.size, 0 <= x < depths.width
  require 0 <= other_y < depths.rows.size, 0 <= other_x < depths.width

  about needs(depths, viewing, x, y), needs(depths, viewing, other_x, other_y)
  claim if can_draw(depths, viewing) and depths.rows[y][x] <= depths.rows[other_y][other_x] {
    needs(depths, viewing, x, y) <= needs(depths, viewing, other_x, other_y)
  }

  nearer_is_narrower(viewing, depths.rows[y][x], depths.rows[other_y][other_x])
}

// A tile changes only the values in the cells, so all that grow claims about separations and
// compression holds for it too.
pub proof fn tile_keeps_geometry(
  depths: Grid<F64>,
  viewing: Viewing,
  strip: Grid<Int>,
  tile: Grid<Int>,
  anchor: Int?,
) {
  claim if grow(depths, viewing, strip) returns from_strip
      and grow_from_tile(depths, viewing, tile, anchor) returns from_tile {
    identical(from_tile.separations, from_strip.separations)
      and identical(from_tile.compression, from_strip.compression)
      and every y in 0..depths.rows.size { from_tile.links(y) == from_strip.links(y) }
  }
}

// Marks for a depth in the scene are spaced exactly as a point of that depth is drawn, and are
// refused only for a lack of room.
pub proof fn guide_matches_scene(
  depths: Grid<F64>,
  viewing: Viewing,
  texture: Grid<Int>,
  anchor: Int?,
  x: Int,
  y: Int,
  mark: Int,
  blank: Int,
  size: Int,
) {
  require 0 <= y < depths.rows.size, 0 <= x < depths.width

  claim if grow(depths, viewing, texture) returns made {
    spacing = made.separations.rows[y][x]
    if made.guide(mark, blank, size, depths.rows[y][x]) returns marks {
      is_guide(marks, depths.width, spacing, size, mark, blank)
    } else {
      not has_room(depths.width, spacing, size)
    }
  }

  claim if grow_from_tile(depths, viewing, texture, anchor) returns made {
    spacing = made.separations.rows[y][x]
    if made.guide(mark, blank, size, depths.rows[y][x]) returns marks {
      is_guide(marks, depths.width, spacing, size, mark, blank)
    } else {
      not has_room(depths.width, spacing, size)
    }
  }
}

// The check says that a shape is lost exactly when it is, from a strip or a tile.
pub proof fn lost_shape_is_reported(
  depths: Grid<F64>,
  viewing: Viewing,
  texture: Grid<Int>,
  anchor: Int?,
) {
  claim if grow(depths, viewing, texture) returns made and made.check() returns check {
    check.is_lost == (not are_all_equal(depths) and not shows_a_shape(made.separations.rows))
  }

  claim if grow_from_tile(depths, viewing, texture, anchor) returns made
      and made.check() returns check {
    check.is_lost == (not are_all_equal(depths) and not shows_a_shape(made.separations.rows))
  }
}

// With a good strip, every linked point reads back exactly, and no other point is given a depth.
pub proof fn good_strip_reads_back(depths: Grid<F64>, viewing: Viewing, strip: Grid<Int>) {
  require strip.width > viewing.widest, every row in strip.rows { repeats_nothing(row) }
  require viewing.widest < 2 * viewing.narrowest

  claim if grow(depths, viewing, strip) returns made
      and estimate_depth(made.picture, viewing) returns read {
    every y, row in made.separations.rows {
      every x, separation in row {
        identical(
          read.rows[y][x],
          if is_seen(row, x) { some(viewing.depth_at(F64(separation))) } else { none },
        )
      }
    }
  }

  // check() makes that call of find_separations itself, so naming it here leaves nothing out.
  claim if grow(depths, viewing, strip) returns made
      and find_separations(made.picture, viewing) returns _
      and made.check() returns check {
    check.recovered == check.linked and check.phantoms == 0
  }

  if grow(depths, viewing, strip) returns made
      and find_separations(made.picture, viewing) returns found {
    prove every y, row in made.separations.rows { is_exact(found.rows[y], row) } by {
      row_reads_back(made.picture.rows[y], row, found.rows[y], viewing, strip.width)
    }

    if made.check() returns check { exact_rows_tally(check.tally(), made.separations, found) }
  }
}

spec fn is_exact(found: [Separation?], row: [Separation]) -> Bool {
  found.size == row.size and every x in 0..row.size {
    if is_seen(row, x) { found[x] == row[x] } else { found[x] is none }
  }
}

// Whether a row was grown from a good strip that's `gap` cells wide.
spec fn is_well_grown(cells: [Int], row: [Separation], viewing: Viewing, gap: Int) -> Bool {
  viewing.widest < min(gap, 2 * viewing.narrowest)
    and shows(cells, row)
    and adds_no_repeats(cells, row, gap)
    and every separation in row { is_comfortable(viewing, separation) }
}

proof fn row_reads_back(
  cells: [Int],
  row: [Separation],
  found: [Separation?],
  viewing: Viewing,
  gap: Int,
) {
  require is_well_grown(cells, row, viewing, gap)
  require are_supported(found, cells, viewing), misses_nothing_clear(found, cells, viewing)

  claim is_exact(found, row)

  prove every x in 0..row.size {
    every separation: Separation {
      if supports(cells, viewing, x, separation) { is_seen(row, x) and row[x] == separation }
    }
  } by {
    only_links_match(cells, row, viewing, gap, x - separation / 2, x - separation / 2 + separation)
  }
}

// Two equal cells that are within the widest separation are the two ends of one link.
proof fn only_links_match(
  cells: [Int],
  row: [Separation],
  viewing: Viewing,
  gap: Int,
  left: Int,
  right: Int,
) {
  require is_well_grown(cells, row, viewing, gap)
  require 0 <= left < right < cells.size,
    right - left <= viewing.widest,
    cells[left] == cells[right]
  decreases right

  claim any x in 0..row.size {
    is_seen(row, x) and left_cell(row, x) == left and right_cell(row, x) == right
  }

  // Some link ends at `right`, so its other end has the same value too.
  prove every x in 0..row.size {
    if is_seen(row, x) and right_cell(row, x) == right { left_cell(row, x) == left }
  } by {
    other = left_cell(row, x)

    // If that end is after `left`, two links in a row would span no more than the widest.
    if left < other { only_links_match(cells, row, viewing, gap, left, other) }

    // If it's before, two links would start at the same cell.
    if other < left { only_links_match(cells, row, viewing, gap, other, left) }
  }
}

proof fn exact_rows_tally(tally: Tally, drawn: Grid<Separation>, found: Grid<Separation?>) {
  require drawn.rows.size == found.rows.size, drawn.width == found.width
  require tallies(tally, drawn, found, drawn.rows.size)
  require every y, row in drawn.rows { is_exact(found.rows[y], row) }

  claim tally.recovered == tally.linked and tally.phantoms == 0

  prove every y, row in drawn.rows {
    recovered_in(row, found.rows[y], drawn.width) == linked_in(row, drawn.width)
  }

  prove every y, row in drawn.rows { phantoms_in(row, found.rows[y], drawn.width) == 0 }
}
