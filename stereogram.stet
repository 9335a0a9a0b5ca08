// Hides a depth map in a repeating texture, as a single-image stereogram.

pub module

part parts/guide, parts/estimate_depth, parts/check, parts/lost_shape
part parts/letters, parts/shuffled_strip
part proofs/stereogram

import random
import ./compression { fit, is_comfortable, keeps_relief }
import ./grid
import ./guide { draw_marks, has_room, is_guide, is_spacing_for, spacing_for }
import ./links { are_in_order, find_links, is_seen, left_cell, link_at, right_cell, visible_points }
import ./matching { are_supported, find_separations, misses_nothing_clear, only_supports, supports }
import ./texture { repeats_nothing, spread }
import ./tiling { is_laid, is_unshuffled, lay_tile }
import ./viewing { Steps, nearer_is_narrower, whole_cells }

pub type Compression = compression.Compression
pub type Grid<T: Owned> = grid.Grid<T>
pub type GuideProblem = guide.GuideProblem
pub type Link = links.Link
pub type Separation = viewing.Separation
pub type UnevenRows = grid.UnevenRows
pub type Viewing = viewing.Viewing
pub type ViewingProblem = viewing.ViewingProblem

pub type Stereogram<T: Owned> {
  pub readonly picture: Grid<T>,
  // The separation that each point was drawn with, after any compression.
  pub readonly separations: Grid<Separation>,
  // This is none if every depth was comfortable as it was given.
  pub readonly compression: Compression?,
  pub readonly viewing: Viewing,
  // For a picture that's grown from a tile, the widest separation that any point was drawn with.
  // It's none for a strip, and for a picture with no cells.
  pub readonly repeat: Separation?,
  // Whether the depths, as they were given, weren't all equal.
  depths_differ: Bool,
}
  claim @picture.width == @separations.width and @picture.rows.size == @separations.rows.size

  // Linked cells hold exactly equal values.
  claim every y, row in @separations.rows { shows(@picture.rows[y], row) }

  claim every row in @separations.rows {
    every separation in row { is_comfortable(@viewing, separation) }
  }

pub type GrowProblem = empty_strip | bad_depth(x: Int, y: Int)

GrowProblem is Shown {
  fn text(self) -> Text {
    match self {
      :empty_strip => "the strip has no cells"
      :bad_depth(x, y) => "the depth in column {x} of row {y} isn't a place in front of the eyes"
    }
  }
}

// Makes a picture with a cell for each depth. A depth is in millimeters behind the picture.
//
// Each row of the picture uses one row of the strip, and those repeat from the top. For the
// clearest picture, make the strip wider than viewing.widest, and don't repeat a value within a
// row.
pub fn grow<T: Owned + Copy>(depths: Grid<F64>, viewing: Viewing, strip: Grid<T>) -> Stereogram<T>
    fails GrowProblem {
  claim fails == (strip.width == 0 or strip.rows.size == 0 or not can_draw(depths, viewing))

  claim if succeeds {
    result.picture.width == depths.width
      and result.picture.rows.size == depths.rows.size
      and identical(result.viewing, viewing)
  }

  claim if succeeds {
    every y, row in result.picture.rows {
      every cell in row {
        any value in strip.rows[y % strip.rows.size] { identical(cell, value) }
      }
    }
  }

  // A strip that repeats nothing adds no repeats of its own, within its width.
  claim if succeeds and every row in strip.rows { repeats_nothing(row) } {
    every y, row in result.picture.rows {
      adds_no_repeats(row, result.separations.rows[y], strip.width)
    }
  }

  // A compression is reported exactly when some depth needs one. Without it, nothing is changed.
  claim if succeeds {
    (result.compression is none) == every y in 0..depths.rows.size {
      every x in 0..depths.width {
        is_comfortable(viewing, whole_cells(needs(depths, viewing, x, y)))
      }
    }
  }

  claim if succeeds and result.compression is none {
    every y in 0..depths.rows.size {
      every x in 0..depths.width {
        result.separations.rows[y][x] == whole_cells(needs(depths, viewing, x, y))
      }
    }
  }

  // The report counts the points that were too near, and those that were too far.
  claim if succeeds and result.compression is some(report) {
    report.counts(all_needs(depths, viewing), viewing)
  }

  // It tells how each point was drawn, and the scene was squeezed and moved no more than it had to
  // be.
  claim if succeeds and result.compression is some(report) {
    report.describes(all_needs(depths, viewing), result.separations.rows)
      and report.is_gentlest(all_needs(depths, viewing), viewing)
  }

  // Whatever the report says, the scene fills the range or keeps its relief. A stray point counts
  // as part of the scene, so it can still flatten the rest.
  claim if succeeds {
    keeps_relief(all_needs(depths, viewing), result.separations.rows, viewing)
  }

  // What was nearer never ends up farther.
  claim if succeeds {
    every y, row in result.separations.rows {
      every x, separation in row {
        every other_y, other_row in result.separations.rows {
          every other_x, other in other_row {
            if depths.rows[y][x] <= depths.rows[other_y][other_x]
                or needs(depths, viewing, x, y) <= needs(depths, viewing, other_x, other_y) {
              separation <= other
            }
          }
        }
      }
    }
  }

  claim if succeeds { result.depths_differ == not are_all_equal(depths) }

  if strip.width == 0 or strip.height() == 0 { fail :empty_strip }
  (separations, compression) = fit(needed_steps(depths, viewing), viewing)
  rows =
    List.filled_by(depths.height(), y => grow_row(separations[y], strip.rows[y % strip.height()]))

  Stereogram {
    picture: Grid.new(depths.width, rows),
    separations: Grid.new(depths.width, separations),
    compression,
    viewing,
    repeat: none,
    depths_differ: has_two_depths(depths),
  }
}

pub type TileProblem = empty_tile | bad_anchor(anchor: Int, width: Int)

TileProblem is Shown {
  fn text(self) -> Text {
    match self {
      :empty_tile => "the tile has no cells"
      :bad_anchor(anchor, width) =>
        "the anchor {anchor} isn't a column of a picture that's {width} wide"
    }
  }
}

// Makes a picture as grow does, but from a tile whose pattern stays in order, as on wallpaper. The
// pattern is at its best in the anchor's column, which is the middle one by default. A bad depth
// fails with the same GrowProblem as in grow.
//
// The tile is scaled to the separation without blending, so one that's wider loses columns. Areas
// of flat color read back poorly unless they have some grain. Draw one motif across the tile, since
// several can line up at a false depth, and grain hides that from the check without curing it.
pub fn grow_from_tile<T: Owned + Copy>(
  depths: Grid<F64>,
  viewing: Viewing,
  tile: Grid<T>,
  anchor: Int? = none,
) -> Stereogram<T> fails TileProblem | GrowProblem {
  spec has_cells = depths.width > 0 and depths.rows.size > 0
  spec column = anchor else (depths.width / 2)

  claim succeeds
    == (tile.width > 0
      and tile.rows.size > 0
      and can_draw(depths, viewing)
      and (0 <= column < depths.width or not has_cells))

  claim if succeeds {
    result.picture.width == depths.width
      and result.picture.rows.size == depths.rows.size
      and identical(result.viewing, viewing)
  }

  claim if succeeds {
    match result.repeat {
      some(widest) => is_widest(widest, result.separations.rows)
      none => not has_cells
    }
  }

  // Each row holds only values from its row of the tile, placed by the rules and never shuffled.
  claim if succeeds and result.repeat is some(widest) {
    every y, row in result.picture.rows {
      row_links = find_links(result.separations.rows[y])
      is_tiled(row, row_links, tile_row_for(tile, y, widest), widest, column)
    }
  }

  claim if succeeds { result.depths_differ == not are_all_equal(depths) }

  if tile.width == 0 or tile.height() == 0 { fail TileProblem.empty_tile }
  (separations, compression) = fit(needed_steps(depths, viewing), viewing)
  repeat = widest_separation(separations)
  rows = match repeat {
    some(widest) => tile_rows(separations, tile, widest, anchor_column(anchor, depths.width))
    none => List.filled(depths.height(), List<T>())  // With no cells, any anchor will do.
  }

  Stereogram {
    picture: Grid.new(depths.width, rows),
    separations: Grid.new(depths.width, separations),
    compression,
    viewing,
    repeat,
    depths_differ: has_two_depths(depths),
  }
}

fn widest_separation(rows: [List<Separation>]) -> Separation? {
  rows.filter_map(row => row.max()).max()
}

fn anchor_column(anchor: Int?, width: Size) -> Size fails TileProblem {
  column = anchor else (width / 2)
  if not (0 <= column < width) { fail :bad_anchor(column, width) }
  column
}

fn tile_rows<T: Owned + Copy>(
  separations: [List<Separation>],
  tile: Grid<T>,
  repeat: Separation,
  anchor: Size,
) -> List<List<T>> {
  proved require tile.width > 0 and tile.rows.size > 0

  claim result.size == separations.size
  claim every y, row in result { shows(row, separations[y]) }
  claim every y, row in result {
    is_tiled(row, find_links(separations[y]), tile_row_for(tile, y, repeat), repeat, anchor)
  }

  List.filled_by(separations.size, y => {
    tile_row = tile.rows[y * tile.width / repeat % tile.height()]
    lay_tile(find_links(separations[y]), separations[y].size, tile_row, repeat, anchor)
  })
}

fn needed_steps(depths: Grid<F64>, viewing: Viewing) -> List<List<Steps>> fails GrowProblem {
  claim succeeds == can_draw(depths, viewing)
  claim if succeeds { result == all_needs(depths, viewing) }
  claim if succeeds { result.size == depths.rows.size }
  claim if succeeds {
    every y, row in result { are_needed(row, depths.rows[y], viewing) }
  }

  var rows = List<List<Steps>>()
  for y, depth_row in depths.rows {
    var row = List<Steps>()
    for x, depth in depth_row {
      invariant are_needed(row, depth_row[..x], viewing)

      row.push(viewing.steps_for(depth) else fail :bad_depth(x, y))
    }

    rows.push(row)
  }

  rows
}

fn grow_row<T: Owned + Copy>(separations: [Separation], strip: [T]) -> List<T> {
  proved require strip.size > 0

  claim result.size == separations.size and shows(result, separations)
  claim every cell in result {
    any value in strip { identical(cell, value) }
  }

  claim if repeats_nothing(strip) { adds_no_repeats(result, separations, strip.size) }

  spread(find_links(separations), separations.size, strip)
}

// Returns the links of row y, from left to right.
pub fn Stereogram.links(self, y: Int) -> List<Link> {
  require 0 <= y < @picture.height()

  spec row = @separations.rows[y]

  claim every link in result {
    identical(@picture.rows[y][link.left], @picture.rows[y][link.right])
  }

  claim every link in result {
    is_seen(row, link.x) and link == link_at(link.x, row[link.x])
  }

  claim every x in 0..row.size {
    if is_seen(row, x) { result.has(link_at(x, row[x])) }
  }

  claim are_in_order(result, @picture.width)

  find_links(@separations.rows[y])
}

// Whether the two cells of each point that both eyes see are the same.
spec fn shows<T: Owned>(cells: [T], row: [Separation]) -> Bool {
  cells.size == row.size and every x in 0..row.size {
    if is_seen(row, x) {
      identical(cells[left_cell(row, x)], cells[right_cell(row, x)])
    }
  }
}

// Whether only the right cell of a point that both eyes see repeats a value that's fewer than `gap`
// cells before it.
spec fn adds_no_repeats<T: Owned>(cells: [T], row: [Separation], gap: Int) -> Bool {
  every j in 0..cells.size {
    every i in 0..j {
      if j - i < gap and identical(cells[i], cells[j]) {
        any x in 0..row.size { is_seen(row, x) and right_cell(row, x) == j }
      }
    }
  }
}

spec fn is_widest(widest: Int, rows: [List<Separation>]) -> Bool {
  (any row in rows {
    any separation in row { separation == widest }
  })
    and every row in rows {
      every separation in row { separation <= widest }
    }
}

spec fn tile_row_for<T: Owned>(tile: Grid<T>, y: Int, repeat: Int) -> [T] {
  tile.rows[y * tile.width / repeat % tile.rows.size]
}

spec fn is_tiled<T: Owned>(cells: [T], links: [Link], tile: [T], repeat: Int, anchor: Int) -> Bool {
  is_laid(cells, links, tile, repeat, anchor)
    and is_unshuffled(cells, links, tile)
    and every cell in cells {
      any value in tile { identical(cell, value) }
    }
}

spec fn can_draw(depths: Grid<F64>, viewing: Viewing) -> Bool {
  every row in depths.rows {
    every depth in row { viewing.steps_for(depth) is not none }
  }
}

spec fn are_needed(row: [Steps], depths: [F64], viewing: Viewing) -> Bool {
  row.size == depths.size and every x, depth in depths { viewing.steps_for(depth) == some(row[x]) }
}

// The separation that a point needs. The claims only use it where there is one.
spec fn needs(depths: Grid<F64>, viewing: Viewing, x: Int, y: Int) -> Steps {
  viewing.steps_for(depths.rows[y][x]) else 0
}

spec fn all_needs(depths: Grid<F64>, viewing: Viewing) -> List<List<Steps>> {
  depths.rows.map(row => row.map(depth => viewing.steps_for(depth) else 0))
}
