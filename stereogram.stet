// Hides a depth map in a repeating texture, as a single-image stereogram.
//
// This file has the Stereogram itself. Each job that makes or uses one has a file in parts/, along
// with the spec functions that describe it. The parts share this file's names and imports.

pub module

part parts/grow, parts/grow_from_tile, parts/geometry
part parts/guide, parts/estimate_depth, parts/check, parts/lost_shape
part parts/letters, parts/shuffled_strip
part proofs/stereogram

import random
import ./compression { fit, keeps_relief }
import ./grid
import ./guide { draw_marks, has_room, is_guide, is_spacing_for, spacing_for }
import ./links { are_in_order, find_links, is_seen, left_cell, link_at, right_cell, visible_points }
import ./matching { are_supported, find_separations, misses_nothing_clear, only_supports, supports }
import ./strip { repeats_nothing, spread }
import ./tiling { is_laid, is_unshuffled, lay_tile }
import ./viewing { Steps, is_comfortable, nearer_is_narrower, whole_cells }

pub type Compression = compression.Compression
pub type Grid<T: Owned> = grid.Grid<T>
pub type GuideProblem = guide.GuideProblem
pub type Link = links.Link
pub type Separation = viewing.Separation
pub type UnevenRows = grid.UnevenRows
pub type Viewing = viewing.Viewing
pub type ViewingProblem = viewing.ViewingProblem

pub type Stereogram<T: Owned> {
  pub readonly picture: Grid<T>,
  // The separation that each point was drawn with, after any compression.
  pub readonly separations: Grid<Separation>,
  // This is none if every depth was comfortable as it was given.
  pub readonly compression: Compression?,
  pub readonly viewing: Viewing,
  // For a picture that's grown from a tile, the widest separation that any point was drawn with.
  // It's none for a strip, and for a picture with no cells.
  pub readonly repeat: Separation?,
  // Whether the depths, as they were given, weren't all equal.
  depths_differ: Bool,
}
  claim @picture.width == @separations.width and @picture.rows.size == @separations.rows.size

  // Linked cells hold exactly equal values.
  claim every y, row in @separations.rows { shows(@picture.rows[y], row) }

  claim every row in @separations.rows {
    every separation in row { is_comfortable(@viewing, separation) }
  }

// Returns the links of row y, from left to right.
pub fn Stereogram.links(self, y: Int) -> List<Link> {
  require 0 <= y < @picture.height()

  spec row = @separations.rows[y]

  claim every link in result {
    identical(@picture.rows[y][link.left], @picture.rows[y][link.right])
  }

  claim every link in result {
    is_seen(row, link.x) and link == link_at(link.x, row[link.x])
  }

  claim every x in 0..row.size {
    if is_seen(row, x) { result.has(link_at(x, row[x])) }
  }

  claim are_in_order(result, @picture.width)

  find_links(@separations.rows[y])
}

// Whether the two cells of each point that both eyes see are the same.
spec fn shows<T: Owned>(cells: [T], row: [Separation]) -> Bool {
  cells.size == row.size and every x in 0..row.size {
    if is_seen(row, x) {
      identical(cells[left_cell(row, x)], cells[right_cell(row, x)])
    }
  }
}
