// Hides a depth map in a repeating texture, as a single-image stereogram.

pub module

import ./compression
import ./grid
import ./viewing

pub type Separation = viewing.Separation

pub type Compression = compression.Compression
pub type Grid<T: Owned> = grid.Grid<T>
pub type UnevenRows = grid.UnevenRows
pub type Viewing = viewing.Viewing
pub type ViewingProblem = viewing.ViewingProblem

// Makes a strip of letters, with a row for each line and a cell for each Char.
pub fn letters(text: Str) -> Grid<Char> fails UnevenRows {
  Grid.from_rows(text.lines().map(line => line.char_list()))
}
