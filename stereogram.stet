// Hides a depth map in a repeating texture, as a single-image stereogram.

pub module

import ./grid

pub type Grid<T: Owned> = grid.Grid<T>
pub type UnevenRows = grid.UnevenRows

// Makes a strip of letters, with a row for each line and a cell for each Char.
pub fn letters(text: Str) -> Grid<Char> fails UnevenRows {
  Grid.from_rows(text.lines().map(line => line.char_list()))
}
