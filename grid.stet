// A rectangle of values of any type. Depths, strips, tiles and pictures are all grids.

// The cell in column x of row y is rows[y][x], and the first row is the top one.
pub type Grid<T: Owned> { pub readonly width: Size, pub readonly rows: List<List<T>> }
  claim every row in @rows { row.size == @width }

// A row isn't as long as the first one. Rows are counted from 0.
pub data UnevenRows { row: Int, size: Int, expected: Int }

UnevenRows is Shown {
  fn text(self) -> Text {
    "row {@row} has {@size.with_noun("cell", "cells")}, but row 0 has {@expected}"
  }
}

pub fn Grid.from_rows(take rows: List<List<T>>) -> Grid<T> fails UnevenRows {
  claim fails == (old rows).any(row => row.size != (old rows)[0].size)
  claim if succeeds { identical(result.rows, old rows) }

  width = if rows.is_empty() { 0 } else { rows[0].size }
  if rows.find_where(row => row.size != width) is some(row) {
    fail UnevenRows { row, size: rows[row].size, expected: width }
  }

  Grid { width, rows }
}

internal fn Grid.new(width: Size, take rows: List<List<T>>) -> Grid<T> {
  proved require every row in rows { row.size == width }

  Grid { width, rows }
}

// Calls cell(x, y) for each cell, a row at a time from the top.
pub fn Grid.filled_by(width: Size, height: Size, cell: fn(Int, Int) -> T) -> Grid<T> {
  Grid { width, rows: List.filled_by(height, y => List.filled_by(width, x => cell(x, y))) }
}

pub fn Grid.height(self) -> Size { @rows.size }

pub fn Grid.map<T: Owned, U: Owned>(self, change: fn(T) -> U) -> Grid<U> {
  Grid { width: @width, rows: @rows.map(row => row.map(cell => change(cell))) }
}

// Prints a row on each line, with nothing between its cells and no newline after the last.
pub fn Grid.to_text<T: Owned + Shown>(self) -> Text {
  @rows.map(row => row.map(cell => "{cell}").join("")).join("\n")
}
