test "filled_by passes the column and then the row" {
  grid = Grid.filled_by(3, 2, (x, y) => 10 * y + x)
  expect grid.width == 3 and grid.height() == 2
  expect grid.rows == [[0, 1, 2], [10, 11, 12]]
}

expect Grid.from_rows([[1], [2, 3]]) fails UnevenRows { row: 1, size: 2, expected: 1 }
expect "{UnevenRows { row: 1, size: 2, expected: 3 }}" == "row 1 has 2 cells, but row 0 has 3"
expect "{UnevenRows { row: 2, size: 1, expected: 3 }}" == "row 2 has 1 cell, but row 0 has 3"
