test "a bitmap has its header, and then its rows from the bottom" {
  file = bmp(Grid.filled_by(1, 2, (_, y) => Color { red: u8(y), green: 7, blue: 9 }))
  expect file.starts_with("BM") and file.le32(2) == 62 and file.le32(10) == 54
  expect file.le32(18) == 1 and file.le32(22) == 2
  expect file[54..] == [9, 7, 1, 0, 9, 7, 0, 0]
}
