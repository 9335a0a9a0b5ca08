test "letters are counted in Chars, and print as they were read" {
  grid = letters("añb\n★ c\n")
  expect grid.width == 3 and grid.height() == 2
  expect grid.to_text() == "añb\n★ c"
}

expect letters("").height() == 0
expect letters("abc\nabc\nab") fails UnevenRows { row: 2, size: 2, expected: 3 }
