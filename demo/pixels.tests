expect confetti(136, 675).height() == 675

test "confetti fills a strip of any size" (columns: u8, rows: u8) {
  strip = confetti(columns, rows)
  expect strip.width == columns and strip.height() == rows
}
