// Every 20th row of the scene.
fn some_rows() -> Grid<F64> {
  Grid.filled_by(width, height / 20, (x, y) => scene_depth(x, 20 * y))
}

test "the dome needs no compression, and nearly all of it reads back" {
  made = wallpaper(some_rows())
  check = made.check()
  expect made.compression is none and made.repeat == 130
  expect check.linked > 40_000 and 100 * check.recovered >= 98 * check.linked
}

test "without its grain, much of it doesn't" {
  flat = Grid.filled_by(130, 130, (x, y) => motif(F64(x) / 130.0, F64(y) / 130.0))
  check = grow_from_tile(some_rows(), Viewing(cell_width: 0.265), flat).check()
  expect 100 * check.recovered < 80 * check.linked
}

test "the wall shows every column of a tile that's as wide as the repeat" {
  made = wallpaper(some_rows())
  expect made.picture.rows[0][535..665] == daisies(130).rows[0]
}

test "the marks are above the daisies, as far apart as the wall's repeat" {
  made = wallpaper(some_rows())
  rows = with_guide(made).rows
  expect rows[42..] == made.picture.rows
  expect rows[..42]
    == Grid.filled_by(width, 42, (x, y) => {
      if 14 <= y < 28 and (528 <= x < 542 or 658 <= x < 672) { teal } else { cream }
    }).rows
}
