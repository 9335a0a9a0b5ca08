test "letters are counted in Chars, and print as they were read" {
  grid = letters("añb\n★ c\n")
  expect grid.width == 3 and grid.height() == 2
  expect grid.to_text() == "añb\n★ c"
}

expect letters("").height() == 0
expect letters("abc\nabc\nab") fails UnevenRows { row: 2, size: 2, expected: 3 }

// The comfortable range is 5 to 8 cells, and the eyes are 15 apart.
fn coarse() -> Viewing {
  Viewing(cell_width: 4.0, eye_gap: 60.0, min_separation: 20.0, max_separation: 32.0)
}

// A block in the middle row, in front of a wall.
fn block(near: F64, far: F64) -> Grid<F64> {
  Grid.filled_by(30, 3, (x, y) => if y == 1 and 12 <= x < 18 { near } else { far })
}

test "a block shortens the repeat, and the strip's rows take turns" {
  // These depths need 5 cells and 7.5, which rounds to 8.
  made = grow(block(250.0, 500.0), coarse(), letters("abcdefghijkl\nABCDEFGHIJKL"))
  expect made.compression is none
  expect made.picture.to_text() == """
    abcdefghabcdefghabcdefghabcdef
    ABCDEFGHABCDEFGCDEFGCIJKDEFGCI
    abcdefghabcdefghabcdefghabcdef
    """

  hidden = List.filled_by(22, i => i + 4).filter(x => not made.links(1).any(link => link.x == x))
  expect hidden == [11, 18, 19]  // The block's separation is odd, so its shadows differ by one.
}

test "depths from the picture itself to the horizon are compressed" {
  made = grow(block(0.0, F64.infinity()), coarse(), letters("abcdefghi"))
  expect made.compression?.too_near == 6 and made.compression?.too_far == 84
  expect made.compression?.relief_kept() == 0.2
  expect made.separations.rows[1][11..13] == [8, 5]
}

test "a strip can hold values that own memory, or that don't equal themselves" {
  words = grow(block(250.0, 500.0), coarse(), Grid.filled_by(9, 1, (x, _) => "word {x}"))
  expect words.picture.rows[0][10] == "word 2"

  floats = grow(block(250.0, 500.0), coarse(), Grid.from_rows([[0.0 / 0.0, -0.0, 0.0]]))
  cells = floats.picture.rows[1]
  expect floats.links(1).all(link => cells[link.left].bits() == cells[link.right].bits())
}

test "a picture that's too small for any link is plain texture" {
  (width, height) = each((0, 0), (0, 2), (4, 0), (4, 2))
  made = grow(Grid.filled_by(width, height, (_, _) => 300.0), coarse(), letters("abcdef"))
  expect made.picture.width == width
  expect made.picture.rows == Grid.filled_by(width, height, (x, _) => Char("abcdef"[x])).rows
}

expect grow(block(250.0, 500.0), coarse(), letters(each("", "\n"))) fails :empty_strip
expect grow(block(each(0.0 / 0.0, -500.0), 500.0), coarse(), letters("a")) fails :bad_depth(12, 1)
