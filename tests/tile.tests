// Tests growing from a tile, with only what a caller can see.
import stereogram {
  Grid, GrowProblem, Stereogram, TileProblem, Viewing, estimate_depth, grow, grow_from_tile,
  letters,
}

// The comfortable range is 4 to 7 cells. A depth of 600 needs 6, and one of 300 needs 4.
fn coarse() -> Viewing {
  Viewing(5.0, distance: 600.0, eye_gap: 60.0, min_separation: 20.0, max_separation: 35.0)
}

fn wall(width: Size, height: Size) -> Grid<F64> { Grid.filled_by(width, height, (_, _) => 600.0) }

fn box(depth: F64) -> Grid<F64> {
  Grid.filled_by(30, 1, (x, _) => if 11 <= x <= 18 { depth } else { 600.0 })
}

fn tiled(depths: Grid<F64>, tile: Str, anchor: Int? = none) -> Stereogram<Char> {
  grow_from_tile(depths, coarse(), letters(tile), anchor)
}

test "a wall shows the tile whole from the anchor's link, and reads back" {
  (anchor, expected) = each((none, "fabcdefabcdefabcdefa"), (some(0), "abcdefabcdefabcdefab"))
  made = tiled(wall(20, 1), "abcdef", anchor)
  expect made.picture.to_text() == expected and made.repeat == 6
  expect "{made.check()}" == "14 of 14 linked points read back, with 0 phantoms"
  for read in [made.estimate_depth(), estimate_depth(made.picture, coarse())] {
    expect read.rows[0][3..17].all(depth => depth == 600.0)
  }
}

test "a tile keeps its proportions, whether it's shrunk or stretched" {
  large = "abcdefghijkl\nmnopqrstuvwx\nABCDEFGHIJKL\nMNOPQRSTUVWX"
  expect tiled(wall(12, 3), large).picture.to_text() == "gikacegikace\nGIKACEGIKACE\ngikacegikace"
  expect tiled(wall(12, 5), "abc\ndef").picture.to_text() == """
    bccaabbccaab
    bccaabbccaab
    effddeeffdde
    effddeeffdde
    bccaabbccaab
    """
}

test "home is on the box by default, and with an anchor at its edge" {
  expect tiled(box(300.0), "abcdef").picture.to_text() == "eaaabdeaaabdeabdeabdeeeabdeeea"
  expect tiled(box(300.0), "abcdef", 11).picture.to_text() == "eaaabdeaaabdeabdeabdeeeabdeeea"
}

test "of two linked points that are equally near the anchor, the left one is home" {
  expect tiled(box(300.0), "abcdef", 10).picture.to_text() == "abcdefabcdefadefadefaaadefaaad"
}

test "the repeat is measured after compression" {
  made = tiled(box(0.0), "abcdefg")
  expect made.separations.rows[0][10..12] == [7, 4] and made.repeat == 7
  expect made.compression?.too_near == 8 and made.compression?.relief_kept() == 0.5
  expect made.picture.to_text() == "aaabdfaaaabdfabdfabdffffabdfff"
}

test "the repeat is that of the whole picture, and not of a row" {
  made =
    tiled(Grid.filled_by(12, 3, (_, y) => if y == 1 { 600.0 } else { 300.0 }), "abcdef\nghijkl")
  expect made.picture.to_text() == "abdeabdeabde\njklghijklghi\nabdeabdeabde" and made.repeat == 6
}

test "a picture with no link still has a repeat, and the tile is fitted to it" {
  made = tiled(wall(5, 1), "abc")
  expect made.picture.to_text() == "aabbc" and made.repeat == 6
}

expect grow(wall(20, 1), coarse(), letters("abc")).repeat is none

expect tiled(wall(20, 1), "abcdef", -1) fails TileProblem.bad_anchor(-1, 20)
expect tiled(wall(20, 1), "abcdef", 20) fails TileProblem.bad_anchor(20, 20)
expect tiled(wall(20, 1), "abcdef", 19).picture.to_text() == "fabcdefabcdefabcdefa"

expect tiled(wall(20, 1), "a", each(Int.min_value(), Int.max_value())) fails TileProblem.bad_anchor(
  _,
  20,
)

expect tiled(wall(20, each(0, 1)), each("", "\n")) fails TileProblem.empty_tile
expect tiled(box(each(0.0 / 0.0, -600.0)), "abcdef") fails GrowProblem.bad_depth(11, 0)

test "of several faults, the tile is reported first, and the anchor last" {
  expect tiled(box(-600.0), "", 99) fails TileProblem.empty_tile
  expect tiled(box(-600.0), "a", 99) fails GrowProblem.bad_depth(11, 0)
}

expect "{TileProblem.empty_tile}" == "the tile has no cells"

expect "{TileProblem.bad_anchor(-1, 20)}"
  == "the anchor -1 isn't a column of a picture that's 20 wide"

test "depths with no cells give an empty picture with no repeat, whatever the anchor" {
  (width, height) = each((20, 0), (0, 3), (0, 0), (1 << 56, 0))
  made = tiled(wall(width, height), "abcdef", each(none, some(99), some(-1)))
  expect made.picture.width == width and made.picture.height() == height
  expect made.repeat is none and made.check().linked == 0
}

test "a tile can hold values that own memory, or that don't equal themselves" {
  words = grow_from_tile(wall(20, 1), coarse(), Grid.filled_by(6, 1, (x, _) => "word {x}"))
  expect words.picture.rows[0][0] == "word 5"

  floats = grow_from_tile(box(300.0), coarse(), Grid.from_rows([[0.0 / 0.0, -0.0, 0.0]]))
  cells = floats.picture.rows[0]
  expect floats.links(0).all(link => cells[link.left].bits() == cells[link.right].bits())
}
