// Tests growing from a tile, with only what a caller can see.
import random
import stereogram {
  Grid, GrowProblem, Link, Stereogram, TileProblem, Viewing, estimate_depth, grow, grow_from_tile,
  letters,
}
import ./helpers {
  a_to_z, box, box_row, four_to_seven, in_millimeters, rough_scene, terminal, wall,
}

fn tiled(depths: Grid<F64>, tile: Str, anchor: Int? = none) -> Stereogram<Char> {
  grow_from_tile(depths, four_to_seven(), letters(tile), anchor)
}

test "a wall shows the tile whole from the anchor's link, and reads back" {
  (anchor, expected) = each((none, "fabcdefabcdefabcdefa"), (some(0), "abcdefabcdefabcdefab"))
  made = tiled(wall(20, 1), "abcdef", anchor)
  expect made.picture.to_text() == expected and made.repeat == 6
  expect "{made.check()}" == "14 of 14 linked points read back, with 0 phantoms"
  for read in [made.estimate_depth(), estimate_depth(made.picture, four_to_seven())] {
    expect read.rows[0][3..17].all(depth => depth == 600.0)
  }
}

test "a tile keeps its proportions, whether it's shrunk or stretched" {
  large = "abcdefghijkl\nmnopqrstuvwx\nABCDEFGHIJKL\nMNOPQRSTUVWX"
  expect tiled(wall(12, 3), large).picture.to_text() == "gikacegikace\nGIKACEGIKACE\ngikacegikace"
  expect tiled(wall(12, 5), "abc\ndef").picture.to_text() == """
    bccaabbccaab
    bccaabbccaab
    effddeeffdde
    effddeeffdde
    bccaabbccaab
    """
}

test "home is on the box by default, and with an anchor at its edge" {
  expect tiled(box(300.0), "abcdef").picture.to_text() == "eaaabdeaaabdeabdeabdeeeabdeeea"
  expect tiled(box(300.0), "abcdef", 11).picture.to_text() == "eaaabdeaaabdeabdeabdeeeabdeeea"
}

test "of two linked points that are equally near the anchor, the left one is home" {
  expect tiled(box(300.0), "abcdef", 10).picture.to_text() == "abcdefabcdefadefadefaaadefaaad"
}

test "the repeat is measured after compression" {
  made = tiled(box(0.0), "abcdefg")
  expect made.separations.rows[0][10..12] == [7, 4] and made.repeat == 7
  expect made.compression?.too_near == 8 and made.compression?.relief_kept() == 0.5
  expect made.picture.to_text() == "aaabdfaaaabdfabdfabdffffabdfff"
}

test "a tile's own estimate undoes its compression, and one from the picture alone doesn't" {
  made = grow_from_tile(Grid.from_rows([box_row(0.0, F64.infinity())]), terminal(), a_to_z())
  expect made.repeat == 17
  expect made.picture.to_text() == "hjloqsvxacccccccehjloqsvxacehjloqsvxacehjloqsvvvvvvvxacehjlo"

  own = made.estimate_depth().rows[0]
  expect own[10] == F64.infinity() and own[30] == 0.0

  seen = estimate_depth(made.picture, terminal()).rows[0]
  expect in_millimeters(seen[10]) == "654" and in_millimeters(seen[30]) == "289"
}

test "the repeat is that of the whole picture, and not of a row" {
  made =
    tiled(Grid.filled_by(12, 3, (_, y) => if y == 1 { 600.0 } else { 300.0 }), "abcdef\nghijkl")
  expect made.picture.to_text() == "abdeabdeabde\njklghijklghi\nabdeabdeabde" and made.repeat == 6
}

test "a picture with no link still has a repeat, and the tile is fitted to it" {
  made = tiled(wall(5, 1), "abc")
  expect made.picture.to_text() == "aabbc" and made.repeat == 6
}

expect grow(wall(20, 1), four_to_seven(), letters("abc")).repeat is none

expect tiled(wall(20, 1), "abcdef", -1) fails TileProblem.bad_anchor(-1, 20)
expect tiled(wall(20, 1), "abcdef", 20) fails TileProblem.bad_anchor(20, 20)
expect tiled(wall(20, 1), "abcdef", 19).picture.to_text() == "fabcdefabcdefabcdefa"

expect tiled(wall(20, 1), "a", each(Int.min_value(), Int.max_value())) fails TileProblem.bad_anchor(
  _,
  20,
)

expect tiled(wall(20, each(0, 1)), each("", "\n")) fails TileProblem.empty_tile
expect tiled(box(each(0.0 / 0.0, -600.0)), "abcdef") fails GrowProblem.bad_depth(11, 0)

test "of several faults, the tile is reported first, and the anchor last" {
  expect tiled(box(-600.0), "", 99) fails TileProblem.empty_tile
  expect tiled(box(-600.0), "a", 99) fails GrowProblem.bad_depth(11, 0)
}

expect "{TileProblem.empty_tile}" == "the tile has no cells"

expect "{TileProblem.bad_anchor(-1, 20)}"
  == "the anchor -1 isn't a column of a picture that's 20 wide"

test "depths with no cells give an empty picture with no repeat, whatever the anchor" {
  (width, height) = each((20, 0), (0, 3), (0, 0), (1 << 56, 0))
  made = tiled(wall(width, height), "abcdef", each(none, some(99), some(-1)))
  expect made.picture.width == width and made.picture.height() == height
  expect made.repeat is none and made.check().linked == 0
}

test "a tile can hold values that own memory, or that don't equal themselves" {
  words = grow_from_tile(wall(20, 1), four_to_seven(), Grid.filled_by(6, 1, (x, _) => "word {x}"))
  expect words.picture.rows[0][0] == "word 5"

  floats = grow_from_tile(box(300.0), four_to_seven(), Grid.from_rows([[0.0 / 0.0, -0.0, 0.0]]))
  cells = floats.picture.rows[0]
  expect floats.links(0).all(link => cells[link.left].bits() == cells[link.right].bits())
}

// The column of the tile that cell x shows, found by following the rules back to home.
fn plain_column(links: [Link], x: Int, tile_width: Int, repeat: Int, anchor: Int) -> Int {
  nearest_first = links.sorted_by(link => ((link.x - anchor).abs(), link.x))
  home = nearest_first.first() else return x % repeat * tile_width / repeat
  var cell = x
  while cell >= home.right {
    cell = links.first_where(link => link.right == cell)?.left else (cell - 1)
  }

  while cell < home.left {
    cell = links.first_where(link => link.left == cell)?.right else (cell + 1)
  }

  (cell - home.left) * tile_width / (home.right - home.left)
}

// The comfortable range is 1 to 11 cells.
fn wide_range() -> Viewing { Viewing(1.0, min_separation: 1.0, max_separation: 11.0) }

type Width = Int where 1 <= it <= 50
type TileSide = Int where 1 <= it <= 16

test "any scene has a strip's geometry, and the values that the rules give" (
  width: Width,
  tile_width: TileSide,
  tile_height: TileSide,
  column: u8?,
  seed: Int,
) {
  viewing = each(four_to_seven(), wide_range())
  depths = rough_scene(viewing, width, overshoot: each(0, 2), seed)
  tile = Grid.filled_by(tile_width, tile_height, (x, y) => (x, y))
  anchor = column.map(x => Int(x) % width)
  made = grow_from_tile(depths, viewing, tile, anchor)

  from_strip = grow(depths, viewing, tile)
  expect made.separations.rows == from_strip.separations.rows
  expect made.compression.map(report => "{report}")
    == from_strip.compression.map(report => "{report}")

  repeat = from_strip.separations.rows.flat_map(row => row).max() else panic("it has cells")
  expect made.repeat == repeat
  for y, row in made.picture.rows {
    links = from_strip.links(y)
    expect made.links(y) == links and links.all(link => row[link.left] == row[link.right])
    expect row.all(cell => cell.1 == y * tile_width / repeat % tile_height)
    expect row.map(cell => cell.0) == List.filled_by(
      width,
      x => plain_column(links, x, tile_width, repeat, anchor else (width / 2)),
    )
  }
}

test "within a link the tile's columns start again once, unless only one of them is left" (
  width: Width,
  tile_width: TileSide,
  column: u8,
  seed: Int,
) {
  viewing = each(four_to_seven(), wide_range())
  depths = rough_scene(viewing, width, overshoot: 0, seed)
  made =
    grow_from_tile(depths, viewing, Grid.filled_by(tile_width, 1, (x, _) => x), Int(column) % width)
  for y, row in made.picture.rows {
    for link in made.links(y) {
      cells = row[link.left..link.right + 1]
      restarts = List.filled_by(cells.size - 1, i => i).count(i => cells[i + 1] < cells[i])
      expect restarts == if cells.all(cell => cell == cells[0]) { 0 } else { 1 }
    }
  }
}

// A square tile with rows of dots. Its grain adds from 0 to `grain` to each cell.
fn dots(side: Size, across: Int, grain: Int) -> Grid<Int> {
  var rng = random.new(1)
  pitch = side / across
  Grid.filled_by(side, side, (x, y) => {
    is_dot = F64(x % pitch - pitch / 2).hypot(F64(y % pitch - pitch / 2)) < F64(pitch) / 3.0
    (if is_dot { 200 } else { 0 }) + rng.below(grain + 1)
  })
}

// The comfortable separations at which all of a picture's dots line up, whatever its grain.
fn lines_up_at(made: Stereogram<Int>) -> List<Int> {
  rows = made.picture.map(shade => shade >= 200).rows
  List.filled_by(made.viewing.widest + 1, cells => cells).filter(cells => {
    cells >= made.viewing.narrowest and rows.all(row => row[cells..] == row[..row.size - cells])
  })
}

test "five dots across make a false surface, and grain only hides it from the check" {
  (grain, recovered) = each((0, 0), (3, 166_000))
  made = grow_from_tile(wall(960, 200), Viewing(cell_width: 0.265), dots(130, 5, grain))
  expect lines_up_at(made) == [104, 130] and made.viewing.depth_at(104.0).round() == 389.0

  check = made.check()
  expect check.linked == 166_000 and check.recovered == recovered
}

test "two dots across can make one too, and one dot across doesn't" {
  (across, expected) = each((2, [88, 132][..]), (1, [88][..]))
  depths = Grid.filled_by(400, 88, (_, _) => 294.0)
  made = grow_from_tile(depths, Viewing(cell_width: 0.265), dots(88, across, grain: 3))
  expect lines_up_at(made) == expected
}
