// Tests guides, with only what a caller can see.
import stereogram { Grid, GuideProblem, Stereogram, Viewing, grow, grow_from_tile, letters }

// The comfortable range is 4 to 7 cells. A depth of 600 needs 6, and one of 300 needs 4.
fn coarse() -> Viewing {
  Viewing(5.0, distance: 600.0, eye_gap: 60.0, min_separation: 20.0, max_separation: 35.0)
}

fn wall(width: Size, height: Size = 1) -> Grid<F64> {
  Grid.filled_by(width, height, (_, _) => 600.0)
}

fn box(depth: F64) -> Grid<F64> {
  Grid.filled_by(30, 1, (x, _) => if 11 <= x <= 18 { depth } else { 600.0 })
}

// Each test that calls this runs with a strip, and again with a tile.
fn grown(depths: Grid<F64>) -> Stereogram<Char> {
  texture = letters("abcdefgh")
  if each(true, false) {
    grow(depths, coarse(), texture)
  } else {
    grow_from_tile(depths, coarse(), texture)
  }
}

fn guide(depths: Grid<F64>, size: Int = 1) -> Text { grown(depths).guide('O', '.', size).to_text() }

expect grown(wall(20)).guide('O', '.').to_text() == "......O.....O......."

test "marks are squares, with at least one blank between them" {
  expect guide(wall(20), size: 2) == "......OO....OO......\n......OO....OO......"
  expect guide(wall(20), size: 5).lines() == List.filled(5, "....OOOOO.OOOOO.....")
}

test "by default the marks are spaced as the background, whichever row it's in" {
  expect guide(box(300.0)) == "...........O.....O............"
  expect guide(Grid.filled_by(12, 3, (_, y) => if y == 1 { 600.0 } else { 300.0 }))
    == "..O.....O..."
}

test "the background is measured after compression" {
  made = grown(box(0.0))
  expect made.separations.rows[0][10..12] == [7, 4] and made.compression?.relief_kept() == 0.5
  expect made.guide('O', '.').to_text() == "...........O......O..........."
}

test "the widest point sets the spacing even if it has no link" {
  expect guide(Grid.filled_by(12, 1, (x, _) => if x == 0 { 600.0 } else { 300.0 }))
    == "..O.....O..."
}

test "marks may reach both edges, but no further" {
  expect guide(wall(7)) == "O.....O"
  expect guide(wall(7), size: 2) fails GuideProblem.marks_would_not_fit(8, 7)
  expect guide(wall(6)) fails GuideProblem.marks_would_not_fit(7, 6)
}

expect guide(wall(20), size: each(6, 7, Int.max_value())) fails GuideProblem.marks_would_touch(_, 6)
expect guide(wall(20), size: each(0, -1, Int.min_value())) fails GuideProblem.bad_size(_)

test "a picture with no cells has no guide" {
  (width, height) = each((20, 0), (0, 3), (0, 0), (1 << 56, 0))
  expect guide(wall(width, height)) fails GuideProblem.empty_picture
}

test "of several faults, an empty picture is reported first, and a narrow one last" {
  expect guide(wall(20, 0), size: 0) fails GuideProblem.empty_picture
  expect guide(wall(3), size: 0) fails GuideProblem.bad_size(0)
  expect guide(wall(3), size: 6) fails GuideProblem.marks_would_touch(6, 6)
}

test "a refusal says what's wrong" {
  expect "{GuideProblem.empty_picture}" == "the picture has no cells"
  expect "{GuideProblem.bad_size(0)}" == "a mark's size has to be at least 1, and not 0"
  expect "{GuideProblem.marks_would_touch(7, 6)}" == "marks of size 7 would touch at a spacing of 6"
  expect "{GuideProblem.marks_would_not_fit(8, 7)}"
    == "the marks need 8 columns, but the picture has 7"
}

test "a guide can hold values that own memory" {
  made = grow(wall(7), coarse(), Grid.filled_by(8, 1, (x, _) => "word {x}"))
  expect made.guide("mark", "-").to_text() == "mark-----mark"
}
