// Tests guides, with only what a caller can see.
import stereogram { Grid, GuideProblem, Stereogram, Viewing, grow, grow_from_tile, letters }
import ./helpers { box, four_to_seven, wall }

fn flat(depth: F64) -> Grid<F64> { Grid.filled_by(20, 1, (_, _) => depth) }

// Each test that calls this runs with a strip, and again with a tile.
fn grown(depths: Grid<F64>) -> Stereogram<Char> {
  texture = letters("abcdefgh")
  if each(true, false) {
    grow(depths, four_to_seven(), texture)
  } else {
    grow_from_tile(depths, four_to_seven(), texture)
  }
}

fn guide(depths: Grid<F64>, size: Int = 1, depth: F64? = none) -> Text {
  grown(depths).guide('O', '.', size, depth).to_text()
}

expect grown(wall(20)).guide('O', '.').to_text() == "......O.....O......."

test "marks are squares, with at least one blank between them" {
  expect guide(wall(20), size: 2) == "......OO....OO......\n......OO....OO......"
  expect guide(wall(20), size: 5).lines() == List.filled(5, "....OOOOO.OOOOO.....")
}

test "by default the marks are spaced as the background, whichever row it's in" {
  expect guide(box(300.0)) == "...........O.....O............"
  expect guide(Grid.filled_by(12, 3, (_, y) => if y == 1 { 600.0 } else { 300.0 }))
    == "..O.....O..."
}

test "the background is measured after compression" {
  made = grown(box(0.0))
  expect made.separations.rows[0][10..12] == [7, 4] and made.compression?.relief_kept() == 0.5
  expect made.guide('O', '.').to_text() == "...........O......O..........."
}

test "the widest point sets the spacing even if it has no link" {
  expect guide(Grid.filled_by(12, 1, (x, _) => if x == 0 { 600.0 } else { 300.0 }))
    == "..O.....O..."
}

test "a depth sets the spacing, whether or not it's in the scene" {
  expect guide(wall(20), depth: 800.0) == "......O......O......"
  expect guide(box(300.0), depth: 600.0) == "...........O.....O............"
  expect guide(box(300.0), depth: 300.0) == "............O...O............."
  expect guide(box(300.0), depth: 450.0) == "............O....O............"
}

test "a depth is squeezed along with the scene" {
  expect guide(box(0.0), depth: 600.0) == "...........O......O..........."
  expect guide(box(0.0), depth: 300.0) == "...........O.....O............"
  expect guide(box(0.0), depth: 0.0) == "............O...O............."
}

test "a depth beyond a squeezed scene is accepted as long as it rounds into the range" {
  // These need -0.9 cells and 6.9, which are squeezed to 3.55 and 7.45.
  expect guide(box(0.0), depth: -42.0) == "............O...O............."
  expect guide(box(0.0), depth: 812.0) == "...........O......O..........."

  // These need -1.1 and 7.1.
  expect guide(box(0.0), depth: -50.0) fails GuideProblem.uncomfortable_depth(3, 4, 7)
  expect guide(box(0.0), depth: 870.0) fails GuideProblem.uncomfortable_depth(8, 4, 7)
}

test "a depth is moved along with a flat scene, and isn't flattened onto it" {
  // The scene is moved from 0 cells to 4, and a depth of 120 needs 2.
  expect guide(flat(0.0), depth: 0.0) == ".......O...O........"
  expect guide(flat(0.0), depth: 120.0) == "......O.....O......."

  // This one is moved from 12 cells to 7, and a depth of 3000 needs 10.
  expect guide(flat(F64.infinity()), depth: F64.infinity()) == "......O......O......"
  expect guide(flat(F64.infinity()), depth: 3000.0) == ".......O....O......."
}

test "a depth is refused if its spacing wouldn't be comfortable" {
  expect guide(wall(20), depth: 200.0) fails GuideProblem.uncomfortable_depth(3, 4, 7)
  expect guide(wall(20), depth: 1200.0) fails GuideProblem.uncomfortable_depth(8, 4, 7)
  expect guide(wall(20), depth: F64.infinity()) fails GuideProblem.uncomfortable_depth(12, 4, 7)
  expect guide(wall(20), depth: -300.0) fails GuideProblem.uncomfortable_depth(-12, 4, 7)

  // It would be comfortable as it's given, but it's moved with the scene.
  expect guide(flat(0.0), depth: 600.0) fails GuideProblem.uncomfortable_depth(10, 4, 7)
}

test "a depth that's moved by millions of cells is refused without a panic" {
  viewing = Viewing(0.000_02)
  (scene, depth) = each((-280.0, F64.infinity()), (F64.infinity(), -280.0))
  made = grow(flat(scene), viewing, letters("a"))
  expect made.guide('O', '.', depth: depth) fails GuideProblem.uncomfortable_depth(_, _, _)
}

test "a depth that growing refuses is refused" {
  depth = each(0.0 / 0.0, -600.0, -599.9999, -F64.infinity())
  expect grow(flat(depth), four_to_seven(), letters("a")) fails :bad_depth(0, 0)
  expect guide(wall(20), depth: depth) fails GuideProblem.bad_depth
}

test "marks may reach both edges, but no further" {
  expect guide(wall(7)) == "O.....O"
  expect guide(wall(7), size: 2) fails GuideProblem.marks_would_not_fit(8, 7)
  expect guide(wall(6)) fails GuideProblem.marks_would_not_fit(7, 6)
}

expect guide(wall(20), size: each(6, 7, Int.max_value())) fails GuideProblem.marks_would_touch(_, 6)
expect guide(wall(20), size: each(0, -1, Int.min_value())) fails GuideProblem.bad_size(_)

test "a picture with no cells has no guide" {
  (width, height) = each((20, 0), (0, 3), (0, 0), (1 << 56, 0))
  expect guide(wall(width, height), depth: each(none, some(600.0))) fails GuideProblem.empty_picture
}

test "of several faults, an empty picture is reported first, and a narrow one last" {
  expect guide(wall(20, 0), size: 0, depth: -600.0) fails GuideProblem.empty_picture
  expect guide(wall(3), size: 0, depth: -600.0) fails GuideProblem.bad_size(0)
  expect guide(wall(3), size: 6, depth: -600.0) fails GuideProblem.bad_depth
  expect guide(wall(3), size: 6, depth: 200.0) fails GuideProblem.uncomfortable_depth(3, 4, 7)
  expect guide(wall(3), size: 6) fails GuideProblem.marks_would_touch(6, 6)
}

test "a refusal says what's wrong" {
  expect "{GuideProblem.empty_picture}" == "the picture has no cells"
  expect "{GuideProblem.bad_size(0)}" == "a mark's size has to be at least 1, and not 0"
  expect "{GuideProblem.bad_depth}" == "the depth isn't a place in front of the eyes"
  expect "{GuideProblem.uncomfortable_depth(3, 4, 7)}"
    == "the depth needs a spacing of 3, but only 4 to 7 is comfortable"
  expect "{GuideProblem.marks_would_touch(7, 6)}" == "marks of size 7 would touch at a spacing of 6"
  expect "{GuideProblem.marks_would_not_fit(8, 7)}"
    == "the marks need 8 columns, but the picture has 7"
}

test "a guide can hold values that own memory" {
  made = grow(wall(7), four_to_seven(), Grid.filled_by(8, 1, (x, _) => "word {x}"))
  expect made.guide("mark", "-").to_text() == "mark-----mark"
}

// Reads the spacing off a guide, after checking that it's two whole squares in the right place.
fn spacing_of(marks: Grid<Char>, width: Int, size: Int) -> Int {
  top = Grid.from_rows([marks.rows[0]]).to_text()
  [before, between, after] = top.split_text("O".repeat(size)) else panic("there aren't two marks")
  expect marks.width == width and marks.rows == List.filled(size, marks.rows[0])
  expect between.size > 0 and "{before}{between}{after}" == ".".repeat(width - 2 * size)
  expect 0 <= after.size - before.size <= 1
  size + between.size
}

type Depth = Int where -300 <= it <= 3000
type Depths = List<Depth> where 1 <= it.size <= 12
type MarkSize = Int where 1 <= it <= 8
type Width = Int where 1 <= it <= 20

fn stripes(depths: [Depth], width: Size) -> Grid<F64> {
  Grid.filled_by(width, depths.size, (_, y) => F64(depths[y]))
}

test "any depth in a scene has marks spaced as it's drawn, unless they'd touch or not fit" (
  depths: Depths,
  width: Width,
  size: MarkSize,
) {
  made = grown(stripes(depths, width))
  drawn = made.separations.rows.map(row => row[0])
  var cases = List.filled_by(depths.size, y => (some(F64(depths[y])), drawn[y]))
  cases.push((none, drawn.sorted()[drawn.size - 1]))
  for (depth, spacing) in cases {
    if size >= spacing {
      expect made.guide('O', '.', size, depth) fails GuideProblem.marks_would_touch(_, _)
    } else if spacing + size > width {
      expect made.guide('O', '.', size, depth) fails GuideProblem.marks_would_not_fit(_, _)
    } else {
      expect spacing_of(made.guide('O', '.', size, depth), width, size) == spacing
    }
  }
}

// The spacing in four_to_seven() before it's rounded, worked out in floats.
fn plain_spacing(scene: [Depth], depth: Depth, is_compressed: Bool) -> F64 {
  needed = (scene + [depth]).map(mm => 12.0 * F64(mm) / F64(mm + 600))
  (of_scene, of_depth) = (needed[..scene.size].sorted_by(cells => cells), needed[scene.size])
  (nearest, farthest) = (of_scene[0], of_scene[scene.size - 1])
  if not is_compressed { return of_depth }
  if farthest - nearest > 3.0 {
    return 4.0 + 3.0 * (of_depth - nearest) / (farthest - nearest)
  }

  of_depth + max(4.0 - nearest, 0.0) - max(farthest - 7.0, 0.0)
}

test "any other depth goes where plain geometry puts it, and is refused only outside the range" (
  scene: Depths,
  depth: Depth,
) {
  made = grown(stripes(scene, 20))
  spacing = spacing_of(made.guide('O', '.', depth: F64(depth)), 20, 1) catch GuideProblem(problem) {
    :uncomfortable_depth(needed, 4, 7) = problem else fail problem
    expect not (4 <= needed <= 7)
    needed
  }

  // The package works in 256ths of a cell, and a depth far beyond the scene magnifies that.
  expected = plain_spacing(scene, depth, made.compression is not none)
  expect (F64(spacing) - expected).abs() <= 0.54
}
