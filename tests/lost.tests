// Tests whether the check says that a shape is lost, with only what a caller can see.
import stereogram { Grid, Viewing, estimate_depth, grow, grow_from_tile, letters }
import ./helpers { a_to_z, box_row, shape_row, terminal, wall_row }

const warning = "; the depths differ, but the picture shows no shape"

// Expects a strip to read back every linked point, and a tile to give the same yes or no.
fn expect_check(rows: List<List<F64>>, linked: Int, is_lost: Bool) {
  (depths, viewing, texture) = (Grid.from_rows(rows), terminal(), a_to_z())
  counts = "{linked} of {linked} linked points read back, with 0 phantoms"
  check = grow(depths, viewing, texture).check()
  expect "{check}" == counts + if is_lost { warning } else { "" }
  expect check.is_lost == is_lost
  expect grow_from_tile(depths, viewing, texture).check().is_lost == is_lost
}

test "a box that's too shallow for a whole cell is lost" {
  expect_check([box_row(410.0, 460.0)], linked: 46, is_lost: true)
  expect_check([box_row(0.0, 1.0)], linked: 49, is_lost: true)
  expect_check([box_row(400.0, 460.0)], linked: 45, is_lost: false)
}

test "a shape at the side is lost unless one of its points is linked" {
  expect_check([shape_row(350.0, 440.0, 0, 6)], linked: 46, is_lost: true)
  expect_check([shape_row(350.0, 440.0, 0, 7)], linked: 46, is_lost: false)
}

test "in pixels, a shape at the side that leaves the picture of a bare wall is lost" {
  (viewing, strip) = (Viewing(cell_width: 0.265), Grid.filled_by(140, 1, (x, _) => x))
  made = grow(Grid.from_rows([shape_row(350.0, 440.0, 10, 40, width: 960)]), viewing, strip)
  bare = grow(Grid.from_rows([wall_row(440.0, width: 960)]), viewing, strip)
  expect made.picture.rows == bare.picture.rows
  expect "{bare.check()}" == "849 of 849 linked points read back, with 0 phantoms"
  expect "{made.check()}" == "{bare.check()}{warning}"
}

test "one shape can go missing unreported while another shows" {
  expect_check([shape_row(350.0, 440.0, 0, 6), box_row(350.0, 440.0)], linked: 90, is_lost: false)
}

test "flat rows at different depths are a shape" {
  expect_check([wall_row(350.0), wall_row(440.0)], linked: 94, is_lost: false)
  expect_check([wall_row(410.0), wall_row(460.0)], linked: 92, is_lost: true)
}

test "a shape in a picture with no links is lost" {
  expect_check([shape_row(350.0, 440.0, 3, 7, width: 10)], linked: 0, is_lost: true)
}

test "a bare wall or a grid with no cells has no shape to lose" {
  expect_check([wall_row(440.0, width: 10)], linked: 0, is_lost: false)
  expect_check([wall_row(440.0)], linked: 46, is_lost: false)
  expect_check([], linked: 0, is_lost: false)
  expect_check([[], []], linked: 0, is_lost: false)
}

// Some of these are drawn alike, some have to be compressed, and the two zeros are equal.
const levels: List<F64> = [
  440.0,
  440.000_000_001,
  410.0,
  460.0,
  400.0,
  350.0,
  0.0,
  -0.0,
  1.0,
  -400.0,
  F64.infinity(),
]

type Level = Int where 0 <= it < levels.size
type Width = Int where 0 <= it <= 40
type Height = Int where 0 <= it <= 3

// A run of cells in one row, at one depth.
data Patch { level: Level, y: Height, start: Width, length: Width }

data Scene { width: Width, height: Height, wall: Level, patches: List<Patch> }

fn Scene.depths(self) -> Grid<F64> {
  Grid.filled_by(@width, @height, (x, y) => {
    patch = @patches.last_where(patch => patch.y == y and 0 <= x - patch.start < patch.length)
    levels[patch?.level else @wall]
  })
}

fn has_two_depths(cells: [F64]) -> Bool { cells.any(a => cells.any(b => a != b)) }

test "in any scene, the check says lost exactly when depths differ and linked separations don't" (
  scene: Scene,
) {
  (depths, viewing) = (scene.depths(), Viewing(cell_width: each(2.1, 7.0)))
  texture = letters(each("a", "abcdefghijklmnopqrstuvwxyz"))
  made = each(grow(depths, viewing, texture), grow_from_tile(depths, viewing, texture))
  var separations = Set<Int>()
  for y in 0..depths.height() {
    separations.extend(made.links(y).map(link => link.right - link.left))
  }

  is_lost = has_two_depths(depths.rows.join([])) and separations.size < 2
  check = made.check()
  expect check.is_lost == is_lost and "{check}".ends_with(warning) == is_lost
}

// This goes by the picture alone, and not by the links.
test "if a viewer can see only one depth of several, the check says so" (scene: Scene) {
  (depths, viewing) = (scene.depths(), Viewing(cell_width: each(2.1, 7.0)))
  made = grow(depths, viewing, a_to_z())
  seen = estimate_depth(made.picture, viewing).rows.flat_map(row => row.filter_map(depth => depth))
  expect "{made.check()}".ends_with(warning)
    == (has_two_depths(depths.rows.join([])) and not has_two_depths(seen))
}
