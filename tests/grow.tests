// Tests growing from a strip, with only what a caller can see.
import stereogram {
  Check, Grid, GrowProblem, Viewing, estimate_depth, grow, grow_from_tile, letters,
}
import tasks
import ./helpers {
  MildDepth, WildDepth, a_to_z, block, box_row, five_to_eight, row_of, shape_row, terminal, wall,
}

test "a block shortens the repeat, and the strip's rows take turns" {
  // These depths need 5 cells and 7.5, which rounds to 8.
  made = grow(block(250.0, 500.0), five_to_eight(), letters("abcdefghijkl\nABCDEFGHIJKL"))
  expect made.compression is none
  expect made.picture.to_text() == """
    abcdefghabcdefghabcdefghabcdef
    ABCDEFGHABCDEFGCDEFGCIJKDEFGCI
    abcdefghabcdefghabcdefghabcdef
    """

  hidden = List.filled_by(22, i => i + 4).filter(x => not made.links(1).any(link => link.x == x))
  expect hidden == [11, 18, 19]  // The block's separation is odd, so its shadows differ by one.
}

test "a wall that needs exactly the widest comfortable separation is left where it is" {
  wall = Grid.filled_by(40, 1, (_, _) => 550.0)  // This needs 33 mm, which is 15 cells.
  made = grow(wall, Viewing(cell_width: 2.2, max_separation: 33.0), letters("abcdefghijklmnop"))
  expect made.compression is none and made.separations.rows[0].all(cells => cells == 15)
}

test "depths from the picture itself to the horizon are compressed" {
  made = grow(block(0.0, F64.infinity()), five_to_eight(), letters("abcdefghi"))
  expect made.compression?.too_near == 6 and made.compression?.too_far == 84
  expect made.compression?.relief_kept() == 0.2
  expect made.separations.rows[1][11..13] == [8, 5]
}

test "one point that's too near moves the whole scene, which keeps its relief" {
  made = grow(Grid.from_rows([shape_row(200.0, 440.0, 30, 31)]), terminal(), a_to_z())
  expect made.separations.rows[0] == List.filled_by(60, x => if x == 30 { 11 } else { 16 })
  expect made.compression.map(report => "{report}")
    == "1 point was too near and 0 too far, so the scene was moved into range and keeps 100.0% of its relief"

  expect "{made.check()}" == "39 of 39 linked points read back, with 0 phantoms"
}

test "one stray point can flatten the rest, and the report shows it" {
  scene = block(250.0, 500.0)
  depths =
    Grid.filled_by(30, 3, (x, y) => if x == 0 and y == 0 { -490.0 } else { scene.rows[y][x] })
  made = grow(depths, five_to_eight(), letters("abcdefghi"))
  expect made.separations.rows[1].all(cells => cells == 8)
  expect made.compression is some(report) and report.too_near == 1 and report.relief_kept() < 0.01
}

test "a strip can hold values that own memory, or that don't equal themselves" {
  words = grow(block(250.0, 500.0), five_to_eight(), Grid.filled_by(9, 1, (x, _) => "word {x}"))
  expect words.picture.rows[0][10] == "word 2"

  floats = grow(block(250.0, 500.0), five_to_eight(), Grid.from_rows([[0.0 / 0.0, -0.0, 0.0]]))
  cells = floats.picture.rows[1]
  expect floats.links(1).all(link => cells[link.left].bits() == cells[link.right].bits())
}

test "a picture that's too small for any link is plain texture" {
  (width, height) = each((0, 0), (0, 2), (4, 0), (4, 2))
  made = grow(Grid.filled_by(width, height, (_, _) => 300.0), five_to_eight(), letters("abcdef"))
  expect made.picture.width == width
  expect made.picture.rows == Grid.filled_by(width, height, (x, _) => Char("abcdef"[x])).rows
}

test "a grid with no cells takes little memory in any call, whatever its shape and the viewing" (
  length: Size,
) {
  (width, height) = each((length, 0), (0, length % 100))
  viewing = Viewing(cell_width: each(7.0, 0.265, 0.000_02))
  tasks.isolated(limits: tasks.Limits { memory: 16 << 20 }, () => {
    made = grow(Grid.filled_by(width, height, (_, _) => 300.0), viewing, letters("abc"))
    expect made.check() == Check { linked: 0, recovered: 0, phantoms: 0 }
    expect made.picture.to_text().is_blank()
    for read in [made.estimate_depth(), estimate_depth(made.picture, viewing)] {
      expect read.width == width and read.height() == height
    }
  })
}

expect grow(block(250.0, 500.0), five_to_eight(), letters(each("", "\n"))) fails :empty_strip

test "a depth that isn't in front of the eyes is refused" {
  depths = block(each(0.0 / 0.0, -500.0), 500.0)
  expect grow(depths, five_to_eight(), letters("a")) fails :bad_depth(12, 1)
}

expect "{GrowProblem.bad_depth(12, 1)}"
  == "the depth in column 12 of row 1 isn't a place in front of the eyes"

test "an empty strip is refused before a bad depth, and even if the depths have no cells" {
  depths = each(Grid.from_rows([box_row(0.0 / 0.0, 440.0)]), wall(0, 0))
  expect grow(depths, terminal(), letters("")) fails :empty_strip
}

expect "{GrowProblem.empty_strip}" == "the strip has no cells"

test "of two bad depths, the first in reading order is refused, from a strip or a tile" {
  depths = Grid.from_rows([shape_row(-500.0, 440.0, 50, 51), shape_row(0.0 / 0.0, 440.0, 3, 4)])
  expect grow(depths, terminal(), a_to_z()) fails :bad_depth(50, 0)
  expect grow_from_tile(depths, terminal(), a_to_z()) fails GrowProblem.bad_depth(50, 0)
  expect "{GrowProblem.bad_depth(50, 0)}"
    == "the depth in column 50 of row 0 isn't a place in front of the eyes"
}

test "of two depths, the nearer is never drawn farther" (
  row: List<WildDepth>,
  mild: List<MildDepth>,
) {
  depths = each(row.map(depth => F64(depth)), mild.map(depth => F64(depth)))
  drawn = grow(Grid.from_rows([depths]), five_to_eight(), letters("a")).separations.rows[0]
  order = List.filled_by(depths.size, x => x).sorted_by(x => depths[x])
  expect order.map(x => drawn[x]).is_sorted()
}

// The column in which the ray from an eye to point x crosses a plane at some depth. Eyes are in
// millimeters from their midpoint, and columns are as they're seen from there.
fn ray_column(row: [F64], x: Int, eye: F64, plane: F64) -> F64 {
  (distance, cell_width) = (five_to_eight().distance, five_to_eight().cell_width)
  across = F64(x) * cell_width * (distance + row[x]) / distance
  at_plane = eye + (across - eye) * (distance + plane) / (distance + row[x])
  at_plane * distance / (distance + plane) / cell_width
}

// By how many columns the rays from both eyes to point x miss every nearer point.
fn clearance(row: [F64], x: Int) -> F64 {
  var least = F64.infinity()
  for other, depth in row {
    if depth >= row[x] { continue }
    side = F64((other - x).sign())
    least = min(least, side * (F64(other) - ray_column(row, x, side * 30.0, depth)))
  }

  least
}

test "links agree with rays that are traced to the depths as they were given" (
  surfaces: List<(MildDepth, u8)>,
) {
  row = row_of(surfaces, longest: 12).map(depth => F64(depth))
  found = grow(Grid.from_rows([row]), five_to_eight(), letters("a")).links(0)
  for x in 0..row.size {
    (left, right) = (ray_column(row, x, -30.0, 0.0), ray_column(row, x, 30.0, 0.0))
    if found.first_where(link => link.x == x) is some(link) {
      expect clearance(row, x) > 0.0
      expect (F64(link.left) - left).abs() <= 0.751 and (F64(link.right) - right).abs() <= 0.751
    } else {
      // A miss by under a cell may be rounded to a hit.
      expect clearance(row, x) < 1.0 or left < 0.0 or right > F64(row.size - 1)
    }
  }
}

test "what's hidden is judged in the scene as it's drawn" {
  // As given, this block would hide 7 points on each side.
  made = grow(block(0.0, F64.infinity()), five_to_eight(), letters("abcdefghi"))
  hidden = List.filled_by(22, i => i + 4).filter(x => not made.links(1).any(link => link.x == x))
  expect hidden == [11, 18, 19]
}
