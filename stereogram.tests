import random
import tasks
import ./tests/helpers { five_to_eight, ranging, rough_scene, row_of }

test "the example in README.md prints what's shown there" {
  depths = Grid.filled_by(60, 6, (x, y) => if 20 <= x < 40 and 1 <= y < 5 { 350.0 } else { 440.0 })
  strip = shuffled_strip("abcdefghijklmnopqrstuvwxyz".char_list(), height: 6, seed: 1)
  made = grow(depths, Viewing(cell_width: 2.1), strip)
  expect made.picture.to_text() == """
    ugtmfclkeaqzixugtmfclkeaqzixugtmfclkeaqzixugtmfclkeaqzixugtm
    byostgcnmkxzeqbyostgcnmkxzbyostgcnmkxzbyostgcnpdmkxzbyostgcn
    icybsalehqogmuicybsalehqogicybsalehqogicybsalekrhqogicybsale
    sbktcmfuzodpjysbktcmfuzodpsbktcmfuzodpsbktcmfuenzodpsbktcmfu
    tqioaspnuxdwjktqioaspnuxdwtqioaspnuxdwtqioaspnlyuxdwtqioaspn
    mwktpseghaqrfomwktpseghaqrfomwktpseghaqrfomwktpseghaqrfomwkt
    """

  expect made.compression is none
  expect "{made.check()}" == "268 of 268 linked points read back, with 0 phantoms"

  on_box = made.guide('O', ' ', size: 2, depth: 350.0)
  stacked = Grid.from_rows(on_box.rows + made.picture.rows)
  expect stacked.height() == 8 and stacked.to_text().lines()[0].trim() == "OO          OO"
}

test "letters are counted in Chars, and print as they were read" {
  grid = letters("añb\n★ c\n")
  expect grid.width == 3 and grid.height() == 2
  expect grid.to_text() == "añb\n★ c"
}

expect letters("").height() == 0
expect letters("abc\nabc\nab") fails UnevenRows { row: 2, size: 2, expected: 3 }

// A block in the middle row, in front of a wall.
fn block(near: F64, far: F64) -> Grid<F64> {
  Grid.filled_by(30, 3, (x, y) => if y == 1 and 12 <= x < 18 { near } else { far })
}

// A depth to the nearest millimeter, or a question mark if there's none.
fn in_millimeters(depth: F64?) -> Text { depth.map(mm => mm.to_fixed(0)) else "?" }

fn all_in_millimeters(depths: Grid<F64?>) -> List<Text> {
  depths.rows.flat_map(row => row.map(in_millimeters))
}

test "a block shortens the repeat, and the strip's rows take turns" {
  // These depths need 5 cells and 7.5, which rounds to 8.
  made = grow(block(250.0, 500.0), five_to_eight(), letters("abcdefghijkl\nABCDEFGHIJKL"))
  expect made.compression is none
  expect made.picture.to_text() == """
    abcdefghabcdefghabcdefghabcdef
    ABCDEFGHABCDEFGCDEFGCIJKDEFGCI
    abcdefghabcdefghabcdefghabcdef
    """

  hidden = List.filled_by(22, i => i + 4).filter(x => not made.links(1).any(link => link.x == x))
  expect hidden == [11, 18, 19]  // The block's separation is odd, so its shadows differ by one.
}

test "a wall that needs exactly the widest comfortable separation is left where it is" {
  wall = Grid.filled_by(40, 1, (_, _) => 550.0)  // This needs 33 mm, which is 15 cells.
  made = grow(wall, Viewing(cell_width: 2.2, max_separation: 33.0), letters("abcdefghijklmnop"))
  expect made.compression is none and made.separations.rows[0].all(cells => cells == 15)
}

test "depths from the picture itself to the horizon are compressed" {
  made = grow(block(0.0, F64.infinity()), five_to_eight(), letters("abcdefghi"))
  expect made.compression?.too_near == 6 and made.compression?.too_far == 84
  expect made.compression?.relief_kept() == 0.2
  expect made.separations.rows[1][11..13] == [8, 5]
}

test "one stray point can flatten the rest, and the report shows it" {
  scene = block(250.0, 500.0)
  depths =
    Grid.filled_by(30, 3, (x, y) => if x == 0 and y == 0 { -490.0 } else { scene.rows[y][x] })
  made = grow(depths, five_to_eight(), letters("abcdefghi"))
  expect made.separations.rows[1].all(cells => cells == 8)
  expect made.compression is some(report) and report.too_near == 1 and report.relief_kept() < 0.01
}

test "a strip can hold values that own memory, or that don't equal themselves" {
  words = grow(block(250.0, 500.0), five_to_eight(), Grid.filled_by(9, 1, (x, _) => "word {x}"))
  expect words.picture.rows[0][10] == "word 2"

  floats = grow(block(250.0, 500.0), five_to_eight(), Grid.from_rows([[0.0 / 0.0, -0.0, 0.0]]))
  cells = floats.picture.rows[1]
  expect floats.links(1).all(link => cells[link.left].bits() == cells[link.right].bits())
}

test "a picture that's too small for any link is plain texture" {
  (width, height) = each((0, 0), (0, 2), (4, 0), (4, 2))
  made = grow(Grid.filled_by(width, height, (_, _) => 300.0), five_to_eight(), letters("abcdef"))
  expect made.picture.width == width
  expect made.picture.rows == Grid.filled_by(width, height, (x, _) => Char("abcdef"[x])).rows
}

test "a picture with no rows can be checked, however wide it is" {
  made = grow(Grid.filled_by(1 << 56, 0, (_, _) => 300.0), five_to_eight(), letters("abcdefghi"))
  expect made.check() == Check { linked: 0, recovered: 0, phantoms: 0 }
}

test "a grid with no cells takes little memory in any call, whatever its shape and the viewing" (
  length: Size,
) {
  (width, height) = each((length, 0), (0, length % 100))
  viewing = Viewing(cell_width: each(7.0, 0.265, 0.000_02))
  tasks.isolated(limits: tasks.Limits { memory: 16 << 20 }, () => {
    made = grow(Grid.filled_by(width, height, (_, _) => 300.0), viewing, letters("abc"))
    expect made.check() == Check { linked: 0, recovered: 0, phantoms: 0 }
    expect made.picture.to_text().is_blank()
    for read in [made.estimate_depth(), estimate_depth(made.picture, viewing)] {
      expect read.width == width and read.height() == height
    }
  })
}

expect grow(block(250.0, 500.0), five_to_eight(), letters(each("", "\n"))) fails :empty_strip

expect grow(block(each(0.0 / 0.0, -500.0), 500.0), five_to_eight(), letters("a")) fails :bad_depth(
  12,
  1,
)

expect "{GrowProblem.bad_depth(12, 1)}"
  == "the depth in column 12 of row 1 isn't a place in front of the eyes"

test "the block can be read back from the picture alone, apart from what it hides" {
  made = grow(block(250.0, 500.0), five_to_eight(), letters("abcdefghi"))
  depths = estimate_depth(letters(made.picture.to_text()), five_to_eight())
  expect depths.rows[1][9..21].map(in_millimeters).join(" ")
    == "571 571 ? 250 250 250 250 250 250 ? ? 571"

  expect made.estimate_depth().rows == depths.rows
  expect "{made.check()}" == "63 of 63 linked points read back, with 0 phantoms"
}

test "a stereogram's own estimate undoes its compression" {
  made = grow(block(125.0, 2000.0), five_to_eight(), letters("abcdefghi"))
  row = made.estimate_depth().rows[1]
  expect [5, 14].map(x => in_millimeters(row[x])) == ["2000", "125"]
}

test "undoing a compression brings back a point in front of the picture" {
  near = each(-499, -460, -100, -1)
  row = grow(block(F64(near), 500.0), five_to_eight(), letters("abcdefghi"))
    .estimate_depth().rows[1]
  expect [5, 14].map(x => in_millimeters(row[x])) == ["500", "{near}"]
}

test "after a compression, the estimate still has only the picture to go by" {
  made = grow(block(125.0, 2000.0), five_to_eight(), letters(each("a", "ab", "abcab", "abcdefghi")))
  expect made.compression is not none

  // These are the depths before compression that 5, 6, 7 and 8 cells stand for.
  given = Map.of_pairs([("250", "125"), ("333", "333"), ("438", "750"), ("571", "2000")])
  seen = all_in_millimeters(estimate_depth(made.picture, five_to_eight()))
  expect all_in_millimeters(made.estimate_depth()) == seen.map(mm => "{given.get(mm) else mm}")
  expect seen.has("?")
}

test "the check shows that a strip of one value hides nothing" {
  check = grow(block(250.0, 500.0), five_to_eight(), letters("a")).check()
  expect check.linked == 63 and check.recovered == 0 and check.phantoms > 0
}

test "a linked point that's misread is neither recovered nor a phantom" {
  // drawn   88888888855588888888
  // linked  ....oooo.ooo..oo....
  // read    ...66555555555585...
  depths = Grid.filled_by(20, 1, (x, _) => if 9 <= x < 12 { 250.0 } else { 500.0 })
  made = grow(depths, five_to_eight(), letters("aab"))
  expect made.check() == Check { linked: 9, recovered: 4, phantoms: 5 }
  expect "{made.check()}" == "4 of 9 linked points read back, with 5 phantoms"
}

type Depth = Int where -400 <= it <= 3000

// Counts from what any caller can see: the links, and the depths that the picture shows.
fn plain_check(given: [F64], made: Stereogram<Int>) -> Check {
  var check = Check { linked: 0, recovered: 0, phantoms: 0 }, separations = Set<Int>()
  for y, row in estimate_depth(made.picture, made.viewing).rows {
    for x, guess in row {
      match made.links(y).first_where(link => link.x == x) {
        some(link) => {
          check.linked += 1
          separations.add(link.right - link.left)
          if guess == made.viewing.depth_at(F64(link.right - link.left)) { check.recovered += 1 }
        }
        none => if guess is not none { check.phantoms += 1 }
      }
    }
  }

  Check { ..check, is_lost: given.min() != given.max() and separations.size < 2 }
}

type Shade = Int where 0 <= it <= 2

test "the check agrees with a plain count, however poor the strip" (
  surfaces: List<(Depth, u8)>,
  shades: List<Shade>,
) {
  row = row_of(surfaces, longest: 12).map(depth => F64(depth))
  strip = Grid.filled_by(shades.size + 1, 1, (x, _) => Int(shades.get(x) else 0))
  made = grow(Grid.from_rows([row, row.reversed()]), five_to_eight(), strip)
  expect made.check() == plain_check(row, made)
}

test "a flat wall is never read as another depth, however poor the strip" (
  depth: MildDepth,
  shades: List<Shade>,
) {
  strip = Grid.filled_by(shades.size + 1, 2, (x, y) => Int(shades.get(x + y) else 0))
  made = grow(Grid.filled_by(30, 3, (_, _) => F64(depth)), five_to_eight(), strip)
  for y, row in made.estimate_depth().rows {
    for link in made.links(y) {
      expect row[link.x] is none
        or row[link.x] == five_to_eight().depth_at(F64(link.right - link.left))
    }
  }
}

test "any scene reads back exactly, if the strip is wide and repeats nothing" (
  surfaces: List<(Depth, u8)>,
  spare_columns: u8,
) {
  row = row_of(surfaces, longest: 12).map(depth => F64(depth))
  strip = Grid.filled_by(five_to_eight().widest + 1 + Int(spare_columns) % 4, 1, (x, _) => x)
  check = grow(Grid.from_rows([row, row.reversed()]), five_to_eight(), strip).check()
  expect check.recovered == check.linked and check.phantoms == 0
}

// Whether each linked point reads back as the depth that it shows, and no other point has a depth.
fn reads_back(made: Stereogram<Int>) -> Bool {
  for y, row in estimate_depth(made.picture, made.viewing).rows {
    var expected = List<F64?>.filled(row.size, none)
    for link in made.links(y) {
      expected[link.x] = made.viewing.depth_at(F64(link.right - link.left))
    }

    if row != expected { return false }
  }

  true
}

fn good_strip(viewing: Viewing, spare_columns: Size, seed: Int) -> Grid<Int> {
  shuffled_strip(List.filled_by(viewing.widest + 1 + spare_columns, n => n), height: 2, seed)
}

type Narrowest = Int where 2 <= it <= 40

test "a good strip reads back exactly in any viewing" (
  narrowest: Narrowest,
  extra_cells: u8,
  spare_columns: u8,
  seed: Int,
) {
  viewing =
    ranging(narrowest, each(2 * narrowest - 1, narrowest + 1 + extra_cells % (narrowest - 1)))

  depths = rough_scene(viewing, width: 4 * viewing.widest, overshoot: each(0, 3), seed)
  made = grow(depths, viewing, good_strip(viewing, Size(spare_columns % 4), seed))
  check = made.check()
  expect reads_back(made)
  expect check.linked > 0 and check.recovered == check.linked and check.phantoms == 0
}

test "a good strip reads back exactly with the default range, in pixels and in letters" {
  viewing = Viewing(cell_width: each(0.1, 0.265, 1.0, 2.1, 7.0))
  depths = Grid.filled_by(3 * viewing.widest, 2, (x, _) => {
    if x / (viewing.widest / 2) % 3 == 1 { 200.0 } else { 500.0 + 400.0 * (F64(x) / 20.0).sin() }
  })

  expect reads_back(grow(depths, viewing, good_strip(viewing, 0, seed: 1)))
}

test "in a range that reaches twice its narrowest, a near wall could as well be a far one" {
  viewing = ranging(5, 10)
  wall = Grid.filled_by(40, 1, (_, _) => viewing.nearest_depth())
  expect not reads_back(grow(wall, viewing, good_strip(viewing, 0, seed: 1)))
}

test "in such a range, a near wall below a far one is read as more of the far one" {
  viewing = ranging(5, 10)
  walls = Grid.filled_by(40, 4, (_, y) => viewing.depth_at(if y == 0 { 10.0 } else { 5.0 }))
  made = grow(walls, viewing, good_strip(viewing, 0, seed: 1))
  expect made.estimate_depth().rows[3][20] == viewing.farthest_depth()
  expect made.check().recovered < made.check().linked / 2
}

test "a narrow strip repeats where nothing is linked" {
  viewing = ranging(5, 9)
  wall = Grid.filled_by(40, 1, (_, _) => viewing.farthest_depth())
  expect not reads_back(grow(wall, viewing, Grid.filled_by(each(3, 6), 1, (x, _) => x)))
}

type MildDepth = Int where 240 <= it <= 600  // These need no compression.

test "of two depths, the nearer is never drawn farther" (row: List<Depth>, mild: List<MildDepth>) {
  depths = each(row.map(depth => F64(depth)), mild.map(depth => F64(depth)))
  drawn = grow(Grid.from_rows([depths]), five_to_eight(), letters("a")).separations.rows[0]
  order = List.filled_by(depths.size, x => x).sorted_by(x => depths[x])
  expect order.map(x => drawn[x]).is_sorted()
}

// The column in which the ray from an eye to point x crosses a plane at some depth. Eyes are in
// millimeters from their midpoint, and columns are as they're seen from there.
fn ray_column(row: [F64], x: Int, eye: F64, plane: F64) -> F64 {
  (distance, cell_width) = (five_to_eight().distance, five_to_eight().cell_width)
  across = F64(x) * cell_width * (distance + row[x]) / distance
  at_plane = eye + (across - eye) * (distance + plane) / (distance + row[x])
  at_plane * distance / (distance + plane) / cell_width
}

// By how many columns the rays from both eyes to point x miss every nearer point.
fn clearance(row: [F64], x: Int) -> F64 {
  var least = F64.infinity()
  for other, depth in row {
    if depth >= row[x] { continue }
    side = F64((other - x).sign())
    least = min(least, side * (F64(other) - ray_column(row, x, side * 30.0, depth)))
  }

  least
}

test "links agree with rays that are traced to the depths as they were given" (
  surfaces: List<(MildDepth, u8)>,
) {
  row = row_of(surfaces, longest: 12).map(depth => F64(depth))
  found = grow(Grid.from_rows([row]), five_to_eight(), letters("a")).links(0)
  for x in 0..row.size {
    (left, right) = (ray_column(row, x, -30.0, 0.0), ray_column(row, x, 30.0, 0.0))
    if found.first_where(link => link.x == x) is some(link) {
      expect clearance(row, x) > 0.0
      expect (F64(link.left) - left).abs() <= 0.751 and (F64(link.right) - right).abs() <= 0.751
    } else {
      // A miss by under a cell may be rounded to a hit.
      expect clearance(row, x) < 1.0 or left < 0.0 or right > F64(row.size - 1)
    }
  }
}

test "what's hidden is judged in the scene as it's drawn" {
  // As given, this block would hide 7 points on each side.
  made = grow(block(0.0, F64.infinity()), five_to_eight(), letters("abcdefghi"))
  hidden = List.filled_by(22, i => i + 4).filter(x => not made.links(1).any(link => link.x == x))
  expect hidden == [11, 18, 19]
}

// The misses are on the rim, where a separation lasts too few cells to stand out from chance.
test "a dome can be read from random dots, and better with more shades" {
  (shades, percent) = each((2, 94), (4, 97), (16, 99))
  viewing = Viewing(cell_width: 0.5)
  depths = Grid.filled_by(300, 100, (x, y) => {
    height = 45.0 * 45.0 - F64((x - 150) * (x - 150) + (y - 50) * (y - 50))
    600.0 - 4.0 * max(height, 0.0).sqrt()
  })

  var rng = random.new(1)
  check = grow(depths, viewing, Grid.filled_by(100, 100, (_, _) => rng.below(shades))).check()
  expect check.linked > 20_000 and 100 * check.recovered >= percent * check.linked
}

test "a shuffled strip has every value in each row, and its seed repeats it" {
  values = List.filled_by(20, n => n)
  strip = shuffled_strip(values, height: 3, seed: 7)
  expect strip.width == 20 and strip.rows.map(row => row.sorted()) == [values, values, values]
  expect strip.rows[0] != strip.rows[1]
  expect strip.rows == shuffled_strip(values, height: 3, seed: 7).rows
  expect strip.rows != shuffled_strip(values, height: 3, seed: 8).rows
}
