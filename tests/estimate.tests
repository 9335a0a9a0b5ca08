// Tests reading the depths back from a picture, with only what a caller can see.
import random
import stereogram { Grid, Stereogram, Viewing, estimate_depth, grow, letters, shuffled_strip }
import ./helpers {
  MildDepth, Shade, WildDepth, block, five_to_eight, in_millimeters, ranging, rough_scene, row_of,
}

test "the block can be read back from the picture alone, apart from what it hides" {
  made = grow(block(250.0, 500.0), five_to_eight(), letters("abcdefghi"))
  depths = estimate_depth(letters(made.picture.to_text()), five_to_eight())
  expect depths.rows[1][9..21].map(in_millimeters).join(" ")
    == "571 571 ? 250 250 250 250 250 250 ? ? 571"

  expect made.estimate_depth().rows == depths.rows
  expect "{made.check()}" == "63 of 63 linked points read back, with 0 phantoms"
}

test "a stereogram's own estimate undoes its compression" {
  made = grow(block(125.0, 2000.0), five_to_eight(), letters("abcdefghi"))
  row = made.estimate_depth().rows[1]
  expect [5, 14].map(x => in_millimeters(row[x])) == ["2000", "125"]
}

test "undoing a compression brings back a point in front of the picture" {
  near = each(-499, -460, -100, -1)
  row = grow(block(F64(near), 500.0), five_to_eight(), letters("abcdefghi"))
    .estimate_depth().rows[1]
  expect [5, 14].map(x => in_millimeters(row[x])) == ["500", "{near}"]
}

fn all_in_millimeters(depths: Grid<F64?>) -> List<Text> {
  depths.rows.flat_map(row => row.map(in_millimeters))
}

test "after a compression, the estimate still has only the picture to go by" {
  made = grow(block(125.0, 2000.0), five_to_eight(), letters(each("a", "ab", "abcab", "abcdefghi")))
  expect made.compression is not none

  // These are the depths before compression that 5, 6, 7 and 8 cells stand for.
  given = Map.of_pairs([("250", "125"), ("333", "333"), ("438", "750"), ("571", "2000")])
  seen = all_in_millimeters(estimate_depth(made.picture, five_to_eight()))
  expect all_in_millimeters(made.estimate_depth()) == seen.map(mm => "{given.get(mm) else mm}")
  expect seen.has("?")
}

test "a flat wall is never read as another depth, however poor the strip" (
  depth: MildDepth,
  shades: List<Shade>,
) {
  strip = Grid.filled_by(shades.size + 1, 2, (x, y) => Int(shades.get(x + y) else 0))
  made = grow(Grid.filled_by(30, 3, (_, _) => F64(depth)), five_to_eight(), strip)
  for y, row in made.estimate_depth().rows {
    for link in made.links(y) {
      expect row[link.x] is none
        or row[link.x] == five_to_eight().depth_at(F64(link.right - link.left))
    }
  }
}

test "any scene reads back exactly, if the strip is wide and repeats nothing" (
  surfaces: List<(WildDepth, u8)>,
  spare_columns: u8,
) {
  row = row_of(surfaces, longest: 12).map(depth => F64(depth))
  strip = Grid.filled_by(five_to_eight().widest + 1 + Int(spare_columns) % 4, 1, (x, _) => x)
  check = grow(Grid.from_rows([row, row.reversed()]), five_to_eight(), strip).check()
  expect check.recovered == check.linked and check.phantoms == 0
}

// Whether each linked point reads back as the depth that it shows, and no other point has a depth.
fn reads_back(made: Stereogram<Int>) -> Bool {
  for y, row in estimate_depth(made.picture, made.viewing).rows {
    var expected = List<F64?>.filled(row.size, none)
    for link in made.links(y) {
      expected[link.x] = made.viewing.depth_at(F64(link.right - link.left))
    }

    if row != expected { return false }
  }

  true
}

fn good_strip(viewing: Viewing, spare_columns: Size, seed: Int) -> Grid<Int> {
  shuffled_strip(List.filled_by(viewing.widest + 1 + spare_columns, n => n), height: 2, seed)
}

type Narrowest = Int where 2 <= it <= 40

test "a good strip reads back exactly in any viewing" (
  narrowest: Narrowest,
  extra_cells: u8,
  spare_columns: u8,
  seed: Int,
) {
  viewing =
    ranging(narrowest, each(2 * narrowest - 1, narrowest + 1 + extra_cells % (narrowest - 1)))

  depths = rough_scene(viewing, width: 4 * viewing.widest, overshoot: each(0, 3), seed)
  made = grow(depths, viewing, good_strip(viewing, Size(spare_columns % 4), seed))
  check = made.check()
  expect reads_back(made)
  expect check.linked > 0 and check.recovered == check.linked and check.phantoms == 0
}

test "a good strip reads back exactly with the default range, in pixels and in letters" {
  viewing = Viewing(cell_width: each(0.1, 0.265, 1.0, 2.1, 7.0))
  depths = Grid.filled_by(3 * viewing.widest, 2, (x, _) => {
    if x / (viewing.widest / 2) % 3 == 1 { 200.0 } else { 500.0 + 400.0 * (F64(x) / 20.0).sin() }
  })

  expect reads_back(grow(depths, viewing, good_strip(viewing, 0, seed: 1)))
}

test "in a range that reaches twice its narrowest, a near wall could as well be a far one" {
  viewing = ranging(5, 10)
  wall = Grid.filled_by(40, 1, (_, _) => viewing.nearest_depth())
  expect not reads_back(grow(wall, viewing, good_strip(viewing, 0, seed: 1)))
}

test "in such a range, a near wall below a far one is read as more of the far one" {
  viewing = ranging(5, 10)
  walls = Grid.filled_by(40, 4, (_, y) => viewing.depth_at(if y == 0 { 10.0 } else { 5.0 }))
  made = grow(walls, viewing, good_strip(viewing, 0, seed: 1))
  expect made.estimate_depth().rows[3][20] == viewing.farthest_depth()
  expect made.check().recovered < made.check().linked / 2
}

test "a narrow strip repeats where nothing is linked" {
  viewing = ranging(5, 9)
  wall = Grid.filled_by(40, 1, (_, _) => viewing.farthest_depth())
  expect not reads_back(grow(wall, viewing, Grid.filled_by(each(3, 6), 1, (x, _) => x)))
}

// The misses are on the rim, where a separation lasts too few cells to stand out from chance.
test "a dome can be read from random dots, and better with more shades" {
  (shades, percent) = each((2, 94), (4, 97), (16, 99))
  viewing = Viewing(cell_width: 0.5)
  depths = Grid.filled_by(300, 100, (x, y) => {
    height = 45.0 * 45.0 - F64((x - 150) * (x - 150) + (y - 50) * (y - 50))
    600.0 - 4.0 * max(height, 0.0).sqrt()
  })

  var rng = random.new(1)
  check = grow(depths, viewing, Grid.filled_by(100, 100, (_, _) => rng.below(shades))).check()
  expect check.linked > 20_000 and 100 * check.recovered >= percent * check.linked
}
