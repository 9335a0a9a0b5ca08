// Tests the counts that the check gives, with only what a caller can see.
import stereogram { Check, Grid, Stereogram, estimate_depth, grow, letters }
import ./helpers { Shade, WildDepth, block, box_row, five_to_eight, row_of, terminal }

test "the check shows that a strip of one value hides nothing" {
  check = grow(block(250.0, 500.0), five_to_eight(), letters("a")).check()
  expect check.linked == 63 and check.recovered == 0 and check.phantoms > 0
}

test "a linked point that's misread is neither recovered nor a phantom" {
  // drawn   88888888855588888888
  // linked  ....oooo.ooo..oo....
  // read    ...66555555555585...
  depths = Grid.filled_by(20, 1, (x, _) => if 9 <= x < 12 { 250.0 } else { 500.0 })
  made = grow(depths, five_to_eight(), letters("aab"))
  expect made.check() == Check { linked: 9, recovered: 4, phantoms: 5 }
  expect "{made.check()}" == "4 of 9 linked points read back, with 5 phantoms"
}

test "one phantom is reported in the singular" {
  made = grow(Grid.from_rows([box_row(400.0, 440.0)]), terminal(), letters("abcdefgh"))
  expect "{made.check()}" == "45 of 45 linked points read back, with 1 phantom"
}

test "a picture with no rows can be checked, however wide it is" {
  made = grow(Grid.filled_by(1 << 56, 0, (_, _) => 300.0), five_to_eight(), letters("abcdefghi"))
  expect made.check() == Check { linked: 0, recovered: 0, phantoms: 0 }
}

// Counts from what any caller can see: the links, and the depths that the picture shows.
fn plain_check(given: [F64], made: Stereogram<Int>) -> Check {
  var linked = 0, recovered = 0, phantoms = 0, separations = Set<Int>()
  for y, row in estimate_depth(made.picture, made.viewing).rows {
    for x, guess in row {
      match made.links(y).first_where(link => link.x == x) {
        some(link) => {
          linked += 1
          separations.add(link.right - link.left)
          if guess == made.viewing.depth_at(F64(link.right - link.left)) { recovered += 1 }
        }
        none => if guess is not none { phantoms += 1 }
      }
    }
  }

  Check {
    linked,
    recovered,
    phantoms,
    is_lost: given.min() != given.max() and separations.size < 2,
  }
}

test "the check agrees with a plain count, however poor the strip" (
  surfaces: List<(WildDepth, u8)>,
  shades: List<Shade>,
) {
  row = row_of(surfaces, longest: 12).map(depth => F64(depth))
  strip = Grid.filled_by(shades.size + 1, 1, (x, _) => Int(shades.get(x) else 0))
  made = grow(Grid.from_rows([row, row.reversed()]), five_to_eight(), strip)
  expect made.check() == plain_check(row, made)
}
