import ./tests/helpers { row_of }

// Draws a row with an o for each point that has a link.
fn drawn(row: [Separation]) -> Text {
  linked = find_links(row).map(link => link.x)
  List.filled_by(row.size, x => if linked.has(x) { "o" } else { "." }).join("")
}

fn wall_with_post(wall: Separation, post: Separation, columns: [Int]) -> List<Separation> {
  List.filled_by(24, x => if columns.has(x) { post } else { wall })
}

test "a flat wall links every point whose cells are both in the picture" {
  expect find_links([3, 3, 3, 3, 3])
    == [Link { x: 1, left: 0, right: 3 }, Link { x: 2, left: 1, right: 4 }]
}

expect drawn([]) == ""
expect drawn([4, 4, 4, 4]) == "...."

test "a post hides some of the wall on each side" {
  expect drawn(wall_with_post(8, 4, [10, 11, 12])) == "....oooo..ooo..ooooo...."
  expect drawn(wall_with_post(8, 2, [11])) == "....oooo...o...ooooo...."
}

test "the back of a narrow slot is hidden, and the middle of a wide one isn't" {
  expect drawn(wall_with_post(4, 8, [10, 11, 12, 13])) == "..oooooooo....oooooooo.."
  expect drawn(wall_with_post(4, 8, [10, 11, 12, 13, 14])) == "..oooooooo..o..ooooooo.."
}

test "every second step in a slope costs a link, whichever way it leans" {
  slope: List<Separation> = List.filled_by(25, x => 2 + x / 5)
  expect drawn(slope) == ".ooooooooo.ooooooooo.o..."
  expect drawn(slope.reversed()) == "...oooooo.ooooooooo.oooo."
}

test "a post beyond the last line of sight hides nothing" {
  expect drawn([6, 6, 6, 6, 6, 6, 6, 6, 6, 6]) == "...oooo..."
  expect drawn([6, 6, 6, 6, 6, 6, 6, 6, 6, 1]) == "...oooo..."
}

// What follows traces rays through a real room, with eyes 30 cells apart and 200 from the picture.
// Positions are measured from the middle of the eyes.
type SmallSeparation = Int where 1 <= it <= 12

fn distance_from_eyes(separation: Int) -> F64 { 200.0 * 30.0 / (30.0 - F64(separation)) }

// How far the nearest miss is, in cells, as the ray from an eye to point x passes the nearer points
// on that eye's side. It's negative if one of them is in the way.
fn clearance(row: [Int], x: Int, eye: F64) -> F64 {
  distance = distance_from_eyes(row[x])
  across = F64(x) * distance / 200.0
  var least = F64.infinity()
  for other, separation in row {
    other_distance = distance_from_eyes(separation)
    if other_distance >= distance or F64(other - x) * eye < 0.0 { continue }
    ray_across = eye + (across - eye) * other_distance / distance
    ray_column = ray_across * 200.0 / other_distance
    least = min(least, if eye < 0.0 { ray_column - F64(other) } else { F64(other) - ray_column })
  }

  least
}

test "links agree with rays that are traced to each eye" (surfaces: List<(SmallSeparation, u8)>) {
  row = row_of(surfaces, longest: 9).map(cells => Separation(cells))
  linked = find_links(row).map(link => link.x)
  for x, separation in row {
    room = min(clearance(row, x, -15.0), clearance(row, x, 15.0))
    if room < 0.01 { expect not linked.has(x) }

    // A miss by half a cell may round either way.
    is_inside = separation / 2 <= x and x + (separation + 1) / 2 < row.size
    if room > 0.51 and is_inside { expect linked.has(x) }
  }
}
