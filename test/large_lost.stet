// Checks a picture of 3840 by 2160 whose only shape is in its last row, so that every point has to
// be looked at.
import stereogram { Grid, Viewing, grow }

fn main() {
  // The shape's separation is 98 cells, so column 3790 is the last in which it has a link.
  for (start, is_lost) in [(3791, true), (3790, false)] {
    depths =
      Grid.filled_by(3840, 2160, (x, y) => if y == 2159 and x >= start { 350.0 } else { 440.0 })
    check = grow(depths, Viewing(cell_width: 0.265), Grid.filled_by(140, 1, (x, _) => x)).check()
    if check.is_lost != is_lost {
      panic("the check is wrong about a shape from column {start}")
    }

    if check.recovered != check.linked { panic("a linked point wasn't read back") }
  }
}
