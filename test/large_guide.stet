// Grows a compressed slope of 3840 by 2160, and checks guides for depths all across it.
import stereogram { Grid, Viewing, grow }

fn main() {
  depths = Grid.filled_by(3840, 2160, (x, y) => F64(x + y) / 4.0)
  made = grow(depths, Viewing(cell_width: 0.265), Grid.filled_by(140, 1, (x, _) => x))
  if made.compression is none { panic("the slope wasn't compressed") }
  for x in 0..depths.width by 101 {
    // These are the largest marks that don't touch.
    spacing = made.separations.rows[0][x]
    size = spacing - 1
    guide = made.guide(1, 0, size, depths.rows[0][x])
    if guide.width != 3840 or guide.height() != size { panic("the guide has the wrong shape") }
    for row in guide.rows {
      first = row.find(1) else panic("a row has no mark")
      marks = List.filled(size, 1) + [0] + List.filled(size, 1)
      if row[first..first + spacing + size] != marks or row.sum() != 2 * size {
        panic("the marks aren't spaced as the point is drawn")
      }
    }
  }
}
