// Writes a stereogram in color to ring.bmp, and the depths that can be read from it to depth.bmp.
import io
import random
import stereogram { Grid, Viewing, grow }
import ./bitmap { Color, bmp }

const width = 960
const height = 600

fn main() {
  viewing = Viewing(cell_width: 0.265)  // That's 96 pixels to the inch.
  strip = confetti(viewing.widest + 1, height)
  made = grow(Grid.filled_by(width, height, scene_depth), viewing, strip)
  if made.compression is some(report) { Console.print("{report}") }
  Console.print("{made.check()}")

  io.save("ring.bmp", bmp(made.picture))
  io.save("depth.bmp", bmp(made.estimate_depth().map(shade)))
}

// A ring and a ball in front of a rippled wall. The ball is too near for comfort.
fn scene_depth(x: Int, y: Int) -> F64 {
  radius = F64(x - width / 2).hypot(F64(y - height / 2))
  if bulge(radius, 80.0) is some(rise) { return 330.0 - rise }
  if bulge(radius - 190.0, 55.0) is some(rise) { return 420.0 - rise }
  540.0 + 15.0 * (radius / 18.0).cos()
}

// The height of a round surface, at some offset from its middle.
fn bulge(offset: F64, radius: F64) -> F64? {
  if offset.abs() < radius { (radius * radius - offset * offset).sqrt() } else { none }
}

// Specks of color, with a grain that makes nearly every pixel different. Larger specks would bend
// visibly around the shape, and give it away.
fn confetti(strip_width: Size, strip_height: Size) -> Grid<Color> {
  palette = [(20, 40, 75), (25, 120, 130), (200, 165, 80), (195, 80, 55), (200, 195, 175)]
  var rng = random.new(1)
  specks =
    Grid.filled_by(strip_width / 2 + 1, strip_height.ceil_div(2), (_, _) => rng.below(palette.size))
  Grid.filled_by(strip_width, strip_height, (x, y) => {
    (red, green, blue) = palette[specks.rows[y / 2][x / 2]]
    Color {
      red: u8(red + rng.below(50)),
      green: u8(green + rng.below(50)),
      blue: u8(blue + rng.below(50)),
    }
  })
}

// Nearer is brighter, and a point with no estimate is blue.
fn shade(guess: F64?) -> Color {
  depth = guess else return Color { red: 20, green: 30, blue: 90 }
  level = u8((0.7 * (610.0 - depth)).to_int_clamped(0, 255))
  Color { red: level, green: level, blue: level }
}
