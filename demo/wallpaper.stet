// Writes wallpaper.bmp, in which a dome rises out of a wall of daisies, below a guide.
import io
import math { pi }
import random
import stereogram { Grid, Stereogram, Viewing, grow_from_tile }
import ./bitmap { Color, bmp }

const width = 1200
const height = 780
const mark_size = 14

const teal = Color { red: 22, green: 72, blue: 84 }
const cream = Color { red: 238, green: 230, blue: 208 }
const coral = Color { red: 228, green: 128, blue: 108 }
const gold = Color { red: 232, green: 178, blue: 56 }
const sage = Color { red: 104, green: 164, blue: 132 }

fn main() {
  made = wallpaper(Grid.filled_by(width, height, scene_depth))
  if made.compression is some(report) { Console.print("{report}") }
  Console.print("{made.check()}")
  io.save("wallpaper.bmp", bmp(with_guide(made)))
}

// A margin above and below the marks keeps them clear of the daisies.
fn with_guide(made: Stereogram<Color>) -> Grid<Color> {
  guide = made.guide(mark: teal, blank: cream, size: mark_size)
  margin = Grid.filled_by(guide.width, mark_size, (_, _) => cream)
  Grid.from_rows(margin.rows + guide.rows + margin.rows + made.picture.rows)
}

fn wallpaper(depths: Grid<F64>) -> Stereogram<Color> {
  viewing = Viewing(cell_width: 0.265)  // That's 96 pixels to the inch.

  // The repeat is the same with any tile, so a plain one tells us how wide to draw the real one.
  trial = grow_from_tile(depths, viewing, Grid.filled_by(1, 1, (_, _) => teal))
  repeat = trial.repeat else return trial
  grow_from_tile(depths, viewing, daisies(repeat))
}

// The dome eases into the wall, since a cliff would leave a streak in the motif.
fn scene_depth(x: Int, y: Int) -> F64 {
  toward_rim = min(F64(x - width / 2).hypot(F64(y - height / 2)) / 340.0, 1.0)
  600.0 - 75.0 * (1.0 + (pi * toward_rim.pow(1.5)).cos())
}

// A seamless square with two daisies and two dots. Its grain gives the eyes, and the estimate,
// something to match where the color is flat.
fn daisies(side: Size) -> Grid<Color> {
  var rng = random.new(1)
  Grid.filled_by(side, side, (x, y) => {
    color = motif((F64(x) + 0.5) / F64(side), (F64(y) + 0.5) / F64(side))
    grain = u8(rng.below(16))
    Color { red: color.red + grain, green: color.green + grain, blue: color.blue + grain }
  })
}

// Lengths are shares of the tile's side. Each quarter of the tile has one shape in its middle.
fn motif(across: F64, down: F64) -> Color {
  (is_left, is_top) = (across < 0.5, down < 0.5)
  x = across - if is_left { 0.25 } else { 0.75 }
  y = down - if is_top { 0.25 } else { 0.75 }
  radius = x.hypot(y)
  if is_left != is_top { return paint(teal, sage, 0.06 - radius) }

  petal_edge = 0.12 + 0.11 * (3.0 * y.atan2(x)).sin().abs()
  petals = paint(teal, if is_top { cream } else { coral }, petal_edge - radius)
  paint(petals, gold, 0.06 - radius)
}

// Paints a shape with a soft edge, at a point that's some way inside it.
fn paint(under: Color, over: Color, inside: F64) -> Color {
  cover = (0.5 + 100.0 * inside).clamp(0.0, 1.0)
  Color {
    red: mix(under.red, over.red, cover),
    green: mix(under.green, over.green, cover),
    blue: mix(under.blue, over.blue, cover),
  }
}

fn mix(under: u8, over: u8, cover: F64) -> u8 {
  u8((F64(under) + cover * (F64(over) - F64(under))).to_int_clamped(0, 255))
}
