// The viewings, scenes and other helpers that more than one file of tests uses.
import random
import stereogram { Grid, Viewing, letters }

// The comfortable range is 4 to 7 cells. A depth of 600 needs 6, and one of 300 needs 4.
pub fn four_to_seven() -> Viewing {
  Viewing(5.0, distance: 600.0, eye_gap: 60.0, min_separation: 20.0, max_separation: 35.0)
}

// The comfortable range is 5 to 8 cells, and the eyes are 15 apart.
pub fn five_to_eight() -> Viewing {
  Viewing(cell_width: 4.0, eye_gap: 60.0, min_separation: 20.0, max_separation: 32.0)
}

// The default measurements, with letters for cells. The comfortable range is 11 to 17 of them.
pub fn terminal() -> Viewing { Viewing(cell_width: 2.1) }

// The comfortable range is from narrowest to widest cells.
pub fn ranging(narrowest: Int, widest: Int) -> Viewing {
  Viewing(1.0, eye_gap: 400.0, min_separation: F64(narrowest), max_separation: F64(widest))
}

pub fn a_to_z() -> Grid<Char> { letters("abcdefghijklmnopqrstuvwxyz") }

// A bare wall at a depth of 600.
pub fn wall(width: Size, height: Size = 1) -> Grid<F64> {
  Grid.filled_by(width, height, (_, _) => 600.0)
}

// One row of that wall, 30 wide, with a box in columns 11 to 18.
pub fn box(depth: F64) -> Grid<F64> {
  Grid.filled_by(30, 1, (x, _) => if 11 <= x <= 18 { depth } else { 600.0 })
}

// Three rows of a wall, 30 wide, with a block in columns 12 to 17 of the middle one.
pub fn block(near: F64, far: F64) -> Grid<F64> {
  Grid.filled_by(30, 3, (x, y) => if y == 1 and 12 <= x < 18 { near } else { far })
}

// A row of a wall, with a shape in the columns from `start` up to `end`.
pub fn shape_row(near: F64, far: F64, start: Int, end: Int, width: Size = 60) -> List<F64> {
  List.filled_by(width, x => if start <= x < end { near } else { far })
}

// A box in columns 20 to 39 of a row of 60.
pub fn box_row(near: F64, far: F64) -> List<F64> { shape_row(near, far, 20, 40) }

pub fn wall_row(depth: F64, width: Size = 60) -> List<F64> { List.filled(width, depth) }

// The rows get smoother from the top. With some overshoot, the scene has to be compressed.
pub fn rough_scene(viewing: Viewing, width: Size, overshoot: Int, seed: Int) -> Grid<F64> {
  var rng = random.new(seed), cells: Int = viewing.narrowest
  Grid.filled_by(width, 5, (_, y) => {
    if rng.below(1 + 3 * y) == 0 {
      choices = viewing.widest - viewing.narrowest + 1 + 2 * overshoot
      cells = viewing.narrowest - overshoot + rng.below(choices)
    }

    viewing.depth_at(F64(cells))
  })
}

// Lays generated surfaces side by side, each from 1 to `longest` cells wide.
pub fn row_of<T: Owned + Copy>(surfaces: [(T, u8)], longest: Int) -> List<T> {
  var row = List<T>()
  for (value, width) in surfaces { row.grow_by(1 + Int(width) % longest, value) }
  row
}

// In five_to_eight(), wild depths usually have to be compressed, and mild ones never do.
pub type WildDepth = Int where -400 <= it <= 3000
pub type MildDepth = Int where 240 <= it <= 600

// With so few values, a strip has many that match by chance.
pub type Shade = Int where 0 <= it <= 2

// A depth to the nearest millimeter, or a question mark if there's none.
pub fn in_millimeters(depth: F64?) -> Text { depth.map(mm => mm.to_fixed(0)) else "?" }
