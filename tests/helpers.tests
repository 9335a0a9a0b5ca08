// The viewings, scenes and other helpers that more than one file of tests uses.
import stereogram { Grid, Viewing }

// The comfortable range is 4 to 7 cells. A depth of 600 needs 6, and one of 300 needs 4.
pub fn four_to_seven() -> Viewing {
  Viewing(5.0, distance: 600.0, eye_gap: 60.0, min_separation: 20.0, max_separation: 35.0)
}

// The comfortable range is 5 to 8 cells, and the eyes are 15 apart.
pub fn five_to_eight() -> Viewing {
  Viewing(cell_width: 4.0, eye_gap: 60.0, min_separation: 20.0, max_separation: 32.0)
}

// The comfortable range is from narrowest to widest cells.
pub fn ranging(narrowest: Int, widest: Int) -> Viewing {
  Viewing(1.0, eye_gap: 400.0, min_separation: F64(narrowest), max_separation: F64(widest))
}

// A bare wall at a depth of 600.
pub fn wall(width: Size, height: Size = 1) -> Grid<F64> {
  Grid.filled_by(width, height, (_, _) => 600.0)
}

// One row of that wall, 30 wide, with a box in columns 11 to 18.
pub fn box(depth: F64) -> Grid<F64> {
  Grid.filled_by(30, 1, (x, _) => if 11 <= x <= 18 { depth } else { 600.0 })
}
