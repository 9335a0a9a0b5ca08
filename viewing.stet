// Turns depths into separations and back, by the geometry of two eyes that look through a picture.
//
// A point's depth is how far it lies behind the picture. The lines from it to the two eyes cross
// the picture in two places, and its separation is the distance between those. By similar
// triangles, separation / eye gap = depth / (depth + distance to the picture).

part proofs/viewing

// Separations are worked out in fractions of a cell, so that compression doesn't round them twice.
pub const steps_per_cell = 256
pub const steps_per_half_cell = steps_per_cell / 2

// The most cells between the eyes. It keeps the product of two spans of steps within an Int.
pub const max_cells = 1 << 22

// Most lengths aren't exact as floats, so 33.0 / 2.2 comes out just under 15. A number of cells
// that misses a whole one by less than this share of itself counts as that whole one.
const float_slack = 1e-14

// A separation in whole cells.
pub type Separation = Int where 1 <= it <= max_cells

// A separation in steps. It's negative for a point in front of the picture.
pub type Steps = Int where -max_cells * steps_per_cell <= it <= max_cells * steps_per_cell

// Compression can move a separation that's outside the scene by the whole span of Steps.
type MovedSteps = Int where -3 * max_cells * steps_per_cell <= it <= 3 * max_cells * steps_per_cell

// How the picture will be looked at. Lengths are in millimeters.
pub type Viewing {
  pub readonly cell_width: F64,
  pub readonly distance: F64,
  pub readonly eye_gap: F64,
  // The comfortable range of separations, in whole cells, with both ends included.
  pub readonly narrowest: Separation,
  pub readonly widest: Separation,
} where narrowest < widest
  claim is_length(@cell_width) and is_length(@distance) and is_length(@eye_gap)
  claim 0.0 < @eye_gap / @cell_width <= F64(max_cells)

pub spec fn is_comfortable(viewing: Viewing, separation: Int) -> Bool {
  viewing.narrowest <= separation <= viewing.widest
}

pub type ViewingProblem =
  | not_a_length(Text)  // This names the measurement.
  | eyes_would_diverge
  | range_too_narrow
  | cells_too_small

ViewingProblem is Shown {
  fn text(self) -> Text {
    match self {
      :not_a_length(name) => "{name} has to be a finite number above 0"
      :eyes_would_diverge => "max_separation has to be less than eye_gap"
      :range_too_narrow =>
        "fewer than two whole numbers of cells lie between min_separation and max_separation"
      :cells_too_small => "eye_gap can't be more than {max_cells} times cell_width"
    }
  }
}

// cell_width is the width of one pixel or letter as it's shown, and distance is from the eyes to
// the picture. The last two measurements are the comfortable range. Keep max_separation under twice
// min_separation, or two repeats of a near surface will look like one repeat of a far one.
pub fn Viewing.new(
  cell_width: F64,
  distance: F64 = 500.0,
  eye_gap: F64 = 63.0,
  min_separation: F64 = 22.0,
  max_separation: F64 = 36.0,
) -> Viewing fails ViewingProblem {
  spec is_ordinary = is_ordinary_length(cell_width)
    and is_ordinary_length(distance)
    and is_ordinary_length(eye_gap)
    and is_ordinary_length(min_separation)
    and is_ordinary_length(max_separation)

  claim if succeeds {
    result.cell_width == cell_width and result.distance == distance and result.eye_gap == eye_gap
  }

  // The range is inside the measurements, and never asks the eyes to diverge.
  claim if succeeds and is_ordinary {
    F64(result.narrowest) * cell_width >= min_separation * (1.0 - 1e-13)
      and F64(result.widest) * cell_width <= max_separation * (1.0 + 1e-13)
      and F64(result.widest) * cell_width < eye_gap
  }

  // It reaches as far as they allow: one more cell at either end would be outside them.
  claim if succeeds and is_ordinary {
    F64(result.narrowest - 1) * cell_width < min_separation
      and F64(result.widest + 1) * cell_width > max_separation
  }

  // Measurements with room for two separations are accepted.
  claim if is_ordinary and max_separation <= 0.999 * eye_gap and eye_gap <= 4e6 * cell_width {
    every cells: Separation {
      if F64(cells) * cell_width >= min_separation
          and F64(cells + 1) * cell_width <= max_separation {
        succeeds
      }
    }
  }

  check_length("cell_width", cell_width)
  check_length("distance", distance)
  check_length("eye_gap", eye_gap)
  check_length("min_separation", min_separation)
  check_length("max_separation", max_separation)
  if max_separation >= eye_gap { fail :eyes_would_diverge }
  if eye_gap / cell_width > F64(max_cells) { fail :cells_too_small }

  // Both ends are rounded inward, to stay comfortable. With one separation, nothing has relief.
  narrowest = cells_to_cover(min_separation, cell_width) else fail :range_too_narrow
  widest = cells_within(max_separation, cell_width) else fail :range_too_narrow
  if narrowest >= widest { fail :range_too_narrow }

  // The slack can carry a range that stops just short of the eye gap all the way to it.
  if F64(widest) * cell_width >= eye_gap { fail :eyes_would_diverge }

  // So the eyes are at least a cell apart.
  prove F64(widest) * cell_width >= 1.0 * cell_width
  prove eye_gap / cell_width >= cell_width / cell_width
  Viewing { cell_width, distance, eye_gap, narrowest, widest }
}

// Returns the fewest cells that are at least this long, or none if that's too many.
fn cells_to_cover(length: F64, cell_width: F64) -> Separation? {
  claim if is_ordinary_length(length) and is_ordinary_length(cell_width) {
    match result {
      some(cells) => F64(cells - 1) * cell_width < length
      none => length > 4e6 * cell_width
    }
  }

  cells = max((length / cell_width * (1.0 - float_slack)).ceil(), 1.0)
  try cells.to_int(1, max_cells)
}

// Returns the most cells that are at most this long, or none if that's no cells or too many.
fn cells_within(length: F64, cell_width: F64) -> Separation? {
  claim if is_ordinary_length(length) and is_ordinary_length(cell_width) {
    match result {
      some(cells) => F64(cells + 1) * cell_width > length
      none => length < cell_width or length > 4e6 * cell_width
    }
  }

  try (length / cell_width * (1.0 + float_slack)).floor().to_int(1, max_cells)
}

// Proofs about rounding need limits. These run from a nanometer to a thousand kilometers.
spec fn is_ordinary_length(length: F64) -> Bool { 1e-6 <= length <= 1e9 }

spec fn is_length(length: F64) -> Bool { length.is_finite() and length > 0.0 }

spec fn Viewing.is_ordinary(self) -> Bool {
  is_ordinary_length(@cell_width) and is_ordinary_length(@distance) and is_ordinary_length(@eye_gap)
}

// The separation in cells that similar triangles give a depth.
spec fn Viewing.true_separation(self, depth: F64) -> F64 {
  @eye_gap / @cell_width * depth / (depth + @distance)
}

fn check_length(name: Str, length: F64) fails ViewingProblem {
  if not (length.is_finite() and length > 0.0) { fail :not_a_length(name) }
}

// A scene that stays between these two depths needs no compression.
pub fn Viewing.nearest_depth(self) -> F64 { @depth_at(F64(@narrowest)) }
pub fn Viewing.farthest_depth(self) -> F64 { @depth_at(F64(@widest)) }

// Returns the depth that a separation shows, given in cells. From the eye gap up, that's infinity.
// Toward minus infinity, it comes down to minus the distance, which is at the eyes.
pub fn Viewing.depth_at(self, separation: F64) -> F64 {
  claim result.is_nan() == separation.is_nan()
  claim if @is_ordinary() and 0.0 <= separation and separation * @cell_width <= 0.999 * @eye_gap {
    0.0 <= result <= 1e13 and (@true_separation(result) - separation).abs() <= 1e-4
  }

  share = separation * @cell_width / @eye_gap
  if share == -F64.infinity() {
    // The separation is too long to put in millimeters, so this is the same formula in cells.
    gap = @eye_gap / @cell_width
    return @distance * (gap / (gap - separation) - 1.0)
  }

  if share >= 1.0 { F64.infinity() } else { @distance * (share / (1.0 - share)) }
}

// Returns the separation that a depth needs. It's none for NaN, and for a point that's behind the
// eyes or all but touching them.
internal fn Viewing.steps_for(self, depth: F64) -> Steps? {
  spec is_moderate = @is_ordinary() and -0.4 * @distance <= depth <= 1e13

  claim if depth >= 0.0 { result is not none }

  // README.md promises 0.004 of a cell, which is just over a step. It's a bare number so that
  // coarser steps would break this claim, and not quietly loosen it.
  claim if is_moderate {
    result is some(steps)
      and (F64(steps) / F64(steps_per_cell) - @true_separation(depth)).abs() <= 0.004
  }

  from_eyes = 1.0 + depth / @distance
  if not (from_eyes > 0.0) { return none }

  // In this form it works for an infinite depth, and rounding can't put two depths out of order.
  cells = @eye_gap / @cell_width * (1.0 - 1.0 / from_eyes)

  // Behind the picture, a separation is between 0 and the eye gap, so it fits in Steps.
  prove if depth >= 0.0 { 0.0 <= cells <= F64(max_cells) } by {
    prove depth / @distance >= 0.0
    prove from_eyes >= 1.0
    prove 0.0 <= 1.0 / from_eyes <= 1.0
    prove 0.0 <= 1.0 - 1.0 / from_eyes <= 1.0
  }

  // So does one for a point that's not far in front of it.
  prove if is_moderate { -0.7 <= 1.0 - 1.0 / from_eyes <= 1.0 }
  prove if is_moderate { -3e6 <= cells <= F64(max_cells) }
  prove if is_moderate { (cells - @true_separation(depth)).abs() <= 1e-6 }
  to_steps(cells)
}

// Rounds a number of cells down to whole steps.
fn to_steps(cells: F64) -> Steps? {
  // It's off by at most a step, with some slack for the rounding of floats.
  spec one_step = 1.0 / F64(steps_per_cell)

  claim if cells.abs() <= F64(max_cells) {
    result is some(steps) and (F64(steps) / F64(steps_per_cell) - cells).abs() <= one_step + 1e-6
  }

  Steps.of(try (cells * F64(steps_per_cell)).floor().to_int())
}

// Rounds to the nearest cell, and a half upward.
pub fn whole_cells(steps: MovedSteps) -> Int {
  claim -steps_per_cell <= 2 * (steps - result * steps_per_cell) < steps_per_cell

  (steps + steps_per_half_cell).floor_div(steps_per_cell)
}
