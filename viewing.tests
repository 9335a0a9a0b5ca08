fn cells_for(viewing: Viewing, depth: F64) -> Int? { viewing.steps_for(depth).map(whole_cells) }

test "separations follow similar triangles" {
  viewing = Viewing(cell_width: 0.5, distance: 400.0, eye_gap: 60.0)
  expect cells_for(viewing, 0.0) == 0
  expect cells_for(viewing, 200.0) == 40
  expect cells_for(viewing, 400.0) == 60
  expect cells_for(viewing, F64.infinity()) == 120
  expect cells_for(viewing, -200.0) == -120
  expect viewing.depth_at(60.0) == 400.0
  expect viewing.depth_at(120.0) == F64.infinity()
}

// The claims stop short of both ends, where a point is close to the eyes or to the horizon.
test "depths and separations follow similar triangles, from the eyes to the horizon" (pick: u32) {
  eye_gap = each(9, 238, 6300, 4_000_000)  // In cells.
  cells = each(-4_194_303, -1, eye_gap - 1, eye_gap - 1 - Int(pick) % (eye_gap + 4_194_303))
  viewing = Viewing(1.0, eye_gap: F64(eye_gap), min_separation: 2.0, max_separation: 3.0)
  depth = 500.0 * F64(cells) / F64(eye_gap - cells)
  expect cells_for(viewing, depth) == cells
  expect (viewing.depth_at(F64(cells)) - depth).abs() <= 1e-9 * depth.abs()
}

test "a separation that's hugely negative is at the eyes" {
  viewing = Viewing(cell_width: 2.1)
  expect viewing.depth_at(each(-1e300, -1e308, -F64.infinity())) == -500.0
  expect viewing.depth_at(-30.0) == -250.0 and viewing.depth_at(0.0) == 0.0
  expect viewing.depth_at(F64.infinity()) == F64.infinity()
  expect viewing.depth_at(0.0 / 0.0).is_nan()
}

test "with huge cells, a separation that's too long for a float still has its own depth" {
  viewing = Viewing(1e306, eye_gap: 1e308, min_separation: 2e306, max_separation: 3e306)
  expect (viewing.depth_at(-300.0) + 375.0).abs() <= 1e-9
}

test "in any viewing, every separation but NaN is at a depth from the eyes to the horizon" (
  separation: F64,
  distance: F64,
) {
  scale = each(1e-300, 0.265, 2.1, 1e306)
  viewing = Viewing(scale, distance, 30.0 * scale, 11.0 * scale, 17.0 * scale) catch _ { return }
  depth = viewing.depth_at(separation)
  expect if separation.is_nan() { depth.is_nan() } else { depth >= -distance }
}

test "a point at or behind the eyes has no separation" {
  depth = each(-500.0, -499.999999, -501.0, -F64.infinity(), 0.0 / 0.0)
  expect Viewing(cell_width: 0.25).steps_for(depth) is none
}

test "that holds however far the eyes are from the picture" (distance: F64, depth: F64) {
  viewing = Viewing(cell_width: 0.25, distance) catch _ { return }
  expect viewing.steps_for(each(-distance, -distance - depth.abs())) is none
}

test "the defaults are those in README.md" {
  viewing = Viewing(cell_width: 1.0)
  expect (viewing.distance, viewing.eye_gap) == (500.0, 63.0)
  expect (viewing.narrowest, viewing.widest) == (22, 36)
  expect viewing.nearest_depth().round() == 268.0 and viewing.farthest_depth().round() == 667.0
}

test "the comfortable range is rounded inward" {
  viewing = Viewing(cell_width: 2.1)
  expect (viewing.narrowest, viewing.widest) == (11, 17)
  expect cells_for(viewing, viewing.nearest_depth()) == 11
  expect cells_for(viewing, viewing.farthest_depth()) == 17
}

test "an end of the range that's a whole number of cells is in it" {
  expect Viewing(cell_width: 2.2, max_separation: 33.0).widest == 15
  expect Viewing(cell_width: 0.7, min_separation: 21.0).narrowest == 30

  just_two = Viewing(cell_width: 2.2, min_separation: 30.8, max_separation: 33.0)
  expect (just_two.narrowest, just_two.widest) == (14, 15)
}

test "an end that misses a whole number of cells by a hair leaves it out" {
  viewing = Viewing(cell_width: 2.2, min_separation: 22.000_000_001, max_separation: 32.999_999_999)
  expect (viewing.narrowest, viewing.widest) == (11, 14)
}

expect Viewing(cell_width: 4.0, min_separation: 5e-324).narrowest == 1

test "the range is what exact arithmetic gives, with its ends on a cell or a micrometer off" {
  for width in 2..=3000 {
    for cells in [2, 3, 7, 10, 15, 30, 99] {
      for nudge in -1..=1 {
        (least, most) = (cells * width + nudge, (cells + 5) * width + nudge)
        viewing = Viewing(
          cell_width: F64(width) / 1000.0,
          eye_gap: 400.0,
          min_separation: F64(least) / 1000.0,
          max_separation: F64(most) / 1000.0,
        )

        expect (viewing.narrowest, viewing.widest) == (least.ceil_div(width), most / width)
      }
    }
  }
}

type Micrometers = Int where 1 <= it <= 7000

test "each comfortable separation is within the measurements, and has a depth that needs it" (
  width: Micrometers,
  pick: u16,
) {
  viewing = Viewing(cell_width: F64(width) / 1000.0)
  separation = viewing.narrowest + Int(pick) % (viewing.widest - viewing.narrowest + 1)
  expect 22_000 <= viewing.narrowest * width and viewing.widest * width <= 36_000
  expect (viewing.narrowest - 1) * width < 22_000 and 36_000 < (viewing.widest + 1) * width
  expect cells_for(viewing, viewing.depth_at(F64(separation))) == separation
  expect cells_for(viewing, viewing.nearest_depth()) == viewing.narrowest
  expect cells_for(viewing, viewing.farthest_depth()) == viewing.widest
}

test "a farther point never needs a narrower separation" (a: F64, b: F64) {
  viewing = Viewing(cell_width: 0.265)
  if a <= b and viewing.steps_for(a) is some(near) {
    expect viewing.steps_for(b) is some(far) and near <= far
  }
}

test "a measurement that isn't a length is named" {
  bad = each(0.0, -1.0, F64.infinity(), 0.0 / 0.0)
  expect Viewing(cell_width: bad) fails :not_a_length("cell_width")
  expect Viewing(1.0, distance: bad) fails :not_a_length("distance")
  expect Viewing(1.0, eye_gap: bad) fails :not_a_length("eye_gap")
  expect Viewing(1.0, min_separation: bad) fails :not_a_length("min_separation")
  expect Viewing(1.0, max_separation: bad) fails :not_a_length("max_separation")
}

expect Viewing(cell_width: 1.0, eye_gap: 36.0) fails :eyes_would_diverge
expect Viewing(cell_width: 1.0, max_separation: 63.0.nextafter(0.0)) fails :eyes_would_diverge
expect Viewing(cell_width: 15.0) fails :range_too_narrow
expect Viewing(cell_width: 100.0) fails :range_too_narrow
expect Viewing(cell_width: 1.0, min_separation: 40.0) fails :range_too_narrow
expect Viewing(cell_width: 1.0, min_separation: 1e300) fails :range_too_narrow
expect Viewing(cell_width: 1e-9) fails :cells_too_small

// Returns the words of the refusal, or none if the measurements are accepted.
fn refusal(cell_width: F64, eye_gap: F64) -> Text? {
  _ = Viewing(cell_width, eye_gap: eye_gap) catch e { return "{e}" }
  none
}

test "a refusal says what's wrong" {
  expect refusal(0.0, eye_gap: 63.0) == "cell_width has to be a finite number above 0"
  expect refusal(1.0, eye_gap: 36.0) == "max_separation has to be less than eye_gap"
  expect refusal(15.0, eye_gap: 63.0)
    == "fewer than two whole numbers of cells lie between min_separation and max_separation"
  expect refusal(1e-9, eye_gap: 63.0) == "eye_gap can't be more than 4194304 times cell_width"
}

test "the eyes can be 4,194,304 cells apart, and no more" {
  expect cells_for(Viewing(cell_width: 1.0, eye_gap: 4_194_304.0), F64.infinity()) == 4_194_304
  expect Viewing(cell_width: 1.0, eye_gap: 4_194_305.0) fails :cells_too_small
}
