// Tests making a shuffled strip, with only what a caller can see.
import stereogram { shuffled_strip }

test "a shuffled strip has every value in each row, and its seed repeats it" {
  values = List.filled_by(20, n => n)
  strip = shuffled_strip(values, height: 3, seed: 7)
  expect strip.width == 20 and strip.rows.map(row => row.sorted()) == [values, values, values]
  expect strip.rows[0] != strip.rows[1]
  expect strip.rows == shuffled_strip(values, height: 3, seed: 7).rows
  expect strip.rows != shuffled_strip(values, height: 3, seed: 8).rows
}
