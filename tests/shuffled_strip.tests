// Tests making a shuffled strip, with only what a caller can see.
import stereogram { shuffled_strip }

test "a shuffled strip has every value in each row, and its seed repeats it" {
  values = List.filled_by(20, n => n)
  strip = shuffled_strip(values, height: 3, seed: 7)
  expect strip.width == 20 and strip.rows.map(row => row.sorted()) == [values, values, values]
  expect strip.rows[0] != strip.rows[1]
  expect strip.rows == shuffled_strip(values, height: 3, seed: 7).rows
  expect strip.rows != shuffled_strip(values, height: 3, seed: 8).rows
}

test "a shuffled strip can have no rows, or no columns" {
  no_rows = shuffled_strip("abc".char_list(), height: 0, seed: 1)
  expect no_rows.width == 3 and no_rows.height() == 0

  no_columns = shuffled_strip("".char_list(), height: 2, seed: 1)
  expect no_columns.width == 0 and no_columns.height() == 2
}

test "a value that's given twice is in each row twice" (seed: Int) {
  strip = shuffled_strip("aab".char_list(), height: 3, seed)
  expect strip.rows.map(row => row.sorted()) == List.filled(3, "aab".char_list())
}
