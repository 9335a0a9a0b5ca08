// Makes a strip from a list of values.

part of stereogram

// Makes a strip that has all of the values in each row, in an order that the seed decides. With
// rows that differ, the shape's outline doesn't show as a kink in the texture's columns.
pub fn shuffled_strip<T: Owned + Copy>(values: [T], height: Size, seed: Int) -> Grid<T> {
  var rng = random.new(seed), rows = List<List<T>>()
  for _ in 0..height {
    var row = copy values
    rng.shuffle(edit row)
    rows.push(row)
  }

  Grid.new(values.size, rows)
}
