// Lemmas that carry facts about one point or one row over to a whole picture.

part of stereogram

proof fn needs_keep_order(
  depths: Grid<F64>,
  viewing: Viewing,
  x: Int,
  y: Int,
  other_x: Int,
  other_y: Int,
) {
  require 0 <= y < depths.rows.size, 0 <= x < depths.width
  require 0 <= other_y < depths.rows.size, 0 <= other_x < depths.width

  about needs(depths, viewing, x, y), needs(depths, viewing, other_x, other_y)
  claim if can_draw(depths, viewing) and depths.rows[y][x] <= depths.rows[other_y][other_x] {
    needs(depths, viewing, x, y) <= needs(depths, viewing, other_x, other_y)
  }

  nearer_is_narrower(viewing, depths.rows[y][x], depths.rows[other_y][other_x])
}
