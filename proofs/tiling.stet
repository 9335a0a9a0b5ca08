// Lemmas about the arithmetic of fitting a tile to a span of cells.

part of tiling

proof fn fitting_repeats(cell: Int, span: Int, tile_width: Int) {
  require 0 <= cell, span > 0, tile_width > 0

  claim fitted_column(cell, span, tile_width).floor_mod(tile_width)
    == fitted_column(cell % span, span, tile_width)

  prove fitted_column(cell, span, tile_width)
    == cell / span * tile_width + fitted_column(cell % span, span, tile_width)
}

proof fn home_is_in_order(positions: [Int], home: Link, tile_width: Int) {
  require 0 <= home.left < home.right < positions.size, tile_width > 0
  require is_fitted(positions, home, tile_width)

  claim positions[home.left] == 0
  claim every x in home.left..home.right { 0 <= positions[x] < tile_width }
  claim never_goes_back(positions, home.left, home.right)
}
