// Lays a row of a tile along a row's links, so that its pattern stays in order.
//
// Think of the tile's row as repeated without end in both directions. A cell's position is the
// column of that endless row that it shows, so adding the tile's width goes round once.

part proofs/tiling

import ./links { Link, are_in_order }
import ./viewing { Separation }

// Fits the tile's row between the ends of the link that's nearest to the anchor, which is the row's
// home, and spreads it to both sides. With no links, it's fitted to the repeat.
pub fn lay_tile<T: Owned + Copy>(
  links: [Link],
  width: Size,
  tile: [T],
  repeat: Separation,
  anchor: Size,
) -> List<T> {
  proved require are_in_order(links, width) and tile.size > 0

  claim result.size == width
  claim every link in links { identical(result[link.left], result[link.right]) }
  claim every cell in result {
    any value in tile { identical(cell, value) }
  }

  claim is_laid(result, links, tile, repeat, anchor)
  claim is_unshuffled(result, links, tile)

  nearest = links.find_min_by(link => (link.x - anchor).abs())
  positions = match nearest {
    some(home) => spread_from(home, links, width, tile.size)
    none => List.filled_by(width, x => x * tile.size / repeat)
  }

  cells = positions.map(position => tile[position.floor_mod(tile.size)])

  prove if links.size == 0 { never_goes_back(positions, 0, width) }

  prove if links.size == 0 { is_laid(cells, links, tile, repeat, anchor) } by {
    prove every x, cell in cells {
      identical(cell, tile[fitted_column(x % repeat, repeat, tile.size)])
    } by {
      fitting_repeats(x, repeat, tile.size)
    }
  }

  prove if nearest is some(home) { is_nearest(links[home], links, anchor) }

  cells
}

// Returns each cell's position, given which of the links is home.
fn spread_from(home: Size, links: [Link], width: Size, tile_width: Size) -> List<Int> {
  proved require are_in_order(links, width) and home < links.size and tile_width > 0

  claim result.size == width
  claim is_fitted(result, links[home], tile_width)
  claim every link in links { result[link.right] == result[link.left] + tile_width }
  claim never_goes_back(result, 0, width)
  claim repeats_rightward(result, links, links[home].right, width)
  claim repeats_leftward(result, links, 0, links[home].left)

  (start, end) = (links[home].left, links[home].right)
  var positions = List.filled(width, 0)
  for x in start..end {
    invariant positions.size == width
    invariant every i in start..x {
      positions[i] == fitted_column(i - start, end - start, tile_width)
    }

    positions[x] = (x - start) * tile_width / (end - start)
  }

  proof home_is_in_order(positions, links[home], tile_width)

  var next: Int = home
  for x in end..width {
    invariant positions.size == width and home <= next <= links.size
    invariant every i in next..links.size { links[i].right >= x }
    invariant every i in 0..next { links[i].right < x }
    invariant every i in home..next {
      positions[links[i].right] == positions[links[i].left] + tile_width
    }

    invariant is_fitted(positions, links[home], tile_width)
    invariant never_goes_back(positions, start, x)
    invariant repeats_rightward(positions, links, end, x)

    // The row is at most a turn past the last link's left end, so the next link can't take it back.
    invariant positions[x - 1] <= positions[links[max(home, next - 1)].left] + tile_width

    if links.get(next) is some(link) and link.right == x {
      positions[x] = positions[link.left] + tile_width
      next += 1
    } else {
      positions[x] = positions[x - 1]
    }
  }

  var previous = home - 1
  for x in reverse 0..start {
    invariant positions.size == width and -1 <= previous < home
    invariant every i in 0..previous + 1 { links[i].left < x }
    invariant every i in previous + 1..links.size { links[i].left >= x }
    invariant every i in previous + 1..links.size {
      positions[links[i].right] == positions[links[i].left] + tile_width
    }

    invariant is_fitted(positions, links[home], tile_width)
    invariant never_goes_back(positions, x, width)
    invariant repeats_rightward(positions, links, end, width)
    invariant repeats_leftward(positions, links, x, start)
    invariant positions[x] == positions[links[previous + 1].left]

    if links.get(previous) is some(link) and link.left == x {
      positions[x] = positions[link.right] - tile_width
      previous -= 1
    } else {
      positions[x] = positions[x + 1]
    }
  }

  positions
}

// Whether a row shows the tile as lay_tile describes, apart from the cells that copy along a link.
pub spec fn is_laid<T: Owned>(
  cells: [T],
  links: [Link],
  tile: [T],
  repeat: Int,
  anchor: Int,
) -> Bool {
  if links.size == 0 {
    every x, cell in cells {
      identical(cell, tile[fitted_column(x % repeat, repeat, tile.size)])
    }
  } else {
    any home in links {
      is_nearest(home, links, anchor) and spreads_from(home, cells, links, tile)
    }
  }
}

spec fn is_nearest(home: Link, links: [Link], anchor: Int) -> Bool {
  every link in links {
    margin = (link.x - anchor).abs() - (home.x - anchor).abs()
    margin > 0 or (margin == 0 and home.left <= link.left)
  }
}

spec fn spreads_from<T: Owned>(home: Link, cells: [T], links: [Link], tile: [T]) -> Bool {
  repeats_leftward(cells, links, 0, home.left)
    and repeats_rightward(cells, links, home.right, cells.size)
    and every x in home.left..home.right {
      identical(cells[x], tile[fitted_column(x - home.left, home.right - home.left, tile.size)])
    }
}

// Whether a row only stays on a column of the tile or moves onward, and goes round once in each
// link. One step may be a whole turn.
pub spec fn is_unshuffled<T: Owned>(cells: [T], links: [Link], tile: [T]) -> Bool {
  any positions: List<Int> { unrolls(positions, cells, links, tile) }
}

spec fn unrolls<T: Owned>(positions: [Int], cells: [T], links: [Link], tile: [T]) -> Bool {
  positions.size == cells.size
    and never_goes_back(positions, 0, cells.size)
    and (every link in links { positions[link.right] == positions[link.left] + tile.size })
    and every x, cell in cells { identical(cell, tile[positions[x].floor_mod(tile.size)]) }
}

// The column that a cell shows, when a tile is fitted to `span` cells.
spec fn fitted_column(cell: Int, span: Int, tile_width: Int) -> Int {
  require span > 0

  claim if 0 <= cell < span and tile_width > 0 { 0 <= result < tile_width }

  cell * tile_width / span
}

spec fn is_fitted(positions: [Int], home: Link, tile_width: Int) -> Bool {
  every x in home.left..home.right {
    positions[x] == fitted_column(x - home.left, home.right - home.left, tile_width)
  }
}

spec fn never_goes_back(positions: [Int], from: Int, to: Int) -> Bool {
  every j in from..to {
    every i in from..j { positions[i] <= positions[j] }
  }
}

// Whether each cell in from..to is a link's right end, or repeats the cell on its left.
spec fn repeats_rightward<T: Owned>(cells: [T], links: [Link], from: Int, to: Int) -> Bool {
  every x in from..to {
    identical(cells[x], cells[x - 1]) or any link in links { link.right == x }
  }
}

// Whether each cell in from..to is a link's left end, or repeats the cell on its right.
spec fn repeats_leftward<T: Owned>(cells: [T], links: [Link], from: Int, to: Int) -> Bool {
  every x in from..to {
    identical(cells[x], cells[x + 1]) or any link in links { link.left == x }
  }
}
