// Lays a row of a tile along a row's links, so that its pattern stays in order.
//
// Think of the tile's row as repeated without end in both directions. A cell's position is the
// column of that endless row that it shows, so adding the tile's width goes round once.

import ./links { Link, are_in_order }
import ./viewing { Separation }

// Fits the tile's row between the ends of the link that's nearest to the anchor, which is the row's
// home, and spreads it to both sides. With no links, it's fitted to the repeat.
pub fn lay_tile<T: Owned + Copy>(
  links: [Link],
  width: Size,
  tile: [T],
  repeat: Separation,
  anchor: Size,
) -> List<T> {
  proved require are_in_order(links, width) and tile.size > 0

  positions = match links.find_min_by(link => (link.x - anchor).abs()) {
    some(home) => spread_from(home, links, width, tile.size)
    none => List.filled_by(width, x => x * tile.size / repeat)
  }

  positions.map(position => tile[position.floor_mod(tile.size)])
}

// Returns each cell's position, given which of the links is home.
fn spread_from(home: Size, links: [Link], width: Size, tile_width: Size) -> List<Int> {
  proved require are_in_order(links, width) and home < links.size

  (start, end) = (links[home].left, links[home].right)
  var positions = List.filled(width, 0)
  for x in start..end { positions[x] = (x - start) * tile_width / (end - start) }

  var next: Int = home
  for x in end..width {
    if links.get(next) is some(link) and link.right == x {
      positions[x] = positions[link.left] + tile_width
      next += 1
    } else {
      positions[x] = positions[x - 1]
    }
  }

  var previous = home - 1
  for x in reverse 0..start {
    if links.get(previous) is some(link) and link.left == x {
      positions[x] = positions[link.right] - tile_width
      previous -= 1
    } else {
      positions[x] = positions[x + 1]
    }
  }

  positions
}
