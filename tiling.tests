import ./links { find_links }
import ./tests/helpers { row_of }

fn laid(row: [Separation], tile: Str, anchor: Size) -> Text {
  require not tile.is_empty()  // An empty tile is refused before anything is laid.

  cells = lay_tile(find_links(row), row.size, tile.char_list(), repeat: 6, anchor)
  cells.map(letter => "{letter}").join("")
}

test "home shows the tile once, stretched or shrunk to fit" {
  expect laid([4; 10], "abcd", anchor: 5) == "bcdabcdabc"
  expect laid([4; 10], "ab", anchor: 5) == "abbaabbaab"
  expect laid([4; 10], "abcdefgh", anchor: 5) == "cegacegace"
}

test "a row with no link repeats the tile from its left edge" {
  expect lay_tile([], 9, [1, 2, 3], repeat: 4, anchor: 5) == [1, 1, 2, 3, 1, 1, 2, 3, 1]
}

// This is meant to happen, and README.md warns of it.
test "columns that were dropped don't come back, so posts can wear a tile down to one" {
  row: List<Separation> = List.filled_by(48, x => if x > 0 and x % 10 == 0 { 4 } else { 6 })
  expect laid(row, "abcdef", anchor: 0) == "abcdefabcdefcccdefcccdcccccdcccccccccccccccccccc"
}

type SmallSeparation = Int where 1 <= it <= 9
type TileWidth = Int where 1 <= it <= 14

test "positions never go back, and each link spans one turn, wherever home is" (
  surfaces: List<(SmallSeparation, u8)>,
  tile_width: TileWidth,
) {
  row = row_of(surfaces, longest: 9).map(cells => Separation(cells))
  links = find_links(row)
  for home in 0..links.size {
    positions = spread_from(home, links, row.size, tile_width)
    expect positions.is_sorted()
    expect links.all(link => positions[link.right] - positions[link.left] == tile_width)
  }
}
