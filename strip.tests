import ./links { find_links }
import ./viewing { Separation }

fn woven(row: [Separation], strip: Str) -> Text {
  require not strip.is_empty()  // grow refuses an empty strip before it spreads anything.

  spread(find_links(row), row.size, strip.char_list()).map(letter => "{letter}").join("")
}

expect woven([], "abc") == ""
expect woven([4; 12], "abcdefgh") == "abcdabcdabcd"
expect woven([4; 12], "abc") == "abcaabcaabca"

test "coming nearer drops a letter, and going back brings in one that isn't in sight" {
  row: List<Separation> = List.filled_by(24, x => if 7 <= x < 14 { 3 } else { 4 })
  expect woven(row, "abcdefgh") == "abcdabcdacdacdacedacedac"
  expect woven(row, "abcd") == "abcdabcdacdacdacbdacbdac"
}

type SmallSeparation = Int where 1 <= it <= 9
type StripWidth = Int where 1 <= it <= 14

test "it matches a plain search for the stalest column" (
  row: List<SmallSeparation>,
  strip_width: StripWidth,
) {
  links = find_links(row.map(separation => separation))
  var expected = List<Int>()
  for x in 0..row.size {
    stalest = List
      .filled_by(strip_width, column => column)
      .find_min_by(column => expected.find_last_where(used => used == column) else -1)

    column = match links.first_where(link => link.right == x) {
      some(link) => expected[link.left]
      none => stalest else panic("the strip isn't empty")
    }

    expected.push(column)
  }

  expect strip_columns(links, row.size, strip_width) == expected
}
