// Tests making a grid from text, with only what a caller can see.
import stereogram { RefusedCharacter, UnevenRows, letters }

test "letters are counted in Chars, and print as they were read" {
  grid = letters("añb\n★ c\n")
  expect grid.width == 3 and grid.height() == 2
  expect grid.to_text() == "añb\n★ c"
}

expect letters("").height() == 0

// Returns the words of the refusal, or none if the text is accepted.
fn refusal(text: Str) -> Text? {
  _ = letters(text) catch e { return "{e}" }
  none
}

test refusal {
  "e\u{301}a\u{300}" => "U+0301 in row 0 and column 1 doesn't print as one cell"
  "ab\nc\td"         => "U+0009 in row 1 and column 1 doesn't print as one cell"
  "ab\rcd"           => "U+000D in row 0 and column 2 doesn't print as one cell"
  "abc\n\u{feff}cd"  => "U+FEFF in row 1 and column 0 doesn't print as one cell"
}

test "only a whole line end, and one byte order mark at the very start, are left out" {
  expect letters("\u{feff}ab\r\ncd\r\n").rows == [['a', 'b'], ['c', 'd']]
  expect refusal("ab\r") == "U+000D in row 0 and column 2 doesn't print as one cell"
  expect refusal("\u{feff}\u{feff}") == "U+FEFF in row 0 and column 0 doesn't print as one cell"
}

test "other characters get one cell each, however wide they print" {
  expect letters("\u{e9}\u{e0} \u{2605}\u{6f22}").rows == [['é', 'à', ' ', '★', '漢']]
}

// The column is in cells and not bytes, and an earlier row comes before an earlier column.
expect letters("\u{feff}★é\u{200b}\t\n\t") fails RefusedCharacter {
  character: '\u{200b}',
  row: 0,
  column: 2,
}

// A refused character comes first even if an earlier row is uneven.
expect letters("abc\nab\nab\t") fails RefusedCharacter { character: '\t', row: 2, column: 2 }
expect letters("abc\nab") fails UnevenRows { row: 1, size: 2, expected: 3 }
expect letters("abc\nabc\nab") fails UnevenRows { row: 2, size: 2, expected: 3 }

test "of all the characters in Unicode, just the controls, accents and invisible ones are refused" {
  var refused = List<Int>()
  for code in 0..=0x10ffff {
    character = Char.of(u32(code)) else continue
    if refusal("a{character}b") is some(words) {
      expect words.starts_with("U+{code.hex(4).upper_ascii()} in row 0 and column 1 ")
      refused.push(code)
    }
  }

  ranges = [
    (0x00, 0x09),
    (0x0b, 0x1f),
    (0x7f, 0x9f),
    (0x300, 0x36f),
    (0x200b, 0x200f),
    (0xfe00, 0xfe0f),
    (0xfeff, 0xfeff),
  ]

  // The one that's missing is LF, which ends a line.
  expect refused == ranges.flat_map(((low, high)) => List.filled_by(high - low + 1, i => low + i))
}
