// Makes a grid from text, and refuses the characters that would make its rows crooked.

part of stereogram

// A character that can't be a cell. Rows and columns are counted in cells, from 0.
pub data RefusedCharacter { character: Char, row: Int, column: Int }

RefusedCharacter is Shown {
  fn text(self) -> Text {
    code = Int(@character).hex(4).upper_ascii()
    "U+{code} in row {@row} and column {@column} doesn't print as one cell"
  }
}

// Makes a strip of letters, with a row for each line and a cell for each Char, however wide it
// prints. It refuses the first control, combining accent or invisible character, before it looks at
// the rows' lengths. Line ends, and a byte order mark at the very start, are left out.
pub fn letters(text: Str) -> Grid<Char> fails RefusedCharacter | UnevenRows {
  spec lines = text.lines().map(line => line.char_list())

  claim if succeeds {
    result.rows == lines and result.rows.all(row => has_none_refused(row))
  }

  claim succeeds == lines.all(line => has_none_refused(line) and line.size == lines[0].size)

  // The refusal has the first such character in reading order, and comes before uneven rows.
  claim if fails RefusedCharacter { character, row, column } {
    is_refused(character)
      and lines[row][column] == character
      and has_none_refused(lines[row][..column])
      and lines[..row].all(line => has_none_refused(line))
  }

  claim if fails UnevenRows { .. } { lines.all(line => has_none_refused(line)) }

  rows = text.lines().map(line => line.char_list())
  for row, cells in rows {
    if cells.find_where(is_refused) is some(column) {
      fail RefusedCharacter { character: cells[column], row, column }
    }
  }

  Grid.from_rows(rows)
}

// These don't print as one cell, so the repeats after one wouldn't be the separations.
table is_refused(character: Char) -> Bool {
  '\u{0}'..='\u{1f}' or '\u{7f}'..='\u{9f}' => true                         // Controls.
  '\u{300}'..='\u{36f}'                     => true                         // Combining accents.
  '\u{200b}'..='\u{200f}' or '\u{fe00}'..='\u{fe0f}' or '\u{feff}' => true  // Invisible ones.
  else                                      => false
}

spec fn has_none_refused(cells: [Char]) -> Bool {
  every cell in cells { not is_refused(cell) }
}
