import ./tests/helpers { ranging }

// Draws the separation that's found for each point, or a dot where there's none.
fn found_in(rows: [Str]) -> Text {
  picture = Grid.from_rows(rows.map(row => row.char_list()))
  found = find_separations(picture, ranging(4, 7))
  found.rows.map(row => row.map(guess => guess.map(n => "{n}") else ".").join("")).join("\n")
}

expect found_in([]) == ""
expect found_in(["aaaa"]) == "...."
expect found_in(["abcdefghijklmnop"]) == "................"
expect found_in(["abcdeabcdeabcde"]) == "..5555555555..."
expect found_in(["abcdefabcdefcdefcdef"]) == "...666666.44444444.."

test "a letter that also repeats 4 cells apart doesn't fool it" {
  expect found_in(["abacdeabacdeabacde"]) == "...666666666666..."
}

test "a blank row has no depth, except where only one separation fits" {
  expect found_in(["aaaaaaaaaaaaaaaa"]) == ".............4.."
}

test "the row above settles a tie" {
  expect found_in(["abcdeabcdeabcde", "aaaaaaaaaaaaaaa"]) == "..5555555555...\n..55555555554.."
}
