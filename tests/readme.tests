// Tests the examples in README.md, with only what a caller can see.
import stereogram { Grid, Viewing, grow, grow_from_tile, letters, shuffled_strip }
import ./helpers { box_row, terminal }

test "the example in README.md prints what's shown there" {
  depths = Grid.filled_by(60, 6, (x, y) => if 20 <= x < 40 and 1 <= y < 5 { 350.0 } else { 440.0 })
  strip = shuffled_strip("abcdefghijklmnopqrstuvwxyz".char_list(), height: 6, seed: 1)
  made = grow(depths, Viewing(cell_width: 2.1), strip)
  expect made.guide('O', '.').to_text()
    == "......................O.............O......................."

  expect made.picture.to_text() == """
    ugtmfclkeaqzixugtmfclkeaqzixugtmfclkeaqzixugtmfclkeaqzixugtm
    byostgcnmkxzeqbyostgcnmkxzbyostgcnmkxzbyostgcnpdmkxzbyostgcn
    icybsalehqogmuicybsalehqogicybsalehqogicybsalekrhqogicybsale
    sbktcmfuzodpjysbktcmfuzodpsbktcmfuzodpsbktcmfuenzodpsbktcmfu
    tqioaspnuxdwjktqioaspnuxdwtqioaspnuxdwtqioaspnlyuxdwtqioaspn
    mwktpseghaqrfomwktpseghaqrfomwktpseghaqrfomwktpseghaqrfomwkt
    """

  expect made.compression is none
  expect "{made.check()}" == "268 of 268 linked points read back, with 0 phantoms"

  on_box = made.guide('O', ' ', size: 2, depth: 350.0)
  stacked = Grid.from_rows(on_box.rows + made.picture.rows)
  expect stacked.height() == 8 and stacked.to_text().lines()[0].trim() == "OO          OO"
}

test "the tile in README.md bends around a box" {
  depths = Grid.from_rows([box_row(350.0, 440.0)])
  made = grow_from_tile(depths, terminal(), letters("(o)-\n-(o)"), anchor: 30)
  expect made.repeat == 14
  expect made.picture.to_text() == "(ooo)))---(((((ooo)))---(((ooo)))---(((ooo)))-----(((ooo)))-"
  expect "{made.check()}" == "40 of 44 linked points read back, with 3 phantoms"
}
