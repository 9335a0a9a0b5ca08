# stereogram
A Stet package that hides a depth map in a repeating texture. The picture looks like wallpaper until you look through it, and then a shape floats out. The texture can be made of any values, such as letters or pixels, and the package can read the depth back from the picture as a check.

Add it to your project with `stet add PATH/TO/THIS/FOLDER local/stereogram`.

```stet
import local/stereogram { Grid, Viewing, grow, shuffled_strip }

fn main() {
  // Lengths are in millimeters. A letter in a terminal is about 2.1 wide.
  viewing = Viewing(cell_width: 2.1)

  // A box that's 350 behind the screen, in front of a wall at 440.
  depths = Grid.filled_by(60, 6, (x, y) => if 20 <= x < 40 and 1 <= y < 5 { 350.0 } else { 440.0 })
  strip = shuffled_strip("abcdefghijklmnopqrstuvwxyz".char_list(), height: 6, seed: 1)

  made = grow(depths, viewing, strip)
  Console.print(made.picture.to_text())
  if made.compression is some(report) { Console.print("{report}") }
  Console.print("{made.check()}")
}
```
```text
ugtmfclkeaqzixugtmfclkeaqzixugtmfclkeaqzixugtmfclkeaqzixugtm
byostgcnmkxzeqbyostgcnmkxzbyostgcnmkxzbyostgcnpdmkxzbyostgcn
icybsalehqogmuicybsalehqogicybsalehqogicybsalekrhqogicybsale
sbktcmfuzodpjysbktcmfuzodpsbktcmfuzodpsbktcmfuenzodpsbktcmfu
tqioaspnuxdwjktqioaspnuxdwtqioaspnuxdwtqioaspnlyuxdwtqioaspn
mwktpseghaqrfomwktpseghaqrfomwktpseghaqrfomwktpseghaqrfomwkt
268 of 268 linked points read back, with 0 phantoms
```

There are three demos to start from.

    stet build demo/letters.stet -o tmp/letters && tmp/letters                   # prints a heart in letters
    stet build demo/pixels.stet -o tmp/pixels && (cd tmp && ./pixels)            # writes ring.bmp and depth.bmp
    stet build demo/wallpaper.stet -o tmp/wallpaper && (cd tmp && ./wallpaper)   # writes wallpaper.bmp: daisies over a dome

## Using it
| Call | What it does |
|-|-|
| `Viewing(cell_width, distance: 500.0, eye_gap: 63.0, min_separation: 22.0, max_separation: 36.0)` | Says how the picture will be seen. The last two are the comfortable range, which `narrowest` and `widest` give in cells. |
| `viewing.nearest_depth()`, `viewing.farthest_depth()` | Give the depths between which nothing is compressed: roughly 270 and 670 by default, or a little inside those with coarse cells. |
| `Grid.filled_by(width, height, cell)`, `Grid.from_rows(rows)` | Make a grid. It has `rows[y][x]`, `width`, `height()`, `map(f)` and `to_text()`. |
| `letters(text)`, `shuffled_strip(values, height, seed)` | Make a strip, or with `letters` a tile. Any other grid will do too. |
| `grow(depths, viewing, strip)` | Returns a `Stereogram`, whose `picture` has a cell for each depth. |
| `grow_from_tile(depths, viewing, tile, anchor: none)` | Does the same from a tile. The anchor is the column where the pattern is at its best, by default half the width. |
| `made.repeat` | Is the widest separation in a picture from a tile. It's none for a strip, or if the picture has no cells. |
| `made.compression` | Is none, or has the counts `too_near` and `too_far`, and `relief_kept()`. |
| `made.separations`, `made.links(y)` | Give each point's separation in cells, and the pairs of cells that had to match in a row. |
| `made.guide(mark, blank, size: 1, depth: none)` | Returns a grid with two marks, to put above the picture. |
| `made.estimate_depth()` | Reads the depths from the picture, and undoes any compression. A point that can't be read is none. |
| `made.check()` | Counts the points that are `linked`, those that are `recovered` exactly, and the `phantoms` that have a depth only by chance. `is_lost` says whether the depths differ but the picture shows no shape. |
| `estimate_depth(picture, viewing)` | Reads the depths from a picture alone, as a viewer would see them. Cells have to match exactly. |

- **Depths** are millimeters behind the picture, so larger is farther. Scale a map of 0 to 1 first, or it will be flat. They may be negative or infinite, but growing fails for NaN and for a point at or behind the eyes.
- **Compression** applies to the whole scene, if any of it is out of range. The scene is moved as little as possible, and its separations are squeezed evenly if it's still too deep. So fill in any missing depths first: one stray 0 or infinity can cost the rest over half of its relief.
- **A shape can be lost,** even with a perfect score. Separations are drawn in whole cells, so a shallow shape can come out flat, and points near the left and right edges have no link. So leave a margin of half of `viewing.widest`, rounded up, at each side. `check().is_lost` is true if your depths aren't all equal, and the linked points of the whole picture have fewer than two different separations. The check's text then ends with "; the depths differ, but the picture shows no shape". One shape can still go missing while another shows, and the check doesn't report that. `made.links(y)` has the points that a row does show.
- **A good strip** is wider than `viewing.widest`, and repeats no value within a row. Then every linked point reads back exactly, as long as `viewing.widest` is under twice `viewing.narrowest`, as it is by default. In a wider range, a near surface can be read as one with twice its separation. NaN matches nothing, so it can't be read back. Any strip with a cell in it is accepted, and `check()` shows how well it works.
- **Text** has to print as it's counted, or the repeats won't be the separations. So `letters` refuses controls such as a tab (U+0000 to U+001F and U+007F to U+009F), combining accents (U+0300 to U+036F), and invisible characters (U+200B to U+200F, U+FE00 to U+FE0F and U+FEFF). Write `é` as one character. Lines end with LF or CR LF, and a byte order mark at the very start is dropped. The refusal is a `RefusedCharacter`, with the first such `character` and its `row` and `column`, in cells from 0. It comes before any `UnevenRows`. Other characters get one cell each, however wide they print. Grids that are made in other ways, such as by `shuffled_strip`, aren't checked.
- **Speed.** A picture of 3840 by 2160 takes about 0.2 s to grow, from a strip or a tile, and 2 to 3 s to read back. Reading tries every separation in the range at every cell, and needs about 3 bytes per separation for each column.

## A tile or a strip?
Choose a **tile** for a motif, such as dots or leaves. It's scaled to fit each repeat and keeps its proportions, so a seamless tile stays seamless, and bends around the shape. Choose a **strip** for noise or letters, for a rough scene, or when the depths have to read back exactly. A strip isn't scaled, so a motif in it gets cut off and shredded. The separations, compression and links are the same either way.

```stet
made = grow_from_tile(depths, viewing, letters("(o)-\n-(o)"), anchor: 30)
```

- **A tile that's wider than the separation loses columns,** since values are never blended. A narrower one has some doubled. So draw it `made.repeat` wide, with lines thick enough to survive where the scene is nearer. The repeat doesn't depend on the tile, so grow once with any tile to learn it, as the wallpaper demo does.
- **Draw one motif across a tile.** Several can line up at a second comfortable separation, and the eyes may settle on that false surface. With cells of 0.265, five dots across a wall at 600 line up at 104 cells as well as at 130, which is a depth of 389. Two can do it too: on a wall at 294, they line up at 88 and 132. `check()` compares exact values, so grain raises its score without curing this. Even grain that's too faint to see takes those five dots from none read back to all.
- **Areas of flat color read back poorly,** unless they have some grain. With its grain, 99% of the demo reads back. Even then, expect some phantoms where the depth changes.
- **The pattern wears as it spreads from the anchor.** Each step nearer drops columns for good, and each step back repeats one. So a cliff leaves a streak, and many ups and downs, as in a fence or noisy depths, can wear a row down to a single column. Smooth scenes look best.
- **Refusals.** An empty tile, or an anchor that isn't a column of the picture, fails with a `TileProblem`. A bad depth fails with a `GrowProblem`, as it does for a strip. If the depths have no cells, any anchor will do.

## Guide marks
Beginners find the shape sooner with two marks above the picture: they relax their eyes until the two become three. A guide is a separate grid, as wide as the picture and as high as a mark, with values of the picture's type.

```stet
Console.print(made.guide('O', ' ').to_text())          // Leads the eyes to the background.
on_box = made.guide('O', ' ', size: 2, depth: 350.0)   // Leads them to the box, with marks of 2 by 2.
stacked = Grid.from_rows(on_box.rows + made.picture.rows)
```

- **Spacing** is from one mark's left edge to the other's, and the pair is centered. By default it's the widest separation that any point is drawn with, for a strip as for a tile.
- **A depth** is in the same terms as the depth grid, and needn't be in the scene. If the scene was compressed, the depth is moved and squeezed along with it.
- **Refusals.** A guide fails with a `GuideProblem` if the picture has no cells, the size is under 1, the marks would touch or wouldn't fit in the width, or the depth is one that growing refuses. It also fails if the depth's spacing would be outside the comfortable range, which only happens to a depth that's nearer or farther than the whole scene.

## What's proved
These hold for every call that returns. They're proved for a texture of Ints. Other types run the same code, and are only tested.

Most of the rules are about a point's *separation*, which is how many cells apart the two eyes see it. That each depth needs the right separation is proved only within the limits under "Millimeters".

**Nothing here promises that your shape shows.** It can be lost even when `relief_kept()` is 1 and the counts in `check()` are perfect, and `is_lost` only tells you if no shape shows at all.

**The picture**
- Linked cells hold exactly equal values.
- A point has a link exactly when no nearer point hides it from either eye and both of its cells are in the picture. That's in the scene as it's drawn, after any compression, and with lines of sight rounded to whole cells.
- The picture is the size of the depth grid, and each row holds only values from its row of the strip or tile.
- Every point is drawn with a separation between `narrowest` and `widest`, and a nearer depth is never drawn with a wider separation than a farther one.
- If the strip isn't empty, `grow` accepts all depths from 0 to infinity. It always refuses NaN, and a point at or behind the eyes.

**Tiles**
- The separations, compression and links are just those that a strip gives. `repeat` is the widest separation of any point, and is none only if there are no cells.
- Each cell has the value that the rules in NOTES.md give it: for the tile's row, for home, for the cells outward from it, and for a row with no link.
- The pattern is never shuffled. A row only stays on a column of the tile or moves onward, and goes round exactly once from one end of a link to the other. One step may be a whole turn, so this doesn't rule out a row that has worn down to one column.
- `grow_from_tile` fails exactly when the tile is empty, `grow` would refuse a depth, or the picture has cells and the anchor isn't one of its columns.

**Guides**
- A guide is as wide as the picture and as high as a mark. It holds the blank everywhere but in two whole squares, which don't touch and are centered, with any odd column on the right.
- Their spacing is always between `narrowest` and `widest`. By default it's the widest separation of any point. With a depth, it's that depth's separation, moved, squeezed and rounded as the scene was.
- Marks for a depth in the scene are spaced exactly as a point of that depth is drawn, from a strip or a tile.
- A guide fails exactly when the picture has no cells, the size is under 1, the marks would touch or not fit, `grow` would refuse the depth, or its spacing isn't comfortable. The last two never happen to a depth in the scene.

**Compression**
- A compression is reported exactly when some point needs a separation that rounds to outside the range. `too_near` and `too_far` count just those points. With no report, each point is drawn with the separation that it needs, to the nearest cell.
- The separations are squeezed evenly and no more than they have to be, and then moved as little as they can be. So either the scene takes up the whole range, or the difference between any two separations is kept to within a cell. One stray point can still use up that range, and leave the rest flat.
- The difference between two separations is drawn as `relief_kept()` times what it was, to within 1.01 cells. That's a share of the separations, and not of the depths in millimeters.
- Undoing a compression gives back the separation that a point needed, to within 0.51 cells divided by `relief_kept()`. So if half the relief was kept, it can be about a cell off.

**Reading back**
- Both kinds of `estimate_depth` only use a comfortable separation at which a point's two cells match. If there's just one, they always use it. Cells can match by chance, so the depth can still be wrong.
- `made.estimate_depth()` reads the same separations as the picture alone gives, and then undoes the compression.
- With a good strip, and `widest` under twice `narrowest`, every linked point of any scene reads back with the separation that it was drawn with. No other point gets a depth.
- The three counts in `check()` are exact. They compare the estimate with what was drawn, and not with the depths that you gave.
- `is_lost` is true exactly when the depths that you gave aren't all equal, and the linked points have fewer than two different separations, from a strip or a tile.

**Text**
- A grid from `letters` has just the characters of the text's lines, and never a refused one. That the refused ones are those listed above is tested, for every character in Unicode.
- `letters` fails exactly when a line has a refused character or the rows are uneven. If there's a refused character, the refusal gives the first one, with its row and column.

**Millimeters.** In any viewing, only a separation of NaN gives a depth of NaN. The rest are proved for measurements from a nanometer to a thousand kilometers.
- `narrowest` and `widest` are inside `min_separation` and `max_separation`, to 1 part in 10^13, and one more cell at either end would be outside them. `widest` is under the eye gap.
- A viewing with room for two separations is accepted, if `max_separation` is at most 99.9% of the eye gap and that gap is at most 4 million cells.
- The separation that a depth needs follows similar triangles, to 0.004 of a cell. That's for depths up to 10^13 mm, and no more than 40% of the way from the picture to the eyes.
- Turning a separation back into a depth follows them too, for separations from 0 to 99.9% of the eye gap.
- If `widest` is at most 99.9% of the eye gap, a scene between `nearest_depth()` and `farthest_depth()` isn't compressed.

## What's only tested
- That the links agree with rays traced through a real room.
- Which separation the estimate picks when several match, and so how much it recovers from a poor strip: 94% of a dome made of black and white dots. If the whole scene is a flat wall, its linked points are read rightly or not at all. Points near its left and right edges have no link, and can get a wrong depth.
- How well a picture from a tile reads back, and the false surfaces that several motifs across make.
- Which problem a refusal names, and the numbers in it, apart from a refused character.
- A few measurements beyond the limits above, and the geometry closer to the eyes or the horizon than those. That includes accepting a point in front of the picture, and reading it back.
- Which value of the strip a fresh cell takes, `shuffled_strip`, the helpers that fill and print a grid, and the wording of the reports.

Indexes and arithmetic that the compiler couldn't prove safe are checked at run time.
