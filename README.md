# stereogram
This Stet package makes single-image stereograms. Such a picture looks like wallpaper until you look through it, and then a shape floats out. You supply a grid of depths, a few measurements, and a texture made of any values, such as letters or pixels. The package grows the picture, and can read the depths back from it as a check.

## Your first picture
Make a project, and add this package to it.

    stet new first tool empty
    cd first
    stet add PATH/TO/THIS/FOLDER local/stereogram

Put this in src/main.stet, and run it with `stet run src/main.stet`.

```stet
import local/stereogram { Grid, Viewing, grow, shuffled_strip }

fn main() {
  // Lengths are in millimeters. A letter in a terminal is about 2.1 wide.
  viewing = Viewing(cell_width: 2.1)

  // A box that's 350 behind the screen, in front of a wall at 440.
  depths = Grid.filled_by(60, 6, (x, y) => if 20 <= x < 40 and 1 <= y < 5 { 350.0 } else { 440.0 })
  strip = shuffled_strip("abcdefghijklmnopqrstuvwxyz".char_list(), height: 6, seed: 1)

  made = grow(depths, viewing, strip)
  Console.print(made.guide('O', '.').to_text())
  Console.print(made.picture.to_text())
  if made.compression is some(report) { Console.print("{report}") }
  Console.print("{made.check()}")
}
```
```text
......................O.............O.......................
ugtmfclkeaqzixugtmfclkeaqzixugtmfclkeaqzixugtmfclkeaqzixugtm
byostgcnmkxzeqbyostgcnmkxzbyostgcnmkxzbyostgcnpdmkxzbyostgcn
icybsalehqogmuicybsalehqogicybsalehqogicybsalekrhqogicybsale
sbktcmfuzodpjysbktcmfuzodpsbktcmfuzodpsbktcmfuenzodpsbktcmfu
tqioaspnuxdwjktqioaspnuxdwtqioaspnuxdwtqioaspnlyuxdwtqioaspn
mwktpseghaqrfomwktpseghaqrfomwktpseghaqrfomwktpseghaqrfomwkt
268 of 268 linked points read back, with 0 phantoms
```

To see the box, sit about half a meter from the screen. Don't cross your eyes, but relax them as if you were looking through it, until the two marks at the top become three. Then let your gaze drop to the letters.

It works because your eyes see each point of the scene through two different cells. Those cells are *linked*, so they hold the same value. The number of cells from one to the other is the point's *separation*, and a wider one looks farther away. Only some separations are comfortable to look at, so a scene that doesn't fit in that range is *compressed* until it does.

This folder also has three demos to start from.

    stet build demo/letters.stet -o tmp/letters && tmp/letters                   # prints a heart in letters
    stet build demo/pixels.stet -o tmp/pixels && (cd tmp && ./pixels)            # writes ring.bmp and depth.bmp
    stet build demo/wallpaper.stet -o tmp/wallpaper && (cd tmp && ./wallpaper)   # writes wallpaper.bmp: daisies over a dome

## What's proved
- Linked cells hold exactly equal values.
- A point has a link exactly when no nearer point hides it from either eye and both of its cells are in the picture. That's judged in the scene as it's drawn, after any compression, with lines of sight rounded to whole cells.
- Every point is drawn with a separation in the comfortable range, and a nearer depth never gets a wider one than a farther depth.
- The scene is compressed, and you get a report, exactly when some point needs a separation that rounds to outside that range. Otherwise each point gets the separation that it needs, to the nearest cell.
- The picture is the size of the depth grid, and each row holds only values from its row of the texture.
- A depth is only read back where two cells match at a comfortable separation.

The finer points below say what else is proved. All of the proofs have these limits.
- They cover the calls that return. Indexes and arithmetic that the compiler couldn't prove safe are checked at run time.
- They're for a texture of Ints. Other types run the same code, and are only tested.
- Most are about separations. That a depth needs the right separation, and that the comfortable range matches your measurements, are proved only within the limits under [Viewing and depths](#viewing-and-depths).
- **None of them promises that your shape shows.** See [Lost shapes](#lost-shapes).

## What's only tested
- The links agree with rays that are traced through a real room.
- Where several separations match, the estimate's choice is only tested, and so is how much it recovers from a poor strip or from a tile. The same goes for the false surfaces that a tile can make.
- Which problem a refusal names, and the numbers in it, are only tested, except for a refused character.
- Beyond the proofs' limits, a few measurements are tested, and so is the geometry closer to the eyes or the horizon. That includes accepting a point in front of the picture, and reading it back.
- Tests alone cover the value that a fresh cell takes from the strip, `shuffled_strip`, the helpers that fill and print a grid, and the wording of the reports.

## The finer points

### Grids and pictures
Depths, textures and pictures are all grids. `Grid.filled_by(width, height, cell)` and `Grid.from_rows(rows)` make one, and it has `rows[y][x]`, `width`, `height()`, `map(f)` and `to_text()`.

Growing returns a `Stereogram`, which is called `made` here. Besides its `picture`, it has each point's separation in `made.separations`, and the pairs of cells that had to match in a row in `made.links(y)`.

A picture of 3840 by 2160 takes about 0.2 s to grow, and 2 to 5 s to read back. Reading tries every separation in the range at every cell, and needs about 3 bytes per separation for each column.

### Viewing and depths
`Viewing(cell_width, distance: 500.0, eye_gap: 63.0, min_separation: 22.0, max_separation: 36.0)` says how the picture will be seen. The last two measurements are the comfortable range, which `viewing.narrowest` and `viewing.widest` give in cells. `nearest_depth()` and `farthest_depth()` give it as depths, which are roughly 270 and 670 by default, or a little inside those with coarse cells.

Depths are millimeters behind the picture, so larger is farther. Scale a map of 0 to 1 first, or it will be flat. They may be negative or infinite.

This is proved for any viewing:
- If the strip isn't empty, `grow` accepts all depths from 0 to infinity. It always refuses NaN, and a point at or behind the eyes.
- Only a separation of NaN gives a depth of NaN.

This is proved for measurements from a nanometer to a thousand kilometers:
- `narrowest` and `widest` are inside `min_separation` and `max_separation`, to 1 part in 10^13, and one more cell at either end would be outside them. `widest` is under the eye gap.
- A viewing with room for two separations is accepted, if `max_separation` is at most 99.9% of the eye gap and that gap is at most 4 million cells.
- The separation that a depth needs follows similar triangles, to 0.004 of a cell. That's for depths up to 10^13 mm, and no more than 40% of the way from the picture to the eyes.
- Turning a separation back into a depth follows them too, for separations from 0 to 99.9% of the eye gap.
- If `widest` is at most 99.9% of the eye gap, a scene between `nearest_depth()` and `farthest_depth()` isn't compressed.

### Compression
`made.compression` is the report, or none. Compression applies to the whole scene, so fill in any missing depths first. One stray 0 or infinity can cost the rest over half of its relief. A stray point can even use up the whole range, and leave the rest flat.

This is proved:
- The report's `too_near` and `too_far` count just the points that were out of range.
- The separations are squeezed evenly and no more than they have to be, and then moved as little as they can be. So either the scene takes up the whole range, or the difference between any two separations is kept to within a cell.
- That difference is drawn as the report's `relief_kept()` times what it was, to within 1.01 cells. It's a share of the separations, and not of the depths in millimeters.
- Undoing a compression gives back the separation that a point needed, to within 0.51 cells divided by `relief_kept()`. So if half the relief was kept, it can be about a cell off.

### Reading back
`estimate_depth(picture, viewing)` reads the depths from a picture alone, as a viewer would see them, and gives none for a point that it can't read. Cells have to match exactly, so NaN matches nothing. They can also match by chance, so a depth can be wrong.

`made.check()` counts the points that are `linked`, those that are `recovered` exactly, and the `phantoms` that have a depth only by chance. It compares the estimate with what was drawn, and not with the depths that you gave.

This is proved:
- If a point's cells match at just one comfortable separation, the estimate uses it.
- `made.estimate_depth()` reads the same separations as the picture alone gives, and then undoes any compression.
- The check's three counts are exact.

### Lost shapes
A shape can be lost even when `relief_kept()` is 1 and the check's counts are perfect. Separations are drawn in whole cells, so a shallow shape can come out flat. Also, a point within half a separation of the left or right edge has no link, so leave a margin of half of `viewing.widest`, rounded up, at each side.

It's proved that `made.check().is_lost` is true exactly when your depths aren't all equal, and the linked points of the whole picture have fewer than two different separations. The check's text then ends with "; the depths differ, but the picture shows no shape". One shape can still go missing unreported while another shows, so look in `made.links(y)` for the points that a row does show.

### Strips
`grow` takes a *strip* as its texture. Choose one for noise or letters, for a rough scene, or when the depths have to read back exactly. A strip isn't scaled, so a motif in it gets cut off and shredded.

A good strip is wider than `viewing.widest`, and repeats no value within a row. `shuffled_strip(values, height, seed)` makes one from enough different values. With a good strip, it's proved that every linked point of any scene reads back with the separation that it was drawn with, and that no other point gets a depth. That holds as long as `widest` is under twice `narrowest`, as it is by default. A wider range is accepted, but a near surface in it can be read as one with twice its separation.

Any other grid with a cell in it is accepted too, and the check shows how well it works. In the tests, 94% of a dome reads back from black and white dots. If the whole scene is a flat wall, they find that its linked points are read rightly or not at all, though points near its left and right edges can get a wrong depth.

### Tiles
Choose a *tile* for a motif, such as dots or leaves. It's scaled to fit each repeat and keeps its proportions, so a seamless tile stays seamless, and bends around the shape. The anchor is the column where the pattern is at its best, and by default it's half the width.

```stet
// Import grow_from_tile and letters too.
tiled = grow_from_tile(depths, viewing, letters("(o)-\n-(o)"), anchor: 30)
```

- **A tile that's wider than the separation loses columns,** since values are never blended. A narrower one has some doubled. So draw it `tiled.repeat` wide, with lines thick enough to survive where the scene is nearer. The repeat doesn't depend on the tile, so grow once with any tile to learn it, as the wallpaper demo does. A strip's picture has no repeat.
- **Draw one motif across a tile.** Several can line up at a second comfortable separation, and the eyes may settle on that false surface. With cells of 0.265, five dots across a wall at 600 line up at 130 cells, but also at 104, which is a depth of 389. Two can do it too: on a wall at 294, they line up at 88 and 132. The check compares exact values, so grain raises its score without curing this. Even grain that's too faint to see takes those five dots from none read back to all.
- **Areas of flat color read back poorly,** unless they have some grain. With its grain, 99% of the demo reads back. Even then, expect some phantoms where the depth changes.
- **The pattern wears as it spreads from the anchor.** Each step nearer drops columns for good, and each step back repeats one. So a cliff leaves a streak, and many ups and downs, as in a fence or noisy depths, can wear a row down to a single column. Smooth scenes look best.

This is proved:
- The separations, compression and links are just those that a strip gives. `repeat` is the widest separation that any point is drawn with, linked or not, and is none only if there are no cells.
- Each cell has the value that the rules under "Tiles" in NOTES.md give it.
- The pattern is never shuffled. A row only stays on a column of the tile or moves onward, and goes round exactly once from one end of a link to the other. One step may be a whole turn, so this doesn't rule out wear.
- `grow_from_tile` fails exactly when the tile is empty, `grow` would refuse a depth, or the picture has cells and the anchor isn't one of its columns.

A bad depth fails with a `GrowProblem`, as it does for a strip, and the other two fail with a `TileProblem`.

### Guides
`made.guide(mark, blank, size: 1, depth: none)` returns a separate grid with the two marks, whose values have the picture's type. It leads the eyes to the background, or to a depth that you give. That depth is in the same terms as the depth grid, and needn't be in the scene.

```stet
on_box = made.guide('O', ' ', size: 2, depth: 350.0)
stacked = Grid.from_rows(on_box.rows + made.picture.rows)
```

This is proved, for a strip and for a tile:
- A guide is as wide as the picture and as high as a mark. It holds the blank everywhere but in two whole squares, which don't touch and are centered, with any odd column on the right.
- Their spacing, from one's left edge to the other's, is always comfortable. By default it's the widest separation that any point is drawn with, linked or not. With a depth, it's that depth's separation, moved, squeezed and rounded as the scene was.
- Marks for a depth in the scene are spaced exactly as a point of that depth is drawn.
- A guide fails exactly when the picture has no cells, the size is under 1, the marks would touch or not fit, `grow` would refuse the depth, or its spacing isn't comfortable. The last two never happen to a depth in the scene.

The failure is a `GuideProblem`. A spacing is only uncomfortable for a depth that's nearer or farther than the whole scene.

### Text
`letters(text)` makes a strip or a tile, with a row for each line. Lines end with LF or CR LF, and a byte order mark at the very start is dropped.

Text has to print as it's counted, or the repeats won't be the separations. So `letters` refuses controls such as a tab (U+0000 to U+001F and U+007F to U+009F), combining accents (U+0300 to U+036F), and invisible characters (U+200B to U+200F, U+FE00 to U+FE0F and U+FEFF). That list is only tested, for every character in Unicode. Write `é` as one character. Other characters get one cell each, however wide they print. Grids that are made in other ways, such as by `shuffled_strip`, aren't checked.

This is proved:
- A grid from `letters` has just the characters of the text's lines, and never a refused one.
- `letters` fails exactly when a line has a refused character or the rows are uneven. A `RefusedCharacter` comes before any `UnevenRows`, and gives the first such `character` with its `row` and `column`, in cells from 0.
