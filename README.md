# stereogram
A Stet package that hides a depth map in a repeating texture. The picture looks like wallpaper until you look through it, and then a shape floats out. The texture can be made of any values, such as letters or pixels, and the package can read the depth back from the picture as a check.

Add it to your project with `stet add PATH/TO/THIS/FOLDER local/stereogram`.

```stet
import local/stereogram { Grid, Viewing, grow, shuffled_strip }

fn main() {
  // Lengths are in millimeters. A letter in a terminal is about 2.1 wide.
  viewing = Viewing(cell_width: 2.1)

  // A box that's 350 behind the screen, in front of a wall at 440.
  depths = Grid.filled_by(60, 6, (x, y) => if 20 <= x < 40 and 1 <= y < 5 { 350.0 } else { 440.0 })
  strip = shuffled_strip("abcdefghijklmnopqrstuvwxyz".char_list(), height: 6, seed: 1)

  made = grow(depths, viewing, strip)
  Console.print(made.picture.to_text())
  if made.compression is some(report) { Console.print("{report}") }
  Console.print("{made.check()}")
}
```
```text
ugtmfclkeaqzixugtmfclkeaqzixugtmfclkeaqzixugtmfclkeaqzixugtm
byostgcnmkxzeqbyostgcnmkxzbyostgcnmkxzbyostgcnpdmkxzbyostgcn
icybsalehqogmuicybsalehqogicybsalehqogicybsalekrhqogicybsale
sbktcmfuzodpjysbktcmfuzodpsbktcmfuzodpsbktcmfuenzodpsbktcmfu
tqioaspnuxdwjktqioaspnuxdwtqioaspnuxdwtqioaspnlyuxdwtqioaspn
mwktpseghaqrfomwktpseghaqrfomwktpseghaqrfomwktpseghaqrfomwkt
268 of 268 linked points read back, with 0 phantoms
```

There are two demos to start from.

    stet build demo/letters.stet -o tmp/letters && tmp/letters          # prints a heart in letters
    stet build demo/pixels.stet -o tmp/pixels && (cd tmp && ./pixels)   # writes ring.bmp and depth.bmp

## Using it
| Call | What it does |
|-|-|
| `Viewing(cell_width, distance: 500.0, eye_gap: 63.0, min_separation: 22.0, max_separation: 36.0)` | Says how the picture will be seen. The last two are the comfortable range, which `narrowest` and `widest` give in cells. |
| `viewing.nearest_depth()`, `viewing.farthest_depth()` | Give the depths between which nothing is compressed: roughly 280 and 650 by default. |
| `Grid.filled_by(width, height, cell)`, `Grid.from_rows(rows)` | Make a grid. It has `rows[y][x]`, `width`, `height()`, `map(f)` and `to_text()`. |
| `letters(text)`, `shuffled_strip(values, height, seed)` | Make a strip. Any other grid will do too. |
| `grow(depths, viewing, strip)` | Returns a `Stereogram`, whose `picture` has a cell for each depth. |
| `made.compression` | Is none, or has the counts `too_near` and `too_far`, and `relief_kept()`. |
| `made.separations`, `made.links(y)` | Give each point's separation in cells, and the pairs of cells that had to match in a row. |
| `made.estimate_depth()` | Reads the depths from the picture, and undoes any compression. A point that can't be read is none. |
| `made.check()` | Counts the points that are `linked`, those that are `recovered` exactly, and the `phantoms` that have a depth only by chance. |
| `estimate_depth(picture, viewing)` | Reads the depths from a picture alone, as a viewer would see them. Cells have to match exactly. |

- **Depths** are millimeters behind the picture, so larger is farther. Scale a map of 0 to 1 first, or it will be flat. They may be negative or infinite, but `grow` fails for NaN and for a point at or behind the eyes.
- **Compression** applies to the whole scene, if any of it is out of range. The scene is moved as little as possible, and its separations are squeezed evenly if it's still too deep.
- **A good strip** is wider than `viewing.widest`, and repeats no value within a row. Then every linked point reads back exactly, as long as `max_separation` is under twice `min_separation`. Any strip with a cell in it is accepted, and `check()` shows how well it works.
- **Speed.** A picture of 3840 by 2160 takes about 0.2 s to grow and 2 s to read back.

## What's proved
These hold for every call that returns. They're proved for a texture of Ints. Other types run the same code, and are only tested.
- Linked cells hold exactly equal values.
- A point has a link exactly when no nearer point hides it from either eye and both of its cells are in the picture. That's with lines of sight rounded to whole cells. That they agree with rays traced through a real room is only tested.
- Every separation is between `narrowest` and `widest`. Working those out from millimeters is only tested.
- A compression is reported exactly when some point needs a separation outside that range. Otherwise each point gets the one that it needs. Compression never reverses the order of two separations. The separation that a depth needs, and the numbers in the report, are only tested.
- The picture is the size of the depth grid, and each row holds only values from its row of the strip.
- `estimate_depth(picture, viewing)` gives a point a depth only if its two cells match at that depth's separation, and that's a comfortable one.

How much the estimate recovers is only tested: everything with a good strip, and 94% of a dome made of black and white dots. So are undoing a compression and the counts in `check()`. Indexes and arithmetic that the compiler couldn't prove safe are checked at run time.
