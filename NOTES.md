# Notes

## Open questions about the spec
- **Does compression move only the depths that are out of range?** Here it moves the whole scene. Pinning just the outliers to the edge of the range would flatten them, and would erase a scene that lies wholly outside it. The price is that one stray point squeezes all the rest, even if it has no link itself. In a scene from 320 to 600 mm, a single depth of 0 leaves 39% of the relief, and one of -490 leaves it flat. A third way is to keep the depths that fit, as far as possible, and squeeze the outliers into a margin at each end.
- **What is the comfortable range?** The spec gives no numbers. Here it's one of the viewing measurements, and is 22 to 36 mm unless the caller says otherwise.
- **Should a range be refused if it reaches twice its narrowest separation?** Here it's accepted, since it has room for more relief. But two repeats of a near surface then match as one repeat of a far one, so with any strip the estimate may give the wrong depth or none. Only `check()` shows that.

## Rules that must always hold
1. Linked cells hold exactly equal values.
2. A point that a nearer surface hides from either eye creates no link. Every other point does, if both of its cells are in the picture.
3. My eyes are never asked for a separation outside the comfortable range.
4. My depths are changed only if some of them don't fit, and then I'm told. What was nearer never ends up farther.
5. The picture is as large as my depth grid, and holds only values from my strip.
6. The estimate comes from the picture, and never reports a depth that no matching cells support.

## Other rules that a user would notice
- Pictures are for looking through, and not for crossed eyes. A depth is that of the point that's seen through its cell from midway between the eyes.
- A separation is rounded to the nearest cell, and an odd one has its extra cell on the right. The ends of the comfortable range are rounded inward, but one that misses a whole number of cells by under 1 part in 10^14 counts as that number, since a length such as 2.2 isn't exact as a float.
- A point is too near or too far only if its separation is outside the range after that rounding.
- Surfaces are solid all the way back. If an eye would see two points through one cell, the nearer one has it, so in a slope every second step of one cell leaves a point without a link.
- What's hidden is judged in the scene as it's drawn. A compressed scene is shallower, so a point that was hidden as I gave it may have a link.
- A point within half a separation of the left or right edge has no link.
- Texture spreads from the left. A cell with nothing to copy takes the column of the strip that has gone unused the longest, so a flat scene uses only the strip's first columns. The strip's rows repeat from the top.
- A viewing is refused if its range holds fewer than two whole separations, if the range reaches the eye gap, or if the eye gap is over 4,194,304 cells. A depth so near the eyes that it needs more than that many cells counts as being at the eyes.
- An empty depth grid gives an empty picture. An empty strip is refused.
- If two separations fit a point, the points beside and above it decide, and if they're tied too, the estimate gives none. With few values in the strip, a point that has no link often gets a depth by chance, most of all near the edges.
