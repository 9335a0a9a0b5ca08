# Notes

## Rules that must always hold
1. Linked cells hold exactly equal values.
2. A point that a nearer surface hides from either eye creates no link. Every other point does, if both of its cells are in the picture.
3. My eyes are never asked for a separation outside the comfortable range, by a picture or by its guide.
4. My depths are changed only if some of them don't fit, and then I'm told. What was nearer never ends up farther.
5. The picture is as large as my depth grid, and holds only values from my strip or tile.
6. The estimate comes from the picture, and never reports a depth that no matching cells support.
7. My tile's pattern is never shuffled. From left to right, a row only stays on a column of the tile or moves onward, starting again after the last. From one end of a link to the other, it goes round exactly once, and one step may count as a whole turn.
8. Marks for a depth in my scene are spaced exactly as a point of that depth is drawn.
9. A guide has exactly two whole marks, which don't touch.
10. The check says that my shape is lost exactly when my depths, as I gave them, aren't all equal, and the linked points of the whole picture have fewer than two different separations. Depths are compared exactly, so the smallest difference counts, but 0 and -0 are equal.
11. A grid made from text never holds a control, a combining accent or an invisible character, of those that README.md lists.
12. Only a separation of NaN gives a depth of NaN.

## Other rules that a user would notice

### Viewing and links
- A viewing is refused if its range holds fewer than two whole separations, if the range reaches the eye gap, or if the eye gap is over 4,194,304 cells. A depth so near the eyes that it needs more than that many cells counts as being at the eyes.
- An end of the comfortable range that misses a whole number of cells by under 1 part in 10^14 counts as that number, since a length such as 2.2 isn't exact as a float.
- A depth is that of the point that's seen through its cell from midway between the eyes. An odd separation has its extra cell on the right.
- A separation from the eye gap up gives a depth of infinity. One of minus infinity gives minus the distance.
- Surfaces are solid all the way back. If an eye would see two points through one cell, the nearer one has it, so in a slope every second step of one cell leaves a point without a link.

### Growing and reading back
- Of several faults, an empty strip or tile is reported first, even if the depths have no cells. Then comes a bad depth, and then a bad anchor.
- A strip spreads from the left. A cell with nothing to copy takes the column of the strip that has gone unused the longest, so a flat scene uses only the strip's first columns. The strip's rows repeat from the top.
- If two separations fit a point, the points beside and above it decide, and if they're tied too, the estimate gives none. With few values in the strip, a point that has no link often gets a depth by chance, most of all near the edges.

### Tiles
- Row y uses the tile's row y × tile width ÷ repeat, starting again from the top as often as needed. Divisions round down.
- A row's home is at the linked point nearest to the anchor, or the left one of two. If its separation is s, cell i of the s cells from its left cell shows the tile's column i × tile width ÷ s.
- Right of home, a link's right end copies its left end. Left of home, a link's left end copies its right end. Any other cell repeats its neighbor on the side toward home.
- A row with no link shows the tile's row fitted to the repeat, over and over from the left edge.

### Guides and text
- A flat scene is only ever moved, so its guide's depth is moved and isn't squeezed.
- Of several faults in a guide, a picture with no cells is reported first, then a size under 1, a bad or uncomfortable depth, marks that touch, and last marks that don't fit. The refusal of an uncomfortable depth gives its spacing and the range.
- A guide's mark and blank aren't compared, so if they're the same value, the marks can't be seen.
- In text, a CR that no LF follows is refused, even at the very end, and so is a second byte order mark at the start.
