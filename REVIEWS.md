# Reviews

## 2027-01-09, at 8b64861
**I found no bug in the code.** One sentence of README.md was untrue, and there are some gaps for the owner to decide on.

### What I tried
All of it was from a separate project that added the package as README.md says.
- 30,000 random scenes against a model in exact fractions, with strips and tiles, narrow and wide ranges, and depths from near the eyes to infinity. The ranges, separations, reports, links, every cell, the counts of `check()`, the guides and their refusals all agreed. Every depth that was read back had matching cells.
- Textures of one value, of Text, and of floats with NaN and -0.0. Text with CR LF, a byte order mark, tabs and accents. A picture as the next one's strip and tile.
- README.md's examples in a released program, and the three demos from a fresh clone.
- Speed at 3840 by 2160, with noise, ties everywhere and a texture 100,000 wide: under 0.2 s to grow, and 2 to 4 s to read back. One row or one column of 2 million cells takes about a second at most. An A4 page at 600 dots to the inch takes under a second to grow, and 27 s to read back.

The examples below use `Viewing(cell_width: 2.1)` and the strip a to z, unless they say otherwise. "A box" is columns 20 to 39 of a row of 60 depths.

### README.md said too much
It said "A flat wall is read rightly or not at all." But 60 depths of 440 with the strip `ab` read back as 333 in columns 6 and 53, and as nothing elsewhere. Those two points have no link, and NOTES.md allows them a depth by chance, so I corrected the sentence. No linked point of a flat wall was misread.

### For the owner to decide
These follow the rules as they're written, but could hurt a user. The worst is first.
1. **A shape can vanish while every report looks perfect.** A box at 0 before a wall at 1, as in a map that wasn't scaled, is drawn flat. The report says that it "keeps 100.0% of its relief", and the check says "49 of 49 linked points read back". A box at 410 before a wall at 460 is flat too, with no report and 46 of 46. Should growing or `check()` say when depths that differ were all drawn alike?
2. **One stray depth can flatten the rest.** A box at 350 before a wall at 440 stands out by 2 cells. With one depth of 0 or infinity in the row it stands out by 1, and with one of -400 it's gone. The report does give the relief that's kept: 42.7%, 34.0% and 4.5%. Should a few outliers be pinned to the ends of the range instead?
3. **After a compression, points that were hidden as given have links.** With a box at 0 before a wall at 5000, the box hides columns 7 to 19 and 40 to 52 from one eye, yet 17 of those have links. They can be seen in the shallower scene that's drawn. Is that the scene that SPEC.md means?
4. **A wide range can be read at the wrong depth.** With a range of 15 to 40 mm, one row at 571 above three at 182 reads back as 571 nearly everywhere. `check()` shows it, with 68 of 200, but `estimate_depth` gives no sign. Should a range that reaches twice its narrowest be refused?
5. **`letters` gives a combining accent a cell of its own.** A strip that starts with `e`, U+0301, `a`, U+0300 prints a row of 60 cells in 50 columns, so the printed repeats aren't the separations. Characters that print two columns wide get one cell each. Nothing warns of either. Should `letters` refuse them, or README.md mention it?
6. **A guide refuses a depth that the ticket doesn't list.** Over a wall at 440, a depth of 200 fails, since it needs 9 cells and the range is 11 to 17. This is the open question in NOTES.md.

A tile's wear is as README.md warns, and the owner has settled it. With 0.265 mm cells, a row of 1920 depths of 500 ± 10 mm of noise was down to 35 of the tile's 130 columns at its right edge.
