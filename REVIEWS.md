# Reviews

## 2027-01-09, at 8b64861
**I found no bug in the code.** One sentence of README.md was untrue, and there are some gaps for the owner to decide on.

### What I tried
All of it was from a separate project that added the package as README.md says.
- 30,000 random scenes against a model in exact fractions, with strips and tiles, narrow and wide ranges, and depths from near the eyes to infinity. The ranges, separations, reports, links, every cell, the counts of `check()`, the guides and their refusals all agreed. Every depth that was read back had matching cells.
- Textures of one value, of Text, and of floats with NaN and -0.0. Text with CR LF, a byte order mark, tabs and accents. A picture as the next one's strip and tile.
- README.md's examples in a released program, and the three demos from a fresh clone.
- Speed at 3840 by 2160, with noise, ties everywhere and a texture 100,000 wide: under 0.2 s to grow, and 2 to 4 s to read back. One row or one column of 2 million cells takes about a second at most. An A4 page at 600 dots to the inch takes under a second to grow, and 27 s to read back.

The examples below use `Viewing(cell_width: 2.1)` and the strip a to z, unless they say otherwise. "A box" is columns 20 to 39 of a row of 60 depths.

### README.md said too much
It said "A flat wall is read rightly or not at all." But 60 depths of 440 with the strip `ab` read back as 333 in columns 6 and 53, and as nothing elsewhere. Those two points have no link, and NOTES.md allows them a depth by chance, so I corrected the sentence. No linked point of a flat wall was misread.

### For the owner to decide
These follow the rules as they're written, but could hurt a user. The worst is first.
1. **A shape can vanish while every report looks perfect.** A box at 0 before a wall at 1, as in a map that wasn't scaled, is drawn flat. The report says that it "keeps 100.0% of its relief", and the check says "49 of 49 linked points read back". A box at 410 before a wall at 460 is flat too, with no report and 46 of 46. Should growing or `check()` say when depths that differ were all drawn alike?
2. **One stray depth can flatten the rest.** A box at 350 before a wall at 440 stands out by 2 cells. With one depth of 0 or infinity in the row it stands out by 1, and with one of -400 it's gone. The report does give the relief that's kept: 42.7%, 34.0% and 4.5%. Should a few outliers be pinned to the ends of the range instead?
3. **After a compression, points that were hidden as given have links.** With a box at 0 before a wall at 5000, the box hides columns 7 to 19 and 40 to 52 from one eye, yet 17 of those have links. They can be seen in the shallower scene that's drawn. Is that the scene that SPEC.md means?
4. **A wide range can be read at the wrong depth.** With a range of 15 to 40 mm, one row at 571 above three at 182 reads back as 571 nearly everywhere. `check()` shows it, with 68 of 200, but `estimate_depth` gives no sign. Should a range that reaches twice its narrowest be refused?
5. **`letters` gives a combining accent a cell of its own.** A strip that starts with `e`, U+0301, `a`, U+0300 prints a row of 60 cells in 50 columns, so the printed repeats aren't the separations. Characters that print two columns wide get one cell each. Nothing warns of either. Should `letters` refuse them, or README.md mention it?
6. **A guide refuses a depth that the ticket doesn't list.** Over a wall at 440, a depth of 200 fails, since it needs 9 cells and the range is 11 to 17. This is the open question in NOTES.md.

A tile's wear is as README.md warns, and the owner has settled it. With 0.265 mm cells, a row of 1920 depths of 500 ± 10 mm of noise was down to 35 of the tile's 130 columns at its right edge.

## 2027-01-09, a second review, at 487a0a5
**I found no bug.** I looked where the first review didn't, and there are three more gaps for the owner.

### What I tried
- **Other hosts.** 5,000 scenes, with their estimates, reports and guides, came out the same to the bit from JavaScript, WebAssembly, Python and 8 native tasks at once. So did a picture that was grown in a `const`. The package passes `stet release`, and its claims are proved again in a caller's project.
- **Other values.** Bools, optionals, lists, sets, tuples, variants, records, an empty record and `Frozen` text gave the same pictures, guides and estimates as Ints.
- **Extreme numbers.** Some 97,000 pictures with lengths from the smallest float to near the largest, eyes from 2 to 4,194,304 cells apart, and the largest and smallest Ints as sizes and anchors. Nothing panicked. A depth can read back as NaN with cells 10^305 mm wide, which no user has.
- **Known answers and round trips,** in 20,000 random viewings. A wall made by hand read back at the right depth. Growing what was read from a picture gave that picture again. A guide for a depth that was read back had that point's spacing. Inches gave the same separations as millimeters.
- **Pictures that weren't as grown:** mirrored, stacked under a guide, read with the wrong viewing, and plain noise. Also narrow slots, far scenes, and the demos' bitmaps, which I decoded and of which I looked at two.
- **Memory.** At 3840 by 2160, a program that grows and reads back peaks at 240 MB, and reading took 3 to 5 s. Growing an A4 page at 850 dots to the inch takes 1.7 GB. README.md's 3 bytes per separation and column is right, and 40 pictures in a row showed no leak.

### For the owner to decide
These follow the rules as they're written, and the worst is first. All use `Viewing(cell_width: 0.265)` and a picture 960 wide.
1. **Grain can hide a false surface from `check()`.** Take 200 rows of a wall at 600, and a tile of 130 by 130 with five dots across. The dots line up at 104 cells as well as at 130, and both are comfortable, so the eyes could as well settle at a depth of 389. `check()` rightly says "0 of 166000 linked points read back". Add grain as README.md advises, even just 0 to 3 levels on dots of 200, and it says "166000 of 166000", though the dots still line up at 104. Should README.md advise at most two motifs across a tile, and say that `check()` counts differences too faint to see?
2. **A shape at the side is left out without a word.** A box at 350 in columns 10 to 39, before a wall at 440, gives just the picture that the bare wall does, and "849 of 849 linked points read back". Up to 49 columns are lost this way at that depth. A depth grid that's 64 wide has no links at all, and gives "0 of 0". NOTES.md has the rule. But README.md's advice for making sure that a shape shows is to look at `made.separations`, and the box is there. Should README.md ask for a margin of half of `widest`, and point to `made.links(y)` too?
3. **With a narrow strip, a wall behind a shape can be read in front of it.** Take 50 rows of a wall at 580, a box at 400 in columns 300 to 599 of rows 10 to 39, and `shuffled_strip` of 32 Ints with seed 1. The wall's separation is 128, so it also matches at 96, and 9,040 points read back as 339. `check()` shows it, with 18270 of 40940, but `estimate_depth` gives no sign. Strips of 31 or 33 get over 38,000. This is like the first review's gap 4, but in the default range. README.md's "A flat wall's linked points are read rightly or not at all" holds only if the wall is the whole scene. Should it say so?
