# Notes

## Open questions about the spec
- **Does compression move only the depths that are out of range?** Here it moves the whole scene. Pinning just the outliers to the edge of the range would flatten them, and would erase a scene that lies wholly outside it.
- **What is the comfortable range?** The spec gives no numbers. Here it's one of the viewing measurements, and is 22 to 36 mm unless the caller says otherwise.

## Rules that must always hold
1. Linked cells hold exactly equal values.
2. A point that a nearer surface hides from either eye creates no link. Every other point does, if both of its cells are in the picture.
3. My eyes are never asked for a separation outside the comfortable range.
4. My depths are changed only if some of them don't fit, and then I'm told. What was nearer never ends up farther.
5. The picture is as large as my depth grid, and holds only values from my strip.
6. The estimate comes from the picture, and never reports a depth that no matching cells support.
