# Notes

## Open questions
- **Which pair is "the best pair"?** Here it's the one with the smallest expected error, among those
  that cross at a safe angle. It could also mean the widest crossing, but that often comes from far
  towers, and made a layout of fifty towers look worse than one of three. The hatching is the same
  either way.
- **Is the crossing angle that of the true bearings, or the bent ones?** Here it's the bent ones,
  since those are what a crew plots. So the seed moves the edge of the hatching a little.

## Rules that must always hold
1. A cell is hatched exactly when fewer than two towers reach it, or its best crossing angle, in
   tenths of a degree, is below the threshold.
2. A larger error never gets a lighter shade, and every error above the top band gets the last
   colour.
3. I can always tell a hatched cell from a shaded one.
4. The PPM has exactly as many pixel bytes as its header promises.
5. The same seed and layout always give the same file.
6. The legend counts every cell once, under the colour that it has on the map.
7. Adding a tower never hatches a cell, or raises its error.
