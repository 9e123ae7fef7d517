# Notes

## Open questions
- **May the check of `--out` make a file for an instant?** It begins a real save and gives it up,
  since only that finds what a save would without looking at other files. So an empty hidden file is
  beside `--out` for a moment, typically under a millisecond. A run that's killed just then leaves
  it there, against rule 9, until the next run with that `--out` removes it.

## Rules that must always hold
1. A cell is hatched exactly when fewer than two towers reach it, or its best crossing angle, in
   tenths of a degree, is below the threshold.
2. A larger error never gets a lighter shade, and every error above the top band gets the last
   colour.
3. I can always tell a hatched cell from a shaded one.
4. The PPM has exactly as many pixel bytes as its header promises.
5. The same seed and layout always give the same file.
6. The legend counts every cell once, under the colour that it has on the map.
7. Adding a tower never hatches a cell, or raises its error.
8. No value that I give on the command line is silently dropped in favour of another.
9. A run that's refused, can't save its map, or is stopped before writing it, leaves my files as
   they were and adds none.
10. No other choice of N candidates puts more of the study area on target than the one that's ranked
    first.
11. The saved map, legend and summary are byte for byte those that I get by giving the chosen sites
    with `-t`. Each rank's counts are those that its sites get by `-t`, with the same target and
    area.
12. `--show-area` changes no pixel that's off the line, and no count, error or rank. Its line never
    hides a whole cell.
13. I'm told whenever a corner of my study area is off the map, and only then.

## Other rules
- How far a cell's centre is east and north of a tower is taken to the nearest micrometre, as is
  the range.
- A tower reaches a cell whose centre is at exactly its range. Hills don't block a signal.
- A crossing angle is the acute one, from 0 to 90 degrees, rounded to the nearest tenth.
- Crossing angles are those of the bent bearings, so the seed moves the edge of the hatching a
  little.
- Bearings are whole lines, so two that meet behind a tower do cross.
- The best pair is the safe pair with the smallest expected error.
- The safe angle doesn't depend on the bearing error, and the command gives no warning where the
  error formula stops holding.
- A tower on a cell's very centre reaches it but has no bearing, so its pairs cross at 0 degrees.
- With `--min-angle 0`, parallel bearings get the last colour, and their error prints as "unbounded".
- A band includes its upper limit.
- The summary's errors cover only the cells that aren't hatched. Of two middle values, the median
  is the larger.
- A layout may have fewer than two towers, and towers may share a spot or stand off the map.
- Real layouts have a few dozen towers at most, so it's fine that time grows with their square.
- An option's short and long names are one option, and `--range=800` is the same as `--range 800`.
  If several options are repeated, the refusal names just one, by its long name.
- The command line is read only as far as `-h` or `--help`, so a repeat after that isn't refused.
  The help is printed, and no map is made.
- At `--zoom 1`, the legend says "Towers aren't marked at zoom 1." At any other zoom it describes a
  tower's mark. Neither depends on how many towers there are, or where they stand.
- With `--show-area`, the legend says "The study area isn't drawn at zoom 1." At any other zoom it
  describes the teal line, even if the whole outline is off the map.
- `--out` replaces a file without asking. It can't be a pipe or `/dev/stdout`. If standard
  output is redirected to the same file, the map is saved and the legend is lost without a warning.
  That isn't refused, and the program is to get no more access in order to notice it.
- A failure that only shows while writing, such as a full disk or a folder that was removed during
  the run, is reported after the work, and no legend or ranking is printed.
- An area's corners are taken to the nearest micrometre, as the cells' centres are. Any run of
  whitespace separates two corners, so there can be none after a comma.
- The map's border is taken to the nearest micrometre too, and then compared with the corners. One
  that's outside gets the warning even if a larger map would add no cell to the area.
- An outline may repeat a corner, or enclose nothing. The cells on it still belong, even on an edge
  that's drawn out and back.
- A pixel is on the study area's line if its centre is at most one pixel from an edge. That's judged
  exactly, from the corners in micrometres and the cell size as a decimal. So an edge that runs
  along pixels' centres is three pixels wide, and one that's just off the map can still show.
- A cell's top left pixel isn't teal if the line and the towers' marks cover all its other pixels.
  Every other pixel on the line is teal, unless it's part of a mark.
- Sites are compared to the nearest micrometre, as they're printed. That decides their order, and
  whether a candidate is on the same spot as another or as a tower. A chosen mast still stands
  exactly where it was given.
- A cell whose error is "unbounded" is usable, and is never on target.
- `--choose` picks N sites even if some of them add nothing, or no choice has a usable cell.
- The ranking's counts are grouped with commas, like the summary's.
- If a command has several mistakes, the refusal names just one.
- To keep the arithmetic in range, coordinates are within 1e9 m of the origin, lengths are from
  0.001 to 1e9 m, a grid's side has at most 1,000,000 cells, and `--zoom` is at most 1,000.
- A size that's over both the limit on cells and the one on pixels is refused for its `--grid`.
