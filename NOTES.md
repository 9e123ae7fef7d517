# Notes

## Rules that must always hold
1. A cell is hatched exactly when fewer than two towers reach it, or its best crossing angle, in
   tenths of a degree, is below the threshold.
2. A larger error never gets a lighter shade, and every error above the top band gets the last
   colour.
3. I can always tell a hatched cell from a shaded one.
4. The PPM has exactly as many pixel bytes as its header promises.
5. The same seed and layout always give the same file.
6. The legend counts every cell once, under the colour that it has on the map.
7. Adding a tower never hatches a cell, or raises its error.
8. No value that I give on the command line is silently dropped in favour of another.
9. A run that's refused, can't save its map, or is stopped before writing it, leaves my files as
   they were and adds none. The one exception is the trial save, which makes an empty hidden file
   beside `--out` for an instant. A run that's killed just then leaves that file there, until the
   next run with the same `--out` removes it.
10. No other choice of N candidates puts more of the study area on target than the one that's ranked
    first.
11. The saved map, legend and summary are byte for byte those that I get by giving the chosen sites
    with `-t`. Each rank's counts are those that its sites get by `-t`, with the same target and
    area.
12. `--show-area` changes no pixel that's off the line, and no count, error or rank. Its line never
    hides a whole cell.
13. I'm told whenever a corner of my study area is off the map, and only then.

## Other rules
Cells:
- Lengths and positions are compared to the nearest micrometre. That goes for the range, for how far
  a cell's centre is east and north of a tower, and for the centres, corners and border that decide
  the study area or refuse its outline. It also decides the order of sites, and whether two are on
  the same spot, but a chosen mast still stands exactly where it was given.
- A layout may have fewer than two towers, and towers may share a spot or stand off the map.
- A tower reaches a cell whose centre is at exactly its range. Hills don't block a signal.
- A crossing angle is the acute one between two bent bearings, rounded to the nearest tenth of a
  degree. So the seed moves the edge of the hatching a little. Bearings are whole lines, so two that
  meet behind a tower do cross.
- A tower on a cell's very centre reaches it but has no bearing, so its pairs cross at 0 degrees.
- With `--min-angle 0`, parallel bearings have an error that prints as "unbounded". Such a cell gets
  the last colour, is usable, and is never on target.

The legend and the summary:
- A band includes its upper limit.
- Of two middle errors, the median is the larger.
- What the legend says of the towers' marks and the study area's line depends on the zoom, and not
  on whether a tower or any of the outline is on the map.

The study area and choosing:
- Any run of whitespace separates two corners, so there can be none after a comma.
- An outline may repeat a corner, or enclose nothing. The cells on it still belong, even on an edge
  that's drawn out and back.
- A pixel is on the study area's line if its centre is at most one pixel from an edge. That's judged
  exactly, from the corners in micrometres and the cell size as a decimal. So an edge that runs
  along pixels' centres is three pixels wide, and one that's just off the map can still show.
- `--choose` picks N sites even if some of them add nothing, or no choice has a usable cell.

The command line and the file:
- An option's short and long names are one option, and `--range=800` is the same as `--range 800`.
- If a command has several mistakes, the refusal names just one. A repeated option is called by its
  long name, and a size that's over both limits is refused for its `--grid`.
- The command line is read only as far as `-h` or `--help`, so a repeat after that isn't refused.
  The help is printed, and no map is made.
- To keep the arithmetic in range, coordinates are within 1e9 m of the origin, lengths are from
  0.001 to 1e9 m, a grid's side has at most 1,000,000 cells, and `--zoom` is at most 1,000.
- `--out` replaces a file without asking. It can't be a pipe or `/dev/stdout`. If standard output is
  redirected to the same file, the map is saved and the legend is lost without a warning.
- A failure that only shows while writing, such as a full disk or a folder that was removed during
  the run, is reported after the work, and no legend or ranking is printed.
