# Reviews

## 2027-01-07: independent review
Read the code and every claim against the spec. Ran the built program against an exact model on
thousands of flat layouts with decimal lengths. Tried odd options, large seeds, links, pipes,
devices, a file size limit, a closed output, a kill, the largest grids and up to 200 towers.

### Bugs, all fixed
All three came from rounding decimal lengths to floats. Each command also needs `-o FILE`.
1. `-t 18.45,6.15 -t 18.45,900 --range 2400 --bearing-error 2 --grid 2x1 --cell-size 12.3`. The
   second cell is under a tower, so it should be hatched. It was the best cell on the map.
2. `-t 112.6,312.8 -t 312.8,913.4 --range 2400 --bearing-error 0 --max-bias 0 --min-angle 0
   --grid 1x1`. The bearings are parallel, so the error should be "unbounded". It was 0.0 m, in the
   palest shade, and with `--bearing-error 2` it was 721789723212892416.0 m.
3. `-t 1024.9,12.5 -t 12.5,500 --range 1012.4 --bearing-error 2 --grid 1x1`. The cell is at exactly
   the first tower's range, so it should be shaded. It was hatched as out of reach.

### Gaps in the claims, both closed
- `main` could mark the wrong towers, or describe another layout in the legend.
- Where two towers shared a spot, one of their bearings could have been anything.

### Questions for the owner, since settled
These describe the program at the time of the review. NOTES.md and README.md have the answers.
- **Should the safe angle depend on the bearing error?** For two towers 1 km off that cross at 30
  degrees, the formula gives 99 m for a bearing error of 2 degrees, and simulated fixes give 103 m.
  For 5 degrees it gives 247 m. About 70% of fixes are still within that, but a few are so far off
  that their root mean square is many kilometres. The command could warn of this.
- **Should bearings that meet behind a tower count as crossing?** They do, since bearings are taken
  as whole lines. On README's example, 5 shaded cells of 30,000 take their error from such a pair.
  They could be hatched instead.
- **Should a repeated option be refused?** `-t A --range 100 -t B --range 2400` looks like a range
  for each tower, but both get 2400 m. Only the summary shows that.
- **Should `-o map.ppm > map.ppm` be refused?** It saves the map, loses the legend and exits with 0.
  To notice, the program would need leave to look at `/dev/stdout`, and a weaker claim about the
  files that it uses.
- **Should towers be marked at `--zoom 1`?** They aren't, so that no cell is hidden, but the legend
  still says what a tower looks like.
- **Do layouts have hundreds of towers?** Every pair in range is tried at every cell. On four cores,
  1000x750 cells take 0.6 s with 10 towers, 6 s with 50 and 82 s with 200.
