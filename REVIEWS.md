# Reviews

## 2027-01-07: independent review
Read the code and every claim against the spec. Ran the built program against an exact model on
thousands of flat layouts with decimal lengths. Tried odd options, large seeds, links, pipes,
devices, a file size limit, a closed output, a kill, the largest grids and up to 200 towers.

### Bugs, all fixed
All three came from rounding decimal lengths to floats. Each command also needs `-o FILE`.
1. `-t 18.45,6.15 -t 18.45,900 --range 2400 --bearing-error 2 --grid 2x1 --cell-size 12.3`. The
   second cell is under a tower, so it should be hatched. It was the best cell on the map.
2. `-t 112.6,312.8 -t 312.8,913.4 --range 2400 --bearing-error 0 --max-bias 0 --min-angle 0
   --grid 1x1`. The bearings are parallel, so the error should be "unbounded". It was 0.0 m, in the
   palest shade, and with `--bearing-error 2` it was 721789723212892416.0 m.
3. `-t 1024.9,12.5 -t 12.5,500 --range 1012.4 --bearing-error 2 --grid 1x1`. The cell is at exactly
   the first tower's range, so it should be shaded. It was hatched as out of reach.

### Gaps in the claims, both closed
- `main` could mark the wrong towers, or describe another layout in the legend.
- Where two towers shared a spot, one of their bearings could have been anything.

### Questions for the owner, since settled
These describe the program at the time of the review. NOTES.md and README.md have the answers.
- **Should the safe angle depend on the bearing error?** For two towers 1 km off that cross at 30
  degrees, the formula gives 99 m for a bearing error of 2 degrees, and simulated fixes give 103 m.
  For 5 degrees it gives 247 m. About 70% of fixes are still within that, but a few are so far off
  that their root mean square is many kilometres. The command could warn of this.
- **Should bearings that meet behind a tower count as crossing?** They do, since bearings are taken
  as whole lines. On README's example, 5 shaded cells of 30,000 take their error from such a pair.
  They could be hatched instead.
- **Should a repeated option be refused?** `-t A --range 100 -t B --range 2400` looks like a range
  for each tower, but both get 2400 m. Only the summary shows that.
- **Should `-o map.ppm > map.ppm` be refused?** It saves the map, loses the legend and exits with 0.
  To notice, the program would need leave to look at `/dev/stdout`, and a weaker claim about the
  files that it uses.
- **Should towers be marked at `--zoom 1`?** They aren't, so that no cell is hidden, but the legend
  still says what a tower looks like.
- **Do layouts have hundreds of towers?** Every pair in range is tried at every cell. On four cores,
  1000x750 cells take 0.6 s with 10 towers, 6 s with 50 and 82 s with 200.

## 2027-01-07: review after scoring, choosing and `--show-area`
**No bug found.** Read the code and every claim, and ran the built program:
- on about 3,900 random commands, with ties, decimal cell sizes, far corners and outlines that cross
  themselves. The area's cells and the line's pixels matched exact fractions. The ranks matched a
  separate model on flat ground, and each choice's run by `-t` with hills. Each chosen map was that
  of its sites by `-t`, in a shuffled order.
- on the given cases, README's example of choosing, and odd spellings, repeats and numbers.
- with links, pipes, devices, odd file names, a file size limit, four runs saving one file, and a
  single core.
- with 12,000 corners, 40 towers and 20 candidates, zoom 1,000, and maps far too large for memory.
  A map that only just exceeds the memory wasn't tried.

### Questions for the owner, since settled
Each command also needs `-t 1500,1200 -t 3300,1300 -t 2400,2400 --range 2400 --bearing-error 2
--target 75 --area "2000,1500 4500,1500 4500,3500 2000,3500" -o FILE`.
1. **Should the score warn when part of the study area is off the map?** With `--grid 200x150` the
   whole area is on the map, and 37.0% is on target. With `--grid 100x80`, 95% of it is off the map,
   and the report says "On target 400 of 400 (100.0%)". `--choose` ranks by the same cells. An
   outline may leave the map, but nothing that's printed says that it did.
2. **Should the legend describe a line that isn't drawn?** `--grid 200x150 --zoom 1 --show-area`
   exits with 0 and prints "A teal line is the edge of the study area.", but no pixel is teal. The
   ticket asks for the line "whatever the zoom", and a reader could conclude that the outline is off
   the map. The same mismatch for towers was treated as a fault. NOTES.md has this as an open
   question, and README.md and the help say that the line isn't drawn.

On fine grids, two jobs are slow. On four cores, choosing 10 of 20 takes 3.5 s for 200x150 cells and
91 s for 1000x750. On 2000x1500 cells, an area takes 6 s with 2,000 corners and 34 s with 12,000.

## 2027-01-07: second review of the same code
**No bug found.** Read the code and its claims, and ran the built program where the last review
hadn't:
- on 3,000 random layouts with hills, against a separate model that shares only the noise and finds
  each fix by intersecting two lines. Biases were up to 90 degrees, and about half of the runs chose
  sites. Every pixel outside the marks, the legend, the summary's errors and their places, the count
  on target and the ranks agreed.
- on files of 2.3 and 4.4 GB. Each had the size that its header promised, and the right colour in
  the middle of every cell. A 5000x3750 grid with `--target` took 8 s and 2 GB.
- with an interrupt, a termination and a hang-up during the save. The old map was kept each time.
  A hidden part file stays beside it until the next save.
- with standard output closed, dangling, looping and hard links, and a 255-byte file name.
- on pasted text, such as CR LF, thousands separators, and corners as `X Y,X Y` or `X,Y,Z`. Each was
  read rightly or refused.
- with the same content twice, and one outline inside another. A repeated tower only turns some
  grey hatching blue, and an inner outline cuts a hole.

### Questions for the owner, since settled
The last review's two questions were still open. Each command here also needs `--bearing-error 2`.
1. **Should an outline that's given twice be refused?** Take `-t 1500,1200 -t 3300,1300 -t 2400,2400
   --range 2400 --grid 200x150 --target 75 --show-area -o FILE`. With `--area "1000,1000 4000,1000
   4000,3000 3000,3000"`, the area has 6,440 cells and 64.6% are on target. With those corners
   pasted twice, it has only the 80 cells on its edge, and 57.5% are on target. That follows the
   even-odd rule, and the count is printed. But the two maps are the same byte for byte, so
   `--show-area` makes the mistake look right.
2. **Should a bad `--out` be noticed before the work is done?** Take `-t 2500,1900 --range 9000
   --grid 1000x750 --cell-size 5 --target 40 --choose 10 -o missing/map.ppm`, with the 20 candidates
   of test/run.sh. It worked for 155 s on four cores, and then said that there's no such folder and
   exited with 1. The ranking wasn't printed, so the whole run has to be repeated.
3. **Should a map that only just exceeds the memory be refused?** README.md promises exit code 102.
   On a 24 GB machine, its first example does exit with 102 at once with `--zoom 600`. With
   `--zoom 400` it was granted 28 GB, and was still filling that when I stopped it at 18 GB. I didn't
   let it exhaust the machine, so **I haven't seen how it ends**. I'd expect the system to kill it,
   with no message and another code. The old map was kept.
