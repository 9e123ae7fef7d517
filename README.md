# fixmap

Wildlife crews track radio-collared animals from fixed towers. At each tower they take a *bearing*,
which is the direction that a collar's signal comes from. The point where two bearings cross is a
*fix*, their estimate of where the animal is. No bearing is perfect, so a fix is poor where the
towers are far away, where the two bearings are nearly parallel, or where hills bend the signal.

fixmap shows where in a valley the fixes would be poor, before you raise the masts. You give it a
layout of towers, and it saves a map of the error to expect at each spot. It can also score a layout
for your study area, and choose the best sites for new masts.

## Making a map
Build the program, and run it on a layout of three towers:

    stet build
    tmp/main -t 1500,1200 -t 3300,1300 -t 2400,2400 --range 2400 --bearing-error 2 \
      --grid 200x150 --seed 7 -o map.ppm

- Each `-t X,Y` is a tower, in metres east and north of the map's south-west corner.
- `--range` is how far every tower can hear a collar, in metres.
- `--bearing-error` is the standard deviation of every tower's bearings, in degrees.
- `--grid` is the number of cells across and up the map. A cell is 25 m wide unless you give
  `--cell-size`, so this map covers 5,000 by 3,750 m.
- `--seed` picks the hills. They're imagined, and aren't your real ones, so try several seeds.
- `-o` names the picture to save, which is in the PPM format.

`--help` lists the other options, such as the strength of the hills (`--max-bias`, 3 degrees) and
the pixels along a cell's side (`--zoom`, 4).

The command saves map.ppm, and prints a legend and a summary:

    Colour       Expected error                    Cells  Share
    #fffacd      up to 25 m                            0   0.0%
    #fee696      up to 50 m                          152   0.5%
    #fdc869      up to 75 m                        7,973  26.6%
    #faa24b      up to 100 m                       4,430  14.8%
    #f0783a      up to 125 m                       2,381   7.9%
    #dc4c32      up to 150 m                       2,703   9.0%
    #b82a30      up to 175 m                       2,132   7.1%
    #88142e      up to 200 m                       1,740   5.8%
    #480828      over 200 m                        1,015   3.4%
    #3c6096 \\\  best crossing below 30.0 degrees    953   3.2%
    #aaaaaa ///  fewer than two towers reach       6,521  21.7%
    A white dot in a black ring is a tower.

    Map           200 x 150 cells of 25 m
    Towers        3, with a range of 2400 m
    Usable        22,526 of 30,000 (75.1%)
    Best error    47.1 m at 3112.5,2262.5
    Median error  90.4 m
    Worst error   255.6 m at 3937.5,3262.5

## Reading the map
North is up, and each tower is marked by a white dot in a black ring.

- **A shaded cell is usable.** Its colour gives the *expected error*, which is how far a fix there
  would typically be from the animal. The shades run from pale yellow to dark red as the error
  grows. There are eight bands of 25 m (`--band-width`), and a last colour for anything above them.
- **Blue hatching is an unsafe crossing.** Two or more towers reach the cell, but no two of their
  bearings cross at the safe angle of 30 degrees (`--min-angle`) or more.
- **Grey hatching is out of reach.** Fewer than two towers reach the cell, so it has no fix.

The legend counts the cells of each kind. The summary gives the best, median and worst errors of the
usable cells, and says where the best and the worst are.

In the example, the error is mostly under 75 m among the towers, and it grows further out. A blue
wedge lies behind each tower, where only two towers reach and they're nearly in line. The map's
corners are out of reach.

## Scoring a layout
`--target METRES` is the largest error that your study can accept. It adds three lines to the
summary. They count the study area's cells, those that are usable, and those that are *on target*,
which means that their error is at most the target.

The study area is the whole map, unless you also outline it with `--area "X,Y X,Y X,Y ..."`. The
outline needs three or more corners, closes itself, and may be concave. A cell belongs if its centre
is inside the outline or exactly on it. The picture, legend and summary still cover the whole map.

`--show-area` draws the outline as a teal line, about two pixels wide, and adds it to the legend. It
needs `--area`. The line goes over the cells and under the towers.

## Choosing sites
Give up to 20 sites where a mast could stand, each by `--candidate X,Y`, and `--choose N` picks the
N that put most of the study area on target. It needs `--target`. Any `-t` towers always stay, and a
candidate can't share a spot with one of them or with another candidate.

    tmp/main -t 900,1700 -t 2000,700 --range 2400 --bearing-error 2 --grid 200x150 --seed 7 \
      --target 75 --area "200,200 1300,200 3900,2100 3900,2900 2900,2900 200,1100" \
      --candidate 2500,2900 --candidate 1800,1100 --candidate 2600,500 \
      --candidate 300,2000 --candidate 1000,1100 --candidate 3400,900 --choose 2 \
      --show-area -o map.ppm

The map, legend and summary are those of the best choice. They're followed by its score, and by the
best five choices, in case a landowner refuses:

    Study area    8,144 of 30,000 cells
    Usable in it  7,912 of 8,144 (97.2%)
    On target     5,262 of 8,144 (64.6%) within 75 m

    Rank  On target  Usable  Sites
       1      5,262   7,912  1800,1100 2500,2900
       2      4,638   7,688  1000,1100 3400,900
       3      4,563   7,883  1800,1100 3400,900
       4      4,506   7,688  1000,1100 2500,2900
       5      4,331   6,906  1000,1100 2600,500

A tie goes to the choice with more usable cells in the study area, and then to the one whose sites
come first, by X and then Y. The ranking is for one seed's hills, so close ranks may swap with
another seed.

## How the error is worked out
Each tower in range takes a bearing on the cell's centre. The hills turn that bearing by a bias,
which is read from a smooth field of noise, halfway along the signal's path.

For two towers at distances `a` and `b`, whose bearings have a standard deviation of `s` radians and
cross at the angle `c`, fixes scatter by `s * sqrt(a² + b²) / sin(c)`. The bias also shifts the
point where the bearings meet. The expected error is `sqrt(scatter² + shift²)`, and a cell shows the
smallest of those among the pairs that cross at a safe angle.

That formula holds while the crossing angle is many times the bearing error. With an error of 5
degrees at a crossing of 30, most fixes are still within it, but a few land very much further off.
The safe angle doesn't follow the bearing error, and the command doesn't warn you of this.

## Limits and rare cases
**Mistakes.** The command exits with 2 if it refuses an option or a size, and with 1 if the map or
the legend can't be written. Only `-t` (or `--tower`) and `--candidate` can be repeated. Any other
option that's given twice is refused, even with the same value. Once the options are accepted, a
trial save checks that the file can be made. So a missing folder is reported before any site is
chosen or any error is worked out.

**Size.** A grid can have at most 25,000,000 cells, and a picture at most 400,000,000 pixels, which
is the cells times the square of `--zoom`. A grid of 5000x5000 at zoom 4 is exactly at both limits.
That map is a 1.2 GB file, and needs about 2.7 GB of memory, or 3.3 GB with `--target` and
`--show-area`. On a machine with less, the run may crash or be killed by the system.

**Time.** A map's time grows with the square of the number of towers, so it's meant for a few dozen
at most. `--choose` tries every choice. Choosing 10 of 20 on a 200x150 grid takes a few seconds on
four cores, and the time grows with the study area's cells.

**Small cells.** The marks and the teal line never hide a whole cell. A mark leaves each cell's top
left pixel alone. The line only leaves that pixel if it and the marks cover all the cell's others,
so it may have pinholes. At `--zoom 1` a cell is one pixel, so neither is drawn. The legend then
says "Towers aren't marked at zoom 1." With `--show-area`, it also says "The study area isn't drawn
at zoom 1."

**An outline that leaves the map.** If any corner is outside the map, a line under "On target" says
that the area runs off the map, and that only the part on the map is scored. It says so even if a
larger map would add no cell to the area. A corner on the map's border isn't outside. Sites are
chosen by the part on the map too, and the teal line is cut off at the border. An area that holds no
cell is refused.

**An outline that overlaps itself.** Where an outline crosses itself, the even-odd rule decides what
is inside. It's refused if it goes from one corner straight to another more than once in the same
direction, as one that's pasted twice does. That counts the closing edge. You can still end on your
first corner, or join two plots by going out and back along an edge. **No other overlap is
noticed.** Ground that's enclosed twice in some other way, such as by a copy that's reversed or
slightly moved, is left out by the even-odd rule.

## What's proved
`stet prove` proves these for every input. They're about runs that finish, and don't rule out a
crash or running out of memory. They also take some steps as given, such as the geometry of a
bearing, and the next section lists those.

Cells:
- A cell is hatched exactly when fewer than two towers are found to reach it, or every pair of its
  bearings is found to cross below the safe angle.
- A shaded cell's error is the smallest of those worked out for its safe pairs.
- Adding a tower, anywhere in the list, never hatches a cell or raises its error.

The picture:
- An error gets the shade of the band that holds it. A larger error never gets a lighter shade, and
  every error above the top band gets the last colour.
- Apart from the towers' marks and the study area's line, every pixel shows its own cell's shade, or
  the right one of the two hatchings.
- The marks and the line never hide a whole cell, so at `--zoom 1` neither is drawn.
- A mark covers everything within 7 pixels of its tower, except each cell's top left pixel.
- The pixels that are found to be on the line are teal, except under a mark. The only other gaps are
  the top left pixels of cells that would be hidden.
- The shades, the two hatchings, the marks and the line share no colour.
- The PPM's header gives the picture's width and height. Exactly three bytes follow for each pixel,
  and they are its colour.

The counts:
- The legend counts every cell once, under the shade or hatching that it has on the map.
- The summary's count of usable cells, and their best, median and worst errors, are right.
- Of the cells that are found to be in the study area, a score counts exactly those that are usable,
  and those whose error is at most the target.

Choosing:
- Every choice of N candidates is ranked, by cells on target and then by usable cells. So no choice
  puts more on target than the first.
- Each choice has the counts that you'd get by adding its sites with `-t`, after your towers.
- The map is of your towers and the first choice.

A run:
- A run that exits with 2 touches no file.
- No run surveys more than 25,000,000 cells, or draws more than 400,000,000 pixels.
- No site is chosen, and no cell's error is worked out, until a trial save has passed. The real save
  doesn't begin until the map's bytes are ready.
- The program uses no clock, file, environment variable or random source, except to read its options
  and save the map.

## What's only tested
`stet test --scripts` checks these on examples and on generated inputs.

The steps that the proofs take as given:
- Your options reach the calculations as you gave them. They're refused as described, including a
  repeat of each one in any spelling, and a size that's exactly at the limits is accepted.
- Each cell's position, the towers that reach it, their bearings and angles, and each pair's error
  are worked out rightly. On flat ground, a cell at exactly a tower's range, under a tower or in
  line with two is judged as exact arithmetic would judge it, with decimal lengths too.
- An outline holds the cells that a plain model says, either way round. Its line has the pixels that
  a plain model says, with decimal cell sizes too.
- The map's bytes are saved, and the results are printed with the right labels, positions and
  percentages.

The map and the report:
- The same seed and layout give the same file, whatever the order of the towers.
- On small generated layouts, each cell's colour in the saved file, the legend and the summary agree
  with a plain model of the whole program.
- The expected error agrees with a simulation of thousands of plotted fixes, for a bearing error of
  1 degree and crossings of 35 degrees or more.
- The shades, hatchings, marks and line look different, and the hatchings are striped.
- With a tower on the map, the legend describes a tower's dot exactly when the picture has one. With
  an outline on the map and no towers, it describes a teal line exactly when there is one.
- On small generated layouts, `--show-area` only turns pixels teal and adds its line to the legend.
- You're told that the study area runs off the map exactly when a corner does, with decimal cell
  sizes too.
- At the ends of every option's range, no crossing angle or error is NaN, and no error is negative.
  That's also checked on every run, which would stop with no map saved.

Choosing:
- Ties are broken by site, and no choice is listed twice. The whole ranking agrees with one that's
  made by surveying every choice.
- On small generated layouts, choosing gives the same file, legend and summary as the chosen sites
  do by `-t`, and each printed rank has the counts that its sites get by `-t`.
- Choosing 10 of 20 on a 200x150 grid takes under a minute.

Saving:
- The trial save notices a file that can't be made, and a failed run never leaves half a map.
- A run that can't save its map, or is stopped as it works, changes no file and adds none. NOTES.md
  gives the one exception, under rule 9.
