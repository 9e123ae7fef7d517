# fixmap

Maps how good radio fixes would be from a proposed layout of towers, before you raise the masts. It
saves a PPM picture, and prints a legend and a summary.

    stet build
    tmp/main -t 1500,1200 -t 3300,1300 -t 2400,2400 --range 2400 --bearing-error 2 \
      --grid 200x150 --seed 7 -o map.ppm

Each `-t X,Y` is a tower, in metres east and north of the map's south-west corner. All towers share
one range and one bearing error. Cells are 25 m wide unless you give `--cell-size`. `--help` lists
the other options, such as the safe angle (`--min-angle`, 30 degrees) and the strength of the hills
(`--max-bias`, 3 degrees). Only `-t` (or `--tower`) and `--candidate` can be repeated. Any other
option that's given twice is refused, even with the same value.

North is up. Cells run from pale yellow to dark red as the error grows, in eight bands of
`--band-width` and a last colour for anything above them. Grey hatching means that fewer than two
towers reach a cell, and blue that no two bearings cross at a safe angle. Dots are towers. At
`--zoom 1` towers aren't marked, and the legend says so.

A grid can have at most 25,000,000 cells, and a picture at most 400,000,000 pixels, which is the
cells times the square of `--zoom`. 5000x5000 cells at zoom 4 is exactly at both limits. That map is
a 1.2 GB file, and needs about 2.7 GB of memory, or 3.3 GB with `--target` and `--show-area`. On a
machine with less, the run may crash or be killed by the system.

It exits with 2 for a wrong or repeated option, or a size over those limits, and with 1 if the map
or the legend can't be written. If the file can't be made, as when its folder is missing, it says so
before it chooses sites or works out any error. A wrong option is reported first.

## Scoring a layout
`--target METRES` is the largest error that your study can accept. It adds three lines to the
summary, which count the study area's cells, those that aren't hatched, and those of them whose
error is at most the target.

The study area is the whole map, unless you also outline it with `--area "X,Y X,Y X,Y ..."`. The
outline needs three or more corners, closes itself, and may be concave or leave the map. A cell
belongs if its centre is inside or exactly on it, by the even-odd rule if it crosses itself. An area
that holds no cell is refused. The picture, legend and summary still cover the whole map.

An outline is refused if it goes from one corner straight to another more than once in the same
direction, as one that's pasted twice does. That counts the closing edge, and compares corners to
the nearest micrometre. You can still end on your first corner, or join two plots by going out and
back along an edge. **No other overlap is noticed.** Ground that's enclosed twice in some other way,
such as by a copy that's reversed or slightly moved, is left out by the even-odd rule.

If any corner is outside the map, a line under "On target" says that the area runs off the map, and
that only the part on the map is scored. Sites are chosen by that part too. A corner on the map's
border, to the nearest micrometre, isn't outside.

`--show-area` draws the outline as a teal line, about two pixels wide, and adds it to the legend.
It needs `--area`. The line goes over the cells and under the towers, and is cut off where it leaves
the map. It never hides a whole cell: one that would be hidden keeps its top left pixel. So the line
may have pinholes, and isn't drawn at `--zoom 1`, where a cell is one pixel. There the legend says
that it isn't drawn.

## Choosing sites
Give up to 20 sites where a mast could stand, each by `--candidate X,Y`, and `--choose N` picks the
N that put most of the study area on target. It needs `--target`. Any `-t` towers always stay, and a
candidate can't share a spot with one of them or with another candidate.

    tmp/main -t 900,1700 -t 2000,700 --range 2400 --bearing-error 2 --grid 200x150 --seed 7 \
      --target 75 --area "200,200 1300,200 3900,2100 3900,2900 2900,2900 200,1100" \
      --candidate 2500,2900 --candidate 1800,1100 --candidate 2600,500 \
      --candidate 300,2000 --candidate 1000,1100 --candidate 3400,900 --choose 2 \
      --show-area -o map.ppm

The map, legend and summary are those of the best choice. They're followed by its score, and by the
best five choices, in case a landowner refuses:

    Study area    8,144 of 30,000 cells
    Usable in it  7,912 of 8,144 (97.2%)
    On target     5,262 of 8,144 (64.6%) within 75 m

    Rank  On target  Usable  Sites
       1      5,262   7,912  1800,1100 2500,2900
       2      4,638   7,688  1000,1100 3400,900
       3      4,563   7,883  1800,1100 3400,900
       4      4,506   7,688  1000,1100 2500,2900
       5      4,331   6,906  1000,1100 2600,500

A tie goes to the choice with more usable cells in the study area, and then to the one whose sites
come first, by X and then Y. The ranking is for one seed's hills, so close ranks may swap with
another seed.

Every choice is tried. Choosing 10 of 20 on a 200x150 grid takes a few seconds on four cores, and
the time grows with the study area's cells.

## The model
Each tower in range takes a bearing on the cell's centre. The hills turn that bearing by a smooth
noise field, read halfway along the signal's path. The hills come from `--seed` and aren't your real
ones, so try a layout with several seeds.

For two towers at distances `a` and `b`, whose bearings have a standard deviation of `s` radians and
cross at the angle `c`, fixes scatter by `s * sqrt(a² + b²) / sin(c)`. The bias also shifts the
point where the bearings meet. The expected error is `sqrt(scatter² + shift²)`, and a cell shows the
smallest of those among its safe pairs.

That formula holds while the crossing angle is many times the bearing error. With an error of 5
degrees at a crossing of 30, most fixes are still within it, but a few land very much further off.

## What's proved
The proofs are about runs that finish. They don't rule out a crash, or running out of memory.

They cover the calculations, and not what comes before or after them. It's only tested that your
options reach the calculations as you gave them, that the map's bytes are saved, and that the
results are printed with the right labels, positions and percentages.

Cells:
- A cell is hatched exactly when fewer than two towers reach it, or every pair of its bearings
  crosses below the safe angle. A shaded cell's error is the smallest among its safe pairs. Working
  out where a cell is, which towers reach it, their bearings and angles, and each pair's error is
  only tested.
- Adding a tower, anywhere in the list, never hatches a cell or raises its error.

The picture:
- An error gets the shade of the band that holds it. A larger error never gets a lighter shade, and
  every error above the top band gets the last colour.
- Apart from the towers' marks and the study area's line, every pixel shows its own cell's shade, or
  the right one of the two hatchings.
- The marks and the line never hide a whole cell, so at `--zoom 1` neither is drawn.
- A mark covers everything within 7 pixels of its tower, except each cell's top left pixel.
- The line is teal, and goes under the marks. Its only other gaps are the top left pixels of cells
  that would be hidden. Finding which pixels are on the line is only tested.
- The shades, the two hatchings, the marks and the line share no colour. That they look different,
  and that the hatchings are striped, is only tested.
- The PPM's header gives the picture's width and height. Exactly three bytes follow for each pixel,
  and they are its colour.

The report:
- The legend counts every cell once, under the shade or hatching that it has on the map.
- The summary's count of usable cells, and their best, median and worst errors, are right.
- A layout's score counts exactly the study area's cells that aren't hatched, and those of them
  whose error is at most the target. Finding which cells are in the area is only tested.

Choosing:
- Every choice of N candidates is ranked, by cells on target and then by usable cells. So no choice
  puts more on target than the first. Breaking ties by site, and listing no choice twice, are only
  tested.
- Each choice has the counts that you'd get by adding its sites with `-t`, after your towers.
- The map is of your towers and the first choice.

Refusals:
- A refused command, which exits with 2, touches no file. Which commands are refused is only tested.
- No run surveys more than 25,000,000 cells, or draws more than 400,000,000 pixels. That a size at
  those limits is accepted is only tested.
- No site is chosen, and no cell's error is worked out, until a trial save has passed. The real save
  doesn't begin until the map's bytes are ready. That the trial notices a file that can't be made,
  and leaves nothing behind, is only tested.

## What's checked as it runs
No crossing angle or error is NaN, and no error is negative. Either would stop the run, with no map
saved. That no option can cause one is only tested, at the ends of every range.

## What's only tested
- The same seed and layout give the same file, whatever the order of the towers. The compiler also
  checks that the program uses no clock, file, environment variable or random source, except to read
  its options and save the map.
- On small generated layouts, each cell's colour in the saved file, the legend and the summary agree
  with a plain model of the whole program.
- On flat ground, cells at exactly a tower's range, under a tower or in line with two are judged as
  exact arithmetic would judge them, with decimal lengths too.
- The expected error agrees with a simulation of thousands of plotted fixes, for a bearing error of
  1 degree and crossings of 35 degrees or more.
- On small generated layouts, choosing gives the same file, legend and summary as the chosen sites
  do by `-t`, and each printed rank has the counts that its sites get by `-t`. The whole ranking
  agrees with one made by surveying every choice.
- An outline holds the cells that a plain model says, either way round.
- You're told that the study area runs off the map exactly when a corner does, with decimal cell
  sizes too.
- The line has the pixels that a plain model says, with decimal cell sizes too. On small generated
  layouts, `--show-area` only turns pixels teal and adds its line to the legend.
- Choosing 10 of 20 on a 200x150 grid takes under a minute.
- With a tower on the map, the legend describes a tower's dot exactly when the picture has one.
- With an outline on the map and no towers, it describes a teal line exactly when there is one.
- Options are read and refused as described, including a repeat of each one in any spelling, and a
  failed run never leaves half a map.
- A run that can't save its map, or is stopped as it works, changes no file and adds none.
