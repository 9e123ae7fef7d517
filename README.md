# fixmap

Maps how good radio fixes would be from a proposed layout of towers, before you raise the masts. It
saves a PPM picture, and prints a legend and a summary.

    stet build
    tmp/main -t 1500,1200 -t 3300,1300 -t 2400,2400 --range 2400 --bearing-error 2 \
      --grid 200x150 --seed 7 -o map.ppm

Each `-t X,Y` is a tower, in metres east and north of the map's south-west corner. Cells are 25 m
wide unless you give `--cell-size`. `--help` lists the other options, such as the safe angle
(`--min-angle`, 30 degrees) and the strength of the hills (`--max-bias`, 3 degrees).

North is up. Cells run from pale yellow to dark red as the error grows, in eight bands of
`--band-width` and a last colour for anything above them. Grey hatching means that fewer than two
towers reach a cell, and blue that no two bearings cross at a safe angle. Dots are towers.

It exits with 2 for a wrong option, and with 1 if the map or the legend can't be written.

## The model
Each tower in range takes a bearing on the cell's centre. The hills turn that bearing by a smooth
noise field, read halfway along the signal's path. The hills come from `--seed` and aren't your real
ones, so try a layout with several seeds.

For two towers at distances `a` and `b`, whose bearings have a standard deviation of `s` radians and
cross at the angle `c`, fixes scatter by `s * sqrt(a² + b²) / sin(c)`. The bias also shifts the point
where the bearings meet. The expected error is `sqrt(scatter² + shift²)`, and a cell shows the
smallest of those among its safe pairs.

## What's proved
- A cell is hatched exactly when fewer than two towers reach it, or every pair of its bearings
  crosses below the threshold. A shaded cell's error comes from a pair that crosses safely. Working
  out the distances, bearings, angles and errors is only tested.
- A larger error never gets a lighter shade, and every error above the top band gets the last colour.
- Every pixel shows its own cell, and no shade is a colour of the hatching. The exception is a
  tower's mark, which never covers a cell's top left pixel. Where the marks go is only tested.
- The PPM has three bytes after its header for each pixel of its width and height. The header's
  wording is only tested.
- The legend's tally counts each cell once, under its colour. Printing it is only tested.

## What's only tested
- The same seed and layout give the same file, whatever the order of the towers. The compiler also
  checks that the code which makes the picture reads no clock, file or random source.
- Adding a tower never makes a cell worse.
- The expected error agrees with a simulation of thousands of plotted fixes.
- Options are read and refused as described, and a failed run never leaves half a map.
