// The score that --target adds, and the warning that the study area runs off the map.
import server/scenarios { CommandResult, run_command }
import /src/main { count_after, saved_digest, with_tool }
import ./commands { Small, Step, three_masts, two_masts, valley }
import ./expected { legend_of, marked_line, off_map_line, valley_legend, valley_summary }

test "with a target and no area, the whole map is scored" with scenarios {
  legend = legend_of(
    cells: "0 8 498 275 157 160 140 111 60 56 385",
    shares: "0.0 0.4 26.9 14.9 8.5 8.6 7.6 6.0 3.2 3.0 20.8",
  )

  report = """
    {legend}
    {marked_line}

    Map           50 x 37 cells of 100 m
    Towers        3, with a range of 2400 m
    Usable        1,409 of 1,850 (76.2%)
    Best error    47.2 m at 3150,2250
    Median error  90.6 m
    Worst error   255.1 m at 3950,3250

    Study area    1,850 of 1,850 cells
    Usable in it  1,409 of 1,850 (76.2%)
    On target     607 of 1,850 (32.8%) within 82.5 m

    """

  with_tool(() => {
    expect run_command(
      "{three_masts} --grid 50x37 --cell-size 100 --seed 7 --target 82.5 -o map.ppm"
    ) == CommandResult { stdout: report }
  })
}

test "a cell with an unbounded error is usable, and isn't on target" with scenarios {
  legend = legend_of(
    cells: "0 2 2 1 0 0 0 0 1 0 0",
    shares: "0.0 33.3 33.3 16.7 0.0 0.0 0.0 0.0 16.7 0.0 0.0",
    min_angle: "0.0",
  )

  report = """
    {legend}
    {marked_line}

    Map           3 x 2 cells of 500 m
    Towers        2, with a range of 2400 m
    Usable        6 of 6 (100.0%)
    Best error    34.0 m at 750,250
    Median error  65.4 m
    Worst error   unbounded at 250,250

    Study area    6 of 6 cells
    Usable in it  6 of 6 (100.0%)
    On target     5 of 6 (83.3%) within 1000000 m

    """

  with_tool(() => {
    masts = "-t 250,250 -t 1100,-300 --range 2400 --bearing-error 2 --max-bias 0 --min-angle 0"
    command = "{masts} --grid 3x2 --cell-size 500 --target 1000000 -o map.ppm"
    expect run_command(command) == CommandResult { stdout: report }
    expect saved_digest() == "bcbc74b2b81905f675dcad0062297bd7ccafa6c1040edb7a37e60b2ce1dc80c4"
  })
}

test "an area that crosses itself is scored by the even-odd rule" with scenarios {
  legend = legend_of(
    cells: "0 0 4 4 3 4 3 3 3 0 1",
    shares: "0.0 0.0 16.0 16.0 12.0 16.0 12.0 12.0 12.0 0.0 4.0",
  )

  report = """
    {legend}
    {marked_line}

    Map           5 x 5 cells of 500 m
    Towers        2, with a range of 3600 m
    Usable        24 of 25 (96.0%)
    Best error    70.4 m at 1250,250
    Median error  138.0 m
    Worst error   228.4 m at 1750,2250

    Study area    17 of 25 cells
    Usable in it  16 of 17 (94.1%)
    On target     7 of 17 (41.2%) within 125 m

    """

  with_tool(() => {
    masts = "-t -400,-250 -t 1700,-300 --range 3600 --bearing-error 2 --max-bias 0"
    area = "--target 125 --area '250,250 2250,2250 2250,250 250,2250'"
    command = "{masts} --grid 5x5 --cell-size 500 {area} -o map.ppm"
    expect run_command(command) == CommandResult { stdout: report }
    expect saved_digest() == "9593c286f8629ecb15a5b0ce7b2f89148908014fe044cd7e68041554b3bc67af"
  })
}

test "an area may be concave, leave the map and run through cells' centres" with scenarios {
  corners = "-300,-300 1750,250 1750,1250 750,250 250,1250 -300,1250".words().list()
  outline = each(corners.join(" "), corners.reversed().join("  "))
  legend = legend_of(
    cells: "0 3 2 3 1 0 0 0 0 1 5",
    shares: "0.0 20.0 13.3 20.0 6.7 0.0 0.0 0.0 0.0 6.7 33.3",
  )

  report = """
    {legend}
    {marked_line}

    Map           5 x 3 cells of 500 m
    Towers        2, with a range of 1900 m
    Usable        9 of 15 (60.0%)
    Best error    37.9 m at 250,250
    Median error  61.7 m
    Worst error   122.6 m at 1250,1250

    Study area    9 of 15 cells
    Usable in it  6 of 9 (66.7%)
    On target     3 of 9 (33.3%) within 60 m
    {off_map_line}

    """

  with_tool(() => {
    masts = "-t 0,0 -t 1100,0 --range 1900 --bearing-error 2 --grid 5x3 --cell-size 500"
    expect run_command("{masts} --max-bias 0 --target 60 --area '{outline}' -o map.ppm")
      == CommandResult { stdout: report }
  })
}

// A float can't hold these decimals. The first outline's long edge runs through three centres.
test "a centre on the outline belongs, and one a micrometre outside doesn't" with scenarios {
  (side, cells) = each(("36.9", 6), ("36.899999", 3))
  with_tool(() => {
    area = "--target 5 --area '0,0 {side},0 0,{side}'"
    ran = run_command("--range 9 --bearing-error 2 --grid 3x3 --cell-size 12.3 {area} -o map.ppm")
    expect ran.stdout.contains("Study area    {cells} of 9 cells\n")
  })
}

test "a perfect score says that its study area runs off the map" with scenarios {
  legend = legend_of(
    cells: "0 170 2,851 927 684 566 326 272 108 337 1,759",
    shares: "0.0 2.1 35.6 11.6 8.6 7.1 4.1 3.4 1.4 4.2 22.0",
  )

  report = """
    {legend}
    {marked_line}

    Map           100 x 80 cells of 25 m
    Towers        3, with a range of 2400 m
    Usable        5,904 of 8,000 (73.8%)
    Best error    45.8 m at 2487.5,1487.5
    Median error  74.3 m
    Worst error   230.5 m at 262.5,1312.5

    Study area    400 of 8,000 cells
    Usable in it  400 of 400 (100.0%)
    On target     400 of 400 (100.0%) within 75 m
    {off_map_line}

    """

  with_tool(() => {
    area = "--target 75 --area '2000,1500 4500,1500 4500,3500 2000,3500'"
    expect run_command("{three_masts} --grid 100x80 {area} -o map.ppm")
      == CommandResult { stdout: report }
  })
}

test "a corner a millimetre off the map gets the warning, above the ranking" with scenarios {
  report = """
    {valley_legend}
    {marked_line}

    {valley_summary}

    Study area    36 of 80 cells
    Usable in it  33 of 36 (91.7%)
    On target     20 of 36 (55.6%) within 75 m
    {off_map_line}

    Rank  On target  Usable  Sites
       1         20      33  1800,1100 2500,2900
       2         17      33  1800,1100 3400,900
       3         15      36  2500,2900 3400,900

    """

  with_tool(() => {
    area = "--target 75 --area '200,200 1300,200 3900,2100 3900,3200.001 2900,2900 200,1100'"
    offered = "--candidate 2500,2900 --candidate 1800,1100 --candidate 3400,900"
    expect run_command("{valley} {area} {offered} --choose 2 -o map.ppm")
      == CommandResult { stdout: report }
  })
}

// In floats, 6 * 33.3 is less than 199.8.
test "an outline along the map's border isn't off it" with scenarios {
  legend = legend_of(
    cells: "0 18 0 0 0 0 0 0 0 0 0",
    shares: "0.0 100.0 0.0 0.0 0.0 0.0 0.0 0.0 0.0 0.0 0.0",
  )

  report = """
    {legend}
    {marked_line}

    Map           6 x 3 cells of 33.3 m
    Towers        2, with a range of 2400 m
    Usable        18 of 18 (100.0%)
    Best error    32.1 m at 116.55,83.25
    Median error  32.3 m
    Worst error   33.0 m at 16.65,16.65

    Study area    18 of 18 cells
    Usable in it  18 of 18 (100.0%)
    On target     0 of 18 (0.0%) within 30 m

    """

  with_tool(() => {
    masts = "-t -400,-250 -t 600,-300 --range 2400 --bearing-error 2 --max-bias 0"
    area = "--target 30 --area '0,0 199.8,0 199.8,99.9 199.8,99.9 0,99.9 0,0'"
    expect run_command("{masts} --grid 6x3 --cell-size 33.3 {area} -o map.ppm")
      == CommandResult { stdout: report }
  })
}

// Whether the warning is printed. If so, it has to be there once, directly under "On target".
fn is_warned(command: Str) -> Bool {
  ran = run_command(command)
  expect ran.exit_code == 0
  lines = ran.stdout.lines()
  at = lines.find(off_map_line) else return false
  expect lines[at - 1].starts_with("On target") and not lines[at + 1..].has(off_map_line)
  true
}

fn tenth_micrometres(count: Int) -> Text { "{count}e-7" }

// A coordinate is a few fifths of a micrometre from the map's middle, or from one of its borders.
type Halves = Int where 0 <= it <= 2
type Fifths = Int where -4 <= it <= 4
data Near { halves: Halves, fifths: Fifths }
type NearCorners = List<(Near, Near)> where 1 <= it.size <= 3
type CellMicrometres = Int where 1000 <= it <= 1_000_000_000_000

fn Near.along(self, micrometres: Int) -> Text {
  tenth_micrometres(5 * @halves * micrometres + 2 * @fifths)
}

fn Near.is_outside(self) -> Bool {
  (@halves == 0 and @fifths <= -3) or (@halves == 2 and @fifths >= 3)
}

test "the off-map warning is printed just when a corner is off, to the nearest micrometre" (
  corners: NearCorners,
  columns: Small,
  rows: Small,
  cell: CellMicrometres,
  is_choosing: Bool,
) with scenarios {
  // Each drawn corner is followed by one of its own on the map, so that no edge is repeated.
  var outline = List<Text>()
  for at, corner in corners {
    outline.push("{corner.0.along(columns * cell)},{corner.1.along(rows * cell)}")
    outline.push("0.0001,0.000{at + 1}")
  }

  // One corner is on a cell's centre, so that the area isn't empty.
  centre = tenth_micrometres(5 * cell)
  outline.append(["{centre},{centre}", "{centre},0"])
  grid = "--grid {columns}x{rows} --cell-size {cell}e-6"
  choice = if is_choosing { "--candidate 1,1 --candidate 299,1 --choose 1" } else { "" }
  command = "{two_masts} {grid} --target 20 --area '{outline.join(" ")}' {choice} -o map.ppm"
  with_tool(() => {
    expect is_warned(command) == corners.any(((x, y)) => x.is_outside() or y.is_outside())
  })
}

test "a corner on a border that's halfway between two micrometres isn't off the map"
    with scenarios {
  with_tool(() => {
    for cell in [10_005, 123_000_005, 333_333_335] {
      for side in [1, 3, 5, 7, 9, 11] {
        (size, far) = (tenth_micrometres(cell), tenth_micrometres(side * cell))
        area = "--target 20 --area '0,0 {far},0 {far},{far}'"
        expect not is_warned(
          "{two_masts} --grid {side}x{side} --cell-size {size} {area} -o map.ppm"
        )
      }
    }
  })
}

test "with no off-map warning, a map that's larger on every side has no more of the area" (
  columns: Small,
  rows: Small,
  corner: (Step, Step),
) with scenarios {
  corners = [(0, 0), (1, 1), corner]
  rest = "{two_masts} --cell-size 100 --target 20 -o map.ppm"
  outline = corners.map(((x, y)) => "{50 * x},{50 * y}").join(" ")
  moved = corners.map(((x, y)) => "{50 * x + 100},{50 * y + 100}").join(" ")
  with_tool(() => {
    printed = run_command("{rest} --grid {columns}x{rows} --area '{outline}'").stdout
    whole = run_command("{rest} --grid 8x8 --area '{moved}'").stdout
    expect printed.contains(off_map_line)
      or count_after("Study area", printed) == count_after("Study area", whole)
  })
}
