// The legend and the summary.
import server/scenarios { CommandResult, run_command }
import /src/main { saved_pixels, with_tool }
import ./commands { flat_valley, four_cells, layout, southern_masts, two_masts }
import ./expected {
  black, legend_of, marked_line, southern_legend, southern_summary, teal, teal_line, undrawn_line,
  unmarked_line, white,
}

// This one is written out in full, and the others are made by `legend_of`.
const flat_report = """
  Colour       Expected error                    Cells  Share
  #fffacd      up to 5 m                             0   0.0%
  #fee696      up to 10 m                            0   0.0%
  #fdc869      up to 15 m                            9  12.9%
  #faa24b      up to 20 m                            7  10.0%
  #f0783a      up to 25 m                            2   2.9%
  #dc4c32      up to 30 m                            5   7.1%
  #b82a30      up to 35 m                            0   0.0%
  #88142e      up to 40 m                            0   0.0%
  #480828      over 40 m                             0   0.0%
  #3c6096 \\\\\\  best crossing below 30.0 degrees      7  10.0%
  #aaaaaa ///  fewer than two towers reach          40  57.1%
  A white dot in a black ring is a tower.

  Map           10 x 7 cells of 100 m
  Towers        2, with a range of 500 m
  Usable        23 of 70 (32.9%)
  Best error    13.5 m at 350,250
  Median error  15.3 m
  Worst error   29.1 m at 550,550

  """

test "the legend and the summary go to standard output" with scenarios {
  with_tool(() => {
    expect run_command("{layout} --band-width 5 --max-bias 0 -o map.ppm")
      == CommandResult { stdout: flat_report }
  })
}

test "the summary keeps the fractions of small lengths, and groups large counts" with scenarios {
  with_tool(() => {
    pair = "-t 0.125,-3 -t -4,0.125 --range 7.5 --bearing-error 2 --max-bias 0 --cell-size 0.25"
    small = run_command("{pair} --grid 1x1 -o map.ppm").stdout
    expect small.contains("1 x 1 cells of 0.25 m\n") and small.contains("a range of 7.5 m\n")
    expect small.ends_with("Worst error   0.2 m at 0.125,0.125\n")

    large = run_command("--range 1 --bearing-error 2 --grid 40x30 --zoom 1 -o map.ppm").stdout
    expect large.contains(" 1,200  100.0%\n") and large.ends_with("0 of 1,200 (0.0%)\n")
  })
}

test "a layout with no usable cell has no errors to summarise" with scenarios {
  towers = each("", "-t 250,150", "-t 250,150 -t 250,150")
  with_tool(() => {
    ran = run_command("{towers} --range 500 --bearing-error 2 --grid 10x7 -o map.ppm")
    expect ran.exit_code == 0 and ran.stdout.ends_with("Usable  0 of 70 (0.0%)\n")
  })
}

test "the legend says that towers aren't marked at zoom 1, and only there" with scenarios {
  (zoom, tower_line) = each((1, unmarked_line), (2, marked_line))
  legend = legend_of(
    cells: "0 3 1 0 0 0 0 0 0 0 0",
    shares: "0.0 75.0 25.0 0.0 0.0 0.0 0.0 0.0 0.0 0.0 0.0",
  )

  report = """
    {legend}
    {tower_line}

    Map           2 x 2 cells of 500 m
    Towers        2, with a range of 2400 m
    Usable        4 of 4 (100.0%)
    Best error    37.9 m at 250,250
    Median error  50.0 m
    Worst error   52.4 m at 250,750

    """

  with_tool(() => {
    expect run_command("{two_masts} {four_cells} --zoom {zoom} -o map.ppm")
      == CommandResult { stdout: report }
  })
}

test "the legend says that towers aren't marked at zoom 1, even if there are none" with scenarios {
  legend = legend_of(
    cells: "0 0 0 0 0 0 0 0 0 0 4",
    shares: "0.0 0.0 0.0 0.0 0.0 0.0 0.0 0.0 0.0 0.0 100.0",
  )

  report = """
    {legend}
    {unmarked_line}

    Map     2 x 2 cells of 25 m
    Towers  0, with a range of 2400 m
    Usable  0 of 4 (0.0%)

    """

  with_tool(() => {
    expect run_command("--range 2400 --bearing-error 2 --grid 2x2 --zoom 1 -o map.ppm")
      == CommandResult { stdout: report }
  })
}

test "the legend says that the study area isn't drawn at zoom 1" with scenarios {
  report = """
    {southern_legend}
    {unmarked_line}
    {undrawn_line}

    {southern_summary}

    Study area    8 of 15 cells
    Usable in it  8 of 8 (100.0%)
    On target     4 of 8 (50.0%) within 125 m

    """

  with_tool(() => {
    // These two plots are joined by going out and back along an edge.
    west = "900,100 900,900 100,900 100,100 900,100"
    east = "1600,100 2400,100 2400,900 1600,900 1600,100"
    command = "{southern_masts} {flat_valley} --zoom 1 --area '{west} {east}'"
    expect run_command("{command} --show-area -o map.ppm") == CommandResult { stdout: report }
    expect not saved_pixels(5, 3).has(teal)
  })
}

type TwentyMetres = Int where 0 <= it <= 20
type TowersOnMap = List<(TwentyMetres, TwentyMetres)> where 1 <= it.size <= 3
type SmallZoom = Int where 1 <= it <= 20

test "the legend describes a dot just when towers on the map have one" (
  spots: TowersOnMap,
  zoom: SmallZoom,
) with scenarios {
  towers = spots.map(((x, y)) => "-t {x},{y}").join(" ")
  rest = "--range 15 --bearing-error 2 --grid 2x2 --cell-size 10 --zoom {zoom} -o map.ppm"
  with_tool(() => {
    printed = run_command("{towers} {rest}").stdout
    has_dot = saved_pixels(2 * zoom, 2 * zoom).has(white)
    expect printed.contains(marked_line) == has_dot
    expect printed.contains(unmarked_line) == not has_dot
  })
}

test "the legend describes a teal line just when an outline on the map has one" (
  corner: (TwentyMetres, TwentyMetres),
  zoom: SmallZoom,
  is_shown: Bool,
) with scenarios {
  area = "--target 75 --area '5,5 15,5 {corner.0},{corner.1}'"
  flag = if is_shown { "--show-area" } else { "" }
  rest = "--range 15 --bearing-error 2 --grid 2x2 --cell-size 10 --zoom {zoom} -o map.ppm"
  with_tool(() => {
    printed = run_command("{area} {flag} {rest}").stdout
    has_teal = saved_pixels(2 * zoom, 2 * zoom).has(teal)
    expect printed.contains(teal_line) == has_teal
    expect printed.contains(undrawn_line) == (is_shown and not has_teal)
  })
}
