// These tests run the real main on a simulated machine.
import server/scenarios { CommandResult, check_all_or_nothing, read_file_bytes, run_command }

const layout = "-t 250,150 -t 650,150 --range 500 --bearing-error 2 --grid 10x7 --cell-size 100"

fn with_tool(scene: fn()) {
  scenarios.run(main, autostart: false, files: [("old.ppm", "an earlier map")], scene)
}

// Later options override those in `layout`.
fn map_with(more: Str) -> List<u8> {
  expect run_command("{layout} {more} -o map.ppm").exit_code == 0
  read_file_bytes("map.ppm") else panic("no map was saved")
}

test "the file has as many pixel bytes as its header promises" with scenarios {
  (columns, rows, zoom) = each((1, 1, 1), (10, 7, 4), (3, 11, 2))
  with_tool(() => {
    saved = map_with("--grid {columns}x{rows} --zoom {zoom}")
    header = "P6\n{columns * zoom} {rows * zoom}\n255\n"
    expect saved.strip_prefix(header)?.size == 3 * columns * rows * zoom * zoom
  })
}

test "the same options give the same file, and each option changes it" with scenarios {
  with_tool(() => {
    first = map_with("--band-width 5")
    expect map_with("--band-width 5") == first
    for change in [
      "-t 450,600", "--range 400", "--bearing-error 1", "--cell-size 80", "--min-angle 60.5",
      "--max-bias 0", "--hill-size 300", "--seed 1", "--band-width 10",
    ] {
      expect map_with("--band-width 5 {change}") != first
    }
  })
}

// The one cell's centre is at (50, 50), where these two bearings cross at 45 degrees.
test "--min-angle is read to a tenth of a degree" with scenarios {
  with_tool(() => {
    pair = "-t 50,-50 -t -50,-50 --range 500 --bearing-error 2 --max-bias 0"
    for (angle, colour) in [("45", [255, 250, 205]), ("45.1", [60, 96, 150])] {
      _ = run_command("{pair} --grid 1x1 --cell-size 100 --zoom 1 --min-angle {angle} -o map.ppm")
      expect read_file_bytes("map.ppm")?.last_items(3).map(byte => Int(byte)) == colour[..]
    }
  })
}

table Mistake     | words: Str           | message: Str {
  lone_coordinate | "-t 5"               | "--tower must be X,Y"
  not_a_number    | "-t nan,5"           | "--tower must be X,Y"
  far_tower       | "-t 5,2e9"           | "--tower must be X,Y"
  no_range        | "--range 0"          | "--range: must be from 0.001"
  negative_error  | "--bearing-error -1" | "--bearing-error: must be from 0 to 90"
  empty_grid      | "--grid 0x7"         | "--grid must be COLUMNSxROWS"
  obtuse_angle    | "--min-angle 90.1"   | "--min-angle: must be from 0 to 90"
  hundredths      | "--min-angle 29.95"  | "--min-angle has to be a number with at most 1"
  no_zoom         | "--zoom 0"           | "--zoom must be 1 to 1000"
}

test "a wrong option exits with 2, and leaves the old map alone" with scenarios {
  mistake = each(Mistake.all)
  with_tool(() => {
    ran = run_command("{layout} {mistake.words} -o old.ppm")
    expect ran.exit_code == 2 and ran.stdout == ""
    expect ran.stderr.starts_with("fixmap: {mistake.message}")
    expect scenarios.read_file("old.ppm") == "an earlier map"
  })
}

test "a map that can't be saved exits with 1" with scenarios {
  with_tool(() => {
    expect run_command("{layout} -o missing/map.ppm") == CommandResult {
      exit_code: 1,
      stderr: "fixmap: \"missing/map.ppm\": no such file or folder\n",
    }
  })
}

test "whatever fails, the file is the old map or the whole new one" with scenarios {
  with_tool(() => check_all_or_nothing("{layout} --zoom 1 -o old.ppm"))
}

const flat_report = """
  Colour       Expected error                    Cells  Share
  #fffacd      up to 5 m                             0   0.0%
  #fee696      up to 10 m                            0   0.0%
  #fdc869      up to 15 m                            9  12.9%
  #faa24b      up to 20 m                            7  10.0%
  #f0783a      up to 25 m                            2   2.9%
  #dc4c32      up to 30 m                            5   7.1%
  #b82a30      up to 35 m                            0   0.0%
  #88142e      up to 40 m                            0   0.0%
  #480828      over 40 m                             0   0.0%
  #3c6096 \\\\\\  best crossing below 30.0 degrees      7  10.0%
  #aaaaaa ///  fewer than two towers reach          40  57.1%
  A white dot in a black ring is a tower.

  Map           10 x 7 cells of 100 m
  Towers        2, with a range of 500 m
  Usable        23 of 70 (32.9%)
  Best error    13.5 m at 350,250
  Median error  15.3 m
  Worst error   29.1 m at 550,550

  """

test "the legend and the summary go to standard output" with scenarios {
  with_tool(() => {
    expect run_command("{layout} --band-width 5 --max-bias 0 -o map.ppm")
      == CommandResult { stdout: flat_report }
  })
}

test "a layout with no usable cell has no errors to summarise" with scenarios {
  towers = each("", "-t 250,150", "-t 250,150 -t 250,150")
  with_tool(() => {
    ran = run_command("{towers} --range 500 --bearing-error 2 --grid 10x7 -o map.ppm")
    expect ran.exit_code == 0 and ran.stdout.ends_with("Usable  0 of 70 (0.0%)\n")
  })
}

test "with a threshold of 0, the baseline is shaded and its error is unbounded" with scenarios {
  with_tool(() => {
    ran = run_command("{layout} --min-angle 0 --max-bias 0 -o map.ppm")
    expect ran.stdout.contains("Usable        30 of 70")
    expect ran.stdout.contains("Worst error   unbounded at 750,150")
  })
}
