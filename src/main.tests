// These tests run the real main on a simulated machine.
import server/scenarios { CommandResult, check_all_or_nothing, read_file_bytes, run_command }

const layout = "-t 250,150 -t 650,150 --range 500 --bearing-error 2 --grid 10x7 --cell-size 100"

fn with_tool(scene: fn()) {
  scenarios.run(main, autostart: false, files: [("old.ppm", "an earlier map")], scene)
}

// Later options override those in `layout`.
fn map_with(more: Str) -> List<u8> {
  expect run_command("{layout} {more} -o map.ppm").exit_code == 0
  read_file_bytes("map.ppm") else panic("no map was saved")
}

test "the file has as many pixel bytes as its header promises" with scenarios {
  (columns, rows, zoom) = each((1, 1, 1), (10, 7, 4), (3, 11, 2))
  with_tool(() => {
    saved = map_with("--grid {columns}x{rows} --zoom {zoom}")
    header = "P6\n{columns * zoom} {rows * zoom}\n255\n"
    expect saved.strip_prefix(header)?.size == 3 * columns * rows * zoom * zoom
  })
}

test "the same options give the same file, and each option changes it" with scenarios {
  with_tool(() => {
    first = map_with("--band-width 5")
    expect map_with("--band-width 5") == first
    for change in [
      "-t 450,600", "--range 400", "--bearing-error 1", "--cell-size 80", "--min-angle 60.5",
      "--max-bias 0", "--hill-size 300", "--seed 1", "--band-width 10",
    ] {
      expect map_with("--band-width 5 {change}") != first
    }
  })
}

// The one cell's centre is at (50, 50), where these two bearings cross at 45 degrees.
test "--min-angle is read to a tenth of a degree" with scenarios {
  with_tool(() => {
    pair = "-t 50,-50 -t -50,-50 --range 500 --bearing-error 2 --max-bias 0"
    for (angle, colour) in [("45", [255, 250, 205]), ("45.1", [60, 96, 150])] {
      _ = run_command("{pair} --grid 1x1 --cell-size 100 --zoom 1 --min-angle {angle} -o map.ppm")
      expect read_file_bytes("map.ppm")?.last_items(3).map(byte => Int(byte)) == colour[..]
    }
  })
}

table Mistake     | words: Str           | message: Str {
  lone_coordinate | "-t 5"               | "--tower must be X,Y"
  not_a_number    | "-t nan,5"           | "--tower must be X,Y"
  far_tower       | "-t 5,2e9"           | "--tower must be X,Y"
  no_range        | "--range 0"          | "--range: must be from 0.001"
  negative_error  | "--bearing-error -1" | "--bearing-error: must be from 0 to 90"
  empty_grid      | "--grid 0x7"         | "--grid must be COLUMNSxROWS"
  obtuse_angle    | "--min-angle 90.1"   | "--min-angle: must be from 0 to 90"
  hundredths      | "--min-angle 29.95"  | "--min-angle has to be a number with at most 1"
  no_zoom         | "--zoom 0"           | "--zoom must be 1 to 1000"
}

test "a wrong option exits with 2, and leaves the old map alone" with scenarios {
  mistake = each(Mistake.all)
  with_tool(() => {
    ran = run_command("{layout} {mistake.words} -o old.ppm")
    expect ran.exit_code == 2 and ran.stdout == ""
    expect ran.stderr.starts_with("fixmap: {mistake.message}")
    expect scenarios.read_file("old.ppm") == "an earlier map"
  })
}

test "a map that can't be saved exits with 1" with scenarios {
  with_tool(() => {
    expect run_command("{layout} -o missing/map.ppm") == CommandResult {
      exit_code: 1,
      stderr: "fixmap: \"missing/map.ppm\": no such file or folder\n",
    }
  })
}

test "whatever fails, the file is the old map or the whole new one" with scenarios {
  with_tool(() => check_all_or_nothing("{layout} --zoom 1 -o old.ppm"))
}
