// The saved map, and how cells in awkward spots are judged.
import server/scenarios { CommandResult, run_command }
import /src/main { saved_digest, saved_map, saved_pixels, with_tool }
import ./commands { layout, layout_with, three_masts }
import ./expected { legend_of, marked_line }

fn map_with(more: Str) -> List<u8> {
  expect run_command("{layout_with(more)} -o map.ppm").exit_code == 0
  saved_map()
}

test "README's first example gives its recorded map and report" with scenarios {
  legend = legend_of(
    cells: "0 152 7,973 4,430 2,381 2,703 2,132 1,740 1,015 953 6,521",
    shares: "0.0 0.5 26.6 14.8 7.9 9.0 7.1 5.8 3.4 3.2 21.7",
  )

  report = """
    {legend}
    {marked_line}

    Map           200 x 150 cells of 25 m
    Towers        3, with a range of 2400 m
    Usable        22,526 of 30,000 (75.1%)
    Best error    47.1 m at 3112.5,2262.5
    Median error  90.4 m
    Worst error   255.6 m at 3937.5,3262.5

    """

  with_tool(() => {
    command = "{three_masts} --grid 200x150 --seed 7 -o map.ppm"
    expect run_command(command) == CommandResult { stdout: report }
    expect saved_digest() == "34db6cf7efdd5b84421f0c1f88c459e83140eab0e2b6ca72d2f393cc04afe881"
  })
}

test "other hills, bands and a safe angle give their recorded map and report" with scenarios {
  legend = legend_of(
    cells: "0 0 4 40 52 49 33 33 50 102 112",
    shares: "0.0 0.0 0.8 8.4 10.9 10.3 6.9 6.9 10.5 21.5 23.6",
    band_width: 17.5,
    min_angle: "45.5",
  )

  report = """
    {legend}
    {marked_line}

    Map           25 x 19 cells of 200 m
    Towers        3, with a range of 2400 m
    Usable        261 of 475 (54.9%)
    Best error    49.1 m at 3300,1900
    Median error  97.1 m
    Worst error   347.2 m at 3700,700

    """

  with_tool(() => {
    grid = "--grid 25x19 --cell-size 200 --min-angle 45.5 --band-width 17.5"
    command = "{three_masts} {grid} --hill-size 400 --max-bias 6 --seed 3 -o map.ppm"
    expect run_command(command) == CommandResult { stdout: report }
    expect saved_digest() == "cd9a7869feaabf65fe8ed33b8c9b44dd3a9ae8f0acc553d6f7350847bf5f0257"
  })
}

test "the file has as many pixel bytes as its header promises" with scenarios {
  (columns, rows, zoom) = each((1, 1, 1), (10, 7, 4), (3, 11, 2))
  with_tool(() => {
    _ = map_with("--grid {columns}x{rows} --zoom {zoom}")
    expect saved_pixels(columns * zoom, rows * zoom).size == columns * rows * zoom * zoom
  })
}

test "the same options give the same file, and each option changes it" with scenarios {
  with_tool(() => {
    first = map_with("--band-width 5")
    expect map_with("--band-width 5") == first
    expect map_with("--band-width 10") != first
    for change in [
      "-t 450,600", "--range 400", "--bearing-error 1", "--cell-size 80", "--min-angle 60.5",
      "--max-bias 0", "--hill-size 300", "--seed 1",
    ] {
      expect map_with("--band-width 5 {change}") != first
    }
  })
}

// The one cell's centre is at (50, 50), where these two bearings cross at 45 degrees.
test "--min-angle is read to a tenth of a degree" with scenarios {
  with_tool(() => {
    pair = "-t 50,-50 -t -50,-50 --range 500 --bearing-error 2 --max-bias 0"
    for (angle, colour) in [("45", "fffacd"), ("45.1", "3c6096")] {
      _ = run_command("{pair} --grid 1x1 --cell-size 100 --zoom 1 --min-angle {angle} -o map.ppm")
      expect saved_pixels(1, 1) == [colour]
    }
  })
}

// A NaN in a bearing or an error would panic.
test "the ends of every option's range give a map" with scenarios {
  towers = "-t -1e9,1e9 -t 1e9,0 -t 0,1e9 -t 0,0 -t 0.0005,0.0005 -t 0.0005000000000000001,0.0005"
  with_tool(() => {
    for cell_size in ["0.001", "1e9"] {
      for hills in ["0", "1e-321", "90 --hill-size 0.001", "90 --hill-size 1e9"] {
        for rest in ["0 --min-angle 0 --band-width 0.001", "90 --min-angle 90 --band-width 1e9"] {
          more = "--cell-size {cell_size} --max-bias {hills} --bearing-error {rest}"
          expect map_with("{towers} --range 1e9 --grid 2x2 --zoom 1 {more}").size == 11 + 12
        }
      }
    }
  })
}

test "with a threshold of 0, the baseline is shaded and its error is unbounded" with scenarios {
  with_tool(() => {
    ran = run_command("{layout} --min-angle 0 --max-bias 0 -o map.ppm")
    expect ran.stdout.contains("Usable        30 of 70")
    expect ran.stdout.contains("Worst error   unbounded at 750,150")
  })
}

// A float can't hold the decimals in the next three tests.
test "a tower on a cell's centre has no bearing there, whatever the cell's size" with scenarios {
  with_tool(() => {
    pair = "-t 18.45,6.15 -t 18.45,900 --range 2400 --bearing-error 2"
    ran = run_command("{pair} --grid 2x1 --cell-size 12.3 -o map.ppm")
    expect ran.stdout.contains("Usable        1 of 2")
    expect ran.stdout.ends_with("Worst error   32.9 m at 6.15,6.15\n")
  })
}

test "a tower reaches a cell at exactly its range, and not a micrometre further" with scenarios {
  (range, usable) = each(("1012.4", 1), ("1012.399999", 0))
  with_tool(() => {
    pair = "-t 1024.9,12.5 -t 12.5,500 --range {range} --bearing-error 2"
    expect run_command("{pair} --grid 1x1 -o map.ppm").stdout.contains(" {usable} of 1 ")
  })
}

test "parallel bearings have an unbounded error on a slanting baseline too" with scenarios {
  bearing_error = each(0, 2)
  with_tool(() => {
    pair = "-t 112.6,312.8 -t 312.8,913.4 --range 2400 --bearing-error {bearing_error}"
    ran = run_command("{pair} --max-bias 0 --min-angle 0 --grid 1x1 -o map.ppm")
    expect ran.stdout.ends_with("Worst error   unbounded at 12.5,12.5\n")
  })
}
