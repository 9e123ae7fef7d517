// The line that --show-area draws.
import server/scenarios { CommandResult, read_file_bytes, run_command }
import /src/main { refusal_of, saved_map, saved_pixels, with_tool }
import ./commands { Offers, Plan, flat_valley, southern_masts, valley }
import ./expected {
  black, legend_of, line_colours, marked_line, off_map_line, southern_legend, southern_summary,
  teal, teal_line, undrawn_line, valley_legend, valley_summary, white,
}
import ./refusals { repeats_an_edge, takes_a_step_twice }

test "--show-area draws the outline in teal, and the legend says so" with scenarios {
  with_tool(() => {
    area = "--area '250,250 1750,250 1750,750 250,750'"
    report = """
      {southern_legend}
      {marked_line}
      {teal_line}

      {southern_summary}

      Study area    8 of 15 cells
      Usable in it  8 of 8 (100.0%)
      On target     6 of 8 (75.0%) within 125 m

      """

    expect run_command("{southern_masts} {flat_valley} {area} --show-area -o map.ppm")
      == CommandResult { stdout: report }
    for at, pixel in saved_pixels(20, 12) {
      (column, row) = (at % 20, at / 20)
      is_within_line = 3 <= column <= 12 and 7 <= row <= 8
      expect (pixel == teal) == (1 <= column <= 14 and 5 <= row <= 10 and not is_within_line)
    }
  })
}

test "an outline that's all off the map changes only the legend" with scenarios {
  with_tool(() => {
    command = "{southern_masts} {flat_valley} --area '-900,-900 9000,-900 -900,9000'"
    report = """
      {southern_legend}
      {marked_line}
      {teal_line}

      {southern_summary}

      Study area    15 of 15 cells
      Usable in it  14 of 15 (93.3%)
      On target     6 of 15 (40.0%) within 125 m
      {off_map_line}

      """

    expect run_command("{command} --show-area -o map.ppm") == CommandResult { stdout: report }
    expect run_command("{command} -o plain.ppm").exit_code == 0
    expect read_file_bytes("plain.ppm") == saved_map()
  })
}

test "the line is cut off at the border, and a tower on it keeps its whole mark" with scenarios {
  legend = legend_of(
    cells: "0 0 5 6 0 0 0 0 0 4 0",
    shares: "0.0 0.0 33.3 40.0 0.0 0.0 0.0 0.0 0.0 26.7 0.0",
  )

  report = """
    {legend}
    {marked_line}
    {teal_line}

    Map           5 x 3 cells of 500 m
    Towers        2, with a range of 3600 m
    Usable        11 of 15 (73.3%)
    Best error    64.3 m at 1250,1250
    Median error  75.5 m
    Worst error   91.9 m at 250,1250

    Study area    12 of 15 cells
    Usable in it  8 of 12 (66.7%)
    On target     3 of 12 (25.0%) within 70 m
    {off_map_line}

    """

  with_tool(() => {
    area = "--area '250,750 1750,750 1750,1250 3000,1250 3000,-400 250,-400'"
    command = "-t 250,750 -t 2100,100 {flat_valley} --zoom 20 --target 70 {area} -o map.ppm"
    expect run_command(command).exit_code == 0
    plain = saved_pixels(100, 60)
    expect run_command("--show-area {command}") == CommandResult { stdout: report }
    lined = saved_pixels(100, 60)
    expect lined.count(pixel => pixel == teal) == 252
    for at, pixel in plain {
      if pixel == white or pixel == black { expect lined[at] == pixel }
    }
  })
}

test "a choice's map has the same line as its sites get by -t" with scenarios {
  report = """
    {valley_legend}
    {marked_line}
    {teal_line}

    {valley_summary}

    Study area    34 of 80 cells
    Usable in it  33 of 34 (97.1%)
    On target     20 of 34 (58.8%) within 75 m

    Rank  On target  Usable  Sites
       1         20      33  1800,1100 2500,2900
       2         17      33  1800,1100 3400,900
       3         15      34  2500,2900 3400,900

    """

  with_tool(() => {
    area = "--target 75 --area '200,200 1300,200 3900,2100 3900,2900 2900,2900 200,1100'"
    command = "{valley} --zoom 20 {area} --show-area -o map.ppm"
    offered = "--candidate 2500,2900 --candidate 1800,1100 --candidate 3400,900"
    expect run_command("{command} {offered} --choose 2") == CommandResult { stdout: report }
    chosen = saved_pixels(200, 160)
    expect chosen.has(teal)
    expect run_command("{command} -t 1800,1100 -t 2500,2900").exit_code == 0
    expect saved_pixels(200, 160) == chosen
  })
}

test "--show-area only adds teal and a line of the legend, and hides no cell" (
  plan: Plan,
  corners: Offers,
  is_choosing: Bool,
) with scenarios {
  outline = corners.map(((x, y)) => "{50 * x},{50 * y}").join(" ")
  choice = if is_choosing { "--candidate 1,1 --candidate 299,1 --choose 1" } else { "" }
  command = "{plan.command()} --target 20 --area '50,50 150,50 {outline}' {choice}"
  (width, height) = (plan.columns * plan.zoom, plan.rows * plan.zoom)
  with_tool(() => {
    if takes_a_step_twice([(1, 1), (3, 1)] + corners) {
      expect refusal_of("{command} --show-area") == repeats_an_edge
      return
    }

    var expected = run_command(command).stdout.lines().map(line => "{line}")
    plain = saved_pixels(width, height)
    expected.insert(13, if plan.zoom == 1 { undrawn_line } else { teal_line })
    expect run_command("{command} --show-area")
      == CommandResult { stdout: "{expected.join("\n")}\n" }

    var visible_cells = Set<(Int, Int)>()
    for at, pixel in saved_pixels(width, height) {
      expect pixel == plain[at] or pixel == teal
      if line_colours.any(colours => colours.has(pixel)) {
        visible_cells.add((at % width / plan.zoom, at / width / plan.zoom))
      }
    }

    expect visible_cells.size == plan.columns * plan.rows
  })
}
