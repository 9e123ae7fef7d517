// fixmap: maps the expected error of radio fixes from a layout of towers.
import cli
import io
import ./boundary
import ./job { read_job }
import ./picture
import ./ppm
import ./ranking
import ./report
import ./study { Study }
import ./survey { Grid, Survey }

spec fn has_few_enough_pixels(grid: Grid, zoom: Int) -> Bool {
  (grid.columns * zoom) * (grid.rows * zoom) <= 400_000_000
}

// Ends a trial save before it writes anything.
type Abandoned {}

// Fails as a save would if the file can't be made, and leaves the file as it is.
fn check_can_save(out: Path) {
  claim io.save_with returned _ or io.save_with failed _

  io.save_with(out, fill: _ => fail Abandoned {}) catch Abandoned(_) {}
}

fn main() -> u8 {
  // So that a run can be repeated, nothing here may draw on anything but the command line.
  claim never uses Clock except [io.save_with]
  claim never uses Random except [io.save_with]
  claim never uses Env except [cli.read, Env.args]
  claim never uses files except [io.save_with]

  // A refused command leaves every file as it was.
  claim if result == 2 { io.save_with never called }
  claim before io.save_with { cli.read returned _ }

  // Nothing is made for more cells or pixels than README.md allows.
  claim before Study.new(grid, _, _) { grid.columns * grid.rows <= 25_000_000 }
  claim before Survey.new(_, grid) { grid.columns * grid.rows <= 25_000_000 }
  claim before boundary.line_around(_, grid, zoom) { has_few_enough_pixels(grid, zoom) }
  claim before picture.draw(drawn, _, _, zoom, _) { has_few_enough_pixels(drawn.grid, zoom) }

  // No work is done for a file that can't be made. The trial save is over by then, and the real one
  // only begins when the bytes are ready, so a run that's stopped as it works adds no file.
  claim before ranking.rank { check_can_save returned _ }
  claim before Survey.new { check_can_save returned _ }
  claim before io.save_with { io.save_with never called or ppm.encode returned _ }

  // The towers that are marked, and the layout that's described, are the ones that were surveyed.
  claim before picture.draw(drawn, marked, _, _, _) {
    last Survey.new(surveyed, _) returned made
      and identical(made, drawn)
      and identical(surveyed.towers, marked)
  }

  claim before report.describe(_, described, _, _, _) {
    last Survey.new(surveyed, _) returned _ and identical(surveyed, described)
  }

  claim before ppm.encode(encoded) {
    last picture.draw returned drawn and identical(drawn, encoded)
  }

  // The legend describes the cells, the bands, the zoom and the line that were drawn.
  claim before report.describe(described, _, legend_bands, legend_zoom, shows_area) {
    last picture.draw(drawn, _, map_bands, map_zoom, map_line) returned _
      and identical(drawn, described)
      and identical(map_bands, legend_bands)
      and map_zoom == legend_zoom
      and shows_area == (map_line is not none)
  }

  // If sites were chosen, the map is of the first choice, and it's scored as the choices were.
  claim before Survey.new(surveyed, surveyed_grid) {
    ranking.rank never called
      or (last ranking.rank(standing, _, _, ranked_grid, _) returned ranked
        and ranked.size > 0
        and surveyed.extends(standing, ranked[0].sites)
        and identical(ranked_grid, surveyed_grid))
  }

  claim before report.describe_study(scored, _) {
    last Survey.new returned made and identical(made, scored)
  }

  claim before report.describe_study(_, described) {
    ranking.rank never called
      or (last ranking.rank(_, _, _, _, ranked_for) returned _ and identical(ranked_for, described))
  }

  claim before report.describe_ranking(described) {
    last ranking.rank returned ranked and identical(ranked, described)
  }

  job = read_job() catch e { return cli.report(e) }

  // This comes after every refusal, so that a wrong option exits with 2 whatever --out is.
  check_can_save(job.out) catch e { return io.report(1, "fixmap: {e}") }

  choices = if job.shortlist is some(shortlist) and job.study is some(study) {
    some(ranking.rank(job.layout, shortlist.candidates, shortlist.count, job.grid, study))
  } else {
    none
  }

  layout = if choices is some(ranked) { job.layout.joined_by(ranked[0].sites) } else { job.layout }
  map = Survey(layout, job.grid)
  line = job.shown_area.map(area => boundary.line_around(area, job.grid, job.zoom))
  bytes = ppm.encode(picture.draw(map, layout.towers, job.bands, job.zoom, line))

  // Unlike io.save, this refuses /dev/stdout, where the legend would run on from the pixels.
  io.save_with(job.out, fill: add => add(bytes)) catch e { return io.report(1, "fixmap: {e}") }

  var printed = report.describe(map, layout, job.bands, job.zoom, line is not none)
  if job.study is some(study) { printed.add("\n{report.describe_study(map, study)}") }
  if choices is some(ranked) { printed.add("\n{report.describe_ranking(ranked)}") }
  io.write_stdout(printed) catch e {
    return io.report(1, "fixmap: the map was saved, but the legend was lost: {e}")
  }

  0
}
