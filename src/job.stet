// Turns the command line into a job to do, or refuses it.
import cli
import ./area { Area }
import ./geometry { Position, are_apart }
import ./layout { Layout }
import ./options { ChoiceSize, Options }
import ./palette { Bands }
import ./study { Study }
import ./survey { Grid, Zoom }

const max_cells = 25_000_000
const max_pixels = 400_000_000

// `count` of the candidates are to be chosen.
pub data Shortlist { candidates: List<Position>, count: ChoiceSize }

pub data Job {
  layout: Layout,  // This has the -t towers, and no candidates.
  grid: Grid,
  bands: Bands,
  zoom: Zoom,
  study: Study?,          // There's one with --target.
  shortlist: Shortlist?,  // There's one with --choose.
  shown_area: Area?,      // There's one with --show-area.
  out: Path,
} where shortlist is none or study is not none

fn refuse_if(is_wrong: Bool, reason: LogLine) {
  if is_wrong { fail cli.invalid("fixmap", reason) }
}

// Every refusal is made here, and a command with several mistakes gets the first. `cli.read` finds
// an option that's unknown, missing or repeated, and a value that doesn't fit its type.
pub fn read_job() -> Job {
  refuse_if(options.repeats_show_area(Env.args()), "--show-area was given twice")
  given = cli.read<Options>("fixmap", reject_repeats: true)

  refuse_if(given.area is not none and given.target is none, "--area needs --target")
  refuse_if(given.show_area and given.area is none, "--show-area needs --area")
  refuse_if(given.choose is not none and given.target is none, "--choose needs --target")

  sites = given.candidates
  refuse_if(not sites.is_empty() and given.choose is none, "--candidate needs --choose")
  refuse_if(
    given.choose is some(count) and count > sites.size,
    "--choose is more than the number of --candidate sites",
  )
  refuse_if(not are_apart(sites), "--candidate is on the same spot as another")
  refuse_if(
    sites.any(site => site.shares_spot_with(given.towers)),
    "--candidate is on the same spot as a tower",
  )

  area = given.area.map(outline => outline.area())
  refuse_if(
    area?.repeats_an_edge() == true,
    "--area goes from one corner straight to another more than once in the same direction",
  )

  grid = given.map_grid()
  cells = grid.columns * grid.rows
  refuse_if(cells > max_cells, "--grid can have at most 25,000,000 cells")
  refuse_if(
    cells * given.zoom * given.zoom > max_pixels,
    "--zoom would make a picture of more than 400,000,000 pixels",
  )

  // This looks at every cell, so it has to come after the limits.
  study = given.target.map(target => Study(grid, area, target))
  refuse_if(study?.cells.is_empty() == true, "--area doesn't hold the centre of any cell")

  Job {
    layout: given.layout(),
    grid,
    bands: given.bands(),
    zoom: given.zoom,
    study,
    shortlist: given.choose.map(count => Shortlist { candidates: sites, count }),
    shown_area: if given.show_area { area } else { none },
    out: given.out.path(),
  }
}
