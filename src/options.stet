// The options of the command line, and how each value is written. job.stet checks them together.
import cli
import system { Setting }
import ./area { Area }
import ./geometry { Length, Position }
import ./layout { Degrees, Layout, Terrain }
import ./palette { Bands }
import ./survey { Grid, Side, Zoom }

// Maps the expected error of radio fixes from a layout of towers. Lengths are in metres, and angles
// in degrees. X runs east and Y runs north, from the map's south-west corner.
pub data Options {
  towers: List<Position>,      // where a tower stands; give this once for each
  range: Length,               // how far a tower can hear a collar
  bearing_error: Degrees,      // the standard deviation of a bearing
  grid: GridSize,              // how many cells the map has, up to 25,000,000
  cell_size: Length = 25.0,    // the side of a cell
  min_angle: MinAngle = 30.0,  // the smallest safe crossing angle, to a tenth
  max_bias: Degrees = 3.0,     // the most that the hills bend a bearing
  hill_size: Length = 1000.0,  // about how far apart the hills are
  seed: u64 = 0,               // which hills to imagine
  band_width: Length = 25.0,   // the error that each of the eight colour bands spans
  zoom: Zoom = 4,              // the pixels along a cell's side
  target: Length?,             // the largest error that the study can accept
  area: Outline?,              // the study area, as "X,Y X,Y X,Y ..." (the whole map by default)
  show_area: Bool,             // draw the study area's outline in teal (not at zoom 1)
  candidates: Candidates,      // a site where a mast could stand; give up to 20
  choose: ChoiceSize?,         // how many candidates to pick, by the target
  out: cli.File,               // the PPM file to write
}

// std/cli's `reject_repeats` lets a flag be repeated, so this counts the only one. Like std/cli, it
// stops at a request for help. None of these words can be a value, since they start with a dash.
pub fn repeats_show_area(arguments: [Setting]) -> Bool {
  help = arguments.find_where(word => word == "--help" or word.starts_with("-h"))
  arguments[..help else arguments.size].count(word => word == "--show-area") > 1
}

const max_candidates = 20

pub type Candidates = List<Position>
  where it.size <= max_candidates, "can be given at most 20 times"

pub type ChoiceSize = Int where 1 <= it <= max_candidates

pub Options is cli.Cli {
  towers as "-t --tower X,Y",
  range as "--range METRES",
  bearing_error as "--bearing-error DEGREES",
  grid as "--grid COLUMNSxROWS",
  cell_size as "--cell-size METRES",
  min_angle as "--min-angle DEGREES",
  max_bias as "--max-bias DEGREES",
  hill_size as "--hill-size METRES",
  band_width as "--band-width METRES",
  target as "--target METRES",
  area as "--area CORNERS",
  candidates as "--candidate X,Y",
  choose as "--choose N",
  out as "-o --out FILE"
}

pub type MinAngle = Decimal(1) where 0 <= it <= 90, "must be from 0 to 90 degrees"

pub data Outline { corners: List<Position> }

pub fn Outline.area(self) -> Area { Area(@corners.map(corner => corner.place())) }

pub Outline is Shown {
  fn text(self) -> Text { @corners.map(corner => "{corner}").join(" ") }
}

pub Outline is FromText {
  misfit = "must be three or more corners X,Y, separated by spaces, each from -1e9 to 1e9"

  fn read(text: Str) -> Outline? {
    var corners = List<Position>()
    for word in text.words() { corners.push(try Position.read(word)) }
    if corners.size < 3 { return none }
    Outline { corners }
  }
}

pub data GridSize { columns: Side, rows: Side }

pub GridSize is Shown {
  fn text(self) -> Text { "{@columns}x{@rows}" }
}

pub GridSize is FromText {
  misfit = "must be COLUMNSxROWS, each from 1 to 1000000, such as 200x150"

  fn read(text: Str) -> GridSize? {
    (columns, some(rows)) = text.cut('x') else return none
    GridSize { columns: try Side.of(try columns.to_int()), rows: try Side.of(try rows.to_int()) }
  }
}

// The layout has the -t towers, and no candidates.
pub fn Options.layout(self) -> Layout {
  Layout {
    towers: @towers,
    range: @range,
    bearing_error: @bearing_error,
    threshold: @min_angle.units,
    terrain: Terrain { seed: @seed, max_bias: @max_bias, hill_size: @hill_size },
  }
}

pub fn Options.map_grid(self) -> Grid {
  Grid { columns: @grid.columns, rows: @grid.rows, cell_size: @cell_size }
}

pub fn Options.bands(self) -> Bands { Bands { width: @band_width } }
