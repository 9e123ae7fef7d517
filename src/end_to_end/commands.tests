// Parts of command lines that the tests of several subjects share.

pub const layout = "-t 250,150 -t 650,150 --range 500 --bearing-error 2 --grid 10x7 --cell-size 100"

// Adds the options in `more` to `layout`. Each but -t takes the place of any with the same name.
pub fn layout_with(more: Str) -> Text {
  var command = ""
  for option in layout.words().list().chunks(2) {
    if option[0] == "-t" or not more.words().has(option[0]) { command.add("{option.join(" ")} ") }
  }

  command + more
}

pub const two_masts = "-t 0,0 --tower 1100,0 --range 2400 --bearing-error 2"
pub const four_cells = "--grid 2x2 --cell-size 500 --max-bias 0"
pub const six_cells = "-t 0,0 -t 1100,0 --range 2400 --bearing-error 2 --grid 3x2 --cell-size 500"
pub const three_masts = "-t 1500,1200 -t 3300,1300 -t 2400,2400 --range 2400 --bearing-error 2"
pub const flat_valley = "--range 3600 --bearing-error 2 --grid 5x3 --cell-size 500 --max-bias 0"
pub const southern_masts = "-t -1100,-300 -t 1400,-1200 --target 125"

// These are the towers that already stand in README.md's example of choosing.
pub const valley =
  "-t 900,1700 -t 2000,700 --range 2400 --bearing-error 2 --grid 10x8 --cell-size 400 --seed 7"

pub fn given_as(option: Str, sites: [Str]) -> Text {
  sites.map(site => "{option} {site}").join(" ")
}

pub fn candidates_in_line(count: Int) -> Text {
  List.filled_by(count, at => "--candidate {at},9").join(" ")
}

// Towers stand at multiples of 50 m, so they often share a spot, line up, stand on a cell's centre
// or are exactly their range from one.
pub type Step = Int where -2 <= it <= 12
type Steps = List<(Step, Step)> where it.size <= 6
pub type Small = Int where 1 <= it <= 6
type Tenths = Int where 0 <= it <= 900

pub data Plan {
  towers: Steps,
  columns: Small,
  rows: Small,
  zoom: Small,
  range_hundreds: Small,
  bearing_error: Small,
  band_metres: Small,
  threshold: Tenths,
  hills_seed: u64?,
}

pub fn Plan.range(self) -> Int { 150 + 100 * @range_hundreds }

pub fn Plan.command(self) -> Text {
  towers = @towers.map(((x, y)) => "-t {50 * x},{50 * y}").join(" ")
  hills = if @hills_seed is some(seed) { "--seed {seed} --max-bias 7" } else { "--max-bias 0" }
  [
    "{towers} {hills} --hill-size 400 --range {@range()} --bearing-error {@bearing_error}",
    "--grid {@columns}x{@rows} --cell-size 100 --zoom {@zoom} --band-width {@band_metres}",
    "--min-angle {F64(@threshold) / 10.0} -o map.ppm",
  ].join(" ")
}

pub type Offers = List<(Step, Step)> where 1 <= it.size <= 4
