// What the tests of several subjects expect to be drawn and printed.

pub const teal = "00a8a0"
pub const white = "ffffff"
pub const black = "000000"

pub const marked_line = "A white dot in a black ring is a tower."
pub const unmarked_line = "Towers aren't marked at zoom 1."
pub const teal_line = "A teal line is the edge of the study area."
pub const undrawn_line = "The study area isn't drawn at zoom 1."
pub const off_map_line = "The study area runs off the map, and only the part on the map is scored."

// The colours that each line of the legend stands for, starting with the one that it prints.
pub const line_colours: List<List<Text>> = [
  ["fffacd"],
  ["fee696"],
  ["fdc869"],
  ["faa24b"],
  ["f0783a"],
  ["dc4c32"],
  ["b82a30"],
  ["88142e"],
  ["480828"],
  ["3c6096", "bed2eb"],
  ["aaaaaa", "e8e8e8"],
]

// Returns the legend's table, without its last line break. `cells` and `shares` each have a number
// for each of its lines: the nine shades, and then the two hatchings.
pub fn legend_of(cells: Str, shares: Str, band_width: F64 = 25.0, min_angle: Str = "30.0") -> Text {
  longest_label = "best crossing below {min_angle} degrees"
  var rows: List<List<Text>> = [["Colour", "Expected error", "Cells", "Share"]]
  for line, colours in line_colours {
    (stripes, label) = match line {
      0..=7 => ("", "up to {F64(line + 1) * band_width} m")
      8 => ("", "over {8.0 * band_width} m")
      9 => (`\\\`, longest_label)
      else => ("///", "fewer than two towers reach")
    }

    (count, share) = (cells.words().list()[line], shares.words().list()[line])
    rows.push(["#{colours[0]} {stripes}", label, count, "{share}%"])
  }

  share_width = if shares.contains("100.0") { 6 } else { 5 }
  lines = rows.map(row => {
    words = "{row[0].pad_end(11)}  {row[1].pad_end(longest_label.size)}"
    "{words}  {row[2].pad_start(5)}  {row[3].pad_start(share_width)}"
  })

  lines.join("\n")
}

// The map of `valley`, once 1800,1100 and 2500,2900 have joined its towers.
pub const valley_legend = legend_of(
  cells: "3 6 22 18 14 4 0 1 0 9 3",
  shares: "3.8 7.5 27.5 22.5 17.5 5.0 0.0 1.3 0.0 11.3 3.8",
)

pub const valley_summary = """
  Map           10 x 8 cells of 400 m
  Towers        4, with a range of 2400 m
  Usable        68 of 80 (85.0%)
  Best error    21.6 m at 2200,1000
  Median error  77.6 m
  Worst error   187.3 m at 2600,3000
  """

// The map of `southern_masts` in `flat_valley`.
pub const southern_legend = legend_of(
  cells: "0 0 0 4 2 4 2 2 0 0 1",
  shares: "0.0 0.0 0.0 26.7 13.3 26.7 13.3 13.3 0.0 0.0 6.7",
)

pub const southern_summary = """
  Map           5 x 3 cells of 500 m
  Towers        2, with a range of 3600 m
  Usable        14 of 15 (93.3%)
  Best error    85.7 m at 250,250
  Median error  129.7 m
  Worst error   189.7 m at 2250,750
  """
