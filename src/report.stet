// The legend and the summary.
import codec
import unicode
import ./fix { Quality }
import ./palette { Bands, Shade, band_count, shades }
import ./picture { out_of_reach_hatch, unsafe_crossing_hatch }
import ./ppm { Colour }
import ./site { Site }
import ./survey { Survey }

// How many cells each line of the legend stands for.
data Tally { by_shade: [Int; 9], unsafe_crossing: Int, out_of_reach: Int }

spec fn has_colour(quality: Quality, bands: Bands, colour: Colour) -> Bool {
  quality is :usable(error) and bands.colour_of(error) == colour
}

fn tally(cells: [Quality], bands: Bands) -> Tally {
  claim result.by_shade.sum() + result.unsafe_crossing + result.out_of_reach == cells.size
  claim result.unsafe_crossing == cells.count(quality => quality is :unsafe_crossing)
  claim result.out_of_reach == cells.count(quality => quality is :out_of_reach)
  claim every shade in 0..shades.size {
    result.by_shade[shade] == cells.count(quality => has_colour(quality, bands, shades[shade]))
  }

  var counts = Tally { by_shade: [0; 9], unsafe_crossing: 0, out_of_reach: 0 }
  for quality in cells {
    match quality {
      :out_of_reach => counts.out_of_reach += 1
      :unsafe_crossing => counts.unsafe_crossing += 1
      :usable(error) => counts.by_shade[bands.shade_of(error)] += 1
    }
  }

  counts
}

// Rounds away the noise in a product such as 3 * 0.1.
fn metres(length: F64) -> Text { "{length.round_to(6)} m" }

fn error_text(error: F64) -> Text {
  if error.is_finite() { "{error.to_fixed(1)} m" } else { "unbounded" }
}

fn degrees(tenths: Int) -> Text { "{tenths / 10}.{tenths % 10} degrees" }

fn percent(count: Int, total: Int) -> Text { "{(100.0 * F64(count) / F64(total)).to_fixed(1)}%" }

fn hex(colour: Colour) -> Text { "#{codec.hex([colour.red, colour.green, colour.blue])}" }

fn shade_label(bands: Bands, shade: Shade) -> Text {
  if shade == band_count { return "over {metres(bands.limit(shade))}" }
  "up to {metres(bands.limit(shade + 1))}"
}

fn legend(map: Survey, site: Site, bands: Bands) -> Text {
  counts = tally(map.cells, bands)
  var entries = List<(Text, Text, Int)>()
  for shade, colour in shades {
    entries.push((hex(colour), shade_label(bands, shade), counts.by_shade[shade]))
  }

  entries.push(
    (
      "{hex(unsafe_crossing_hatch.line)} \\\\\\",
      "best crossing below {degrees(site.threshold)}",
      counts.unsafe_crossing,
    )
  )
  entries.push(
    ("{hex(out_of_reach_hatch.line)} ///", "fewer than two towers reach", counts.out_of_reach)
  )

  var rows: List<List<Text>> = [["Colour", "Expected error", "Cells", "Share"]]
  for (key, label, count) in entries {
    rows.push([key, label, count.with_commas(), percent(count, map.cells.size)])
  }

  unicode.format_table(rows, [:left, :left, :right, :right])
}

fn summary(map: Survey, site: Site) -> Text {
  grid = map.grid
  var errors = List<(F64, Int)>()
  for cell, quality in map.cells {
    if quality is :usable(error) { errors.push((error, cell)) }
  }

  errors.sort_by(((error, _)) => error)

  total = map.cells.size
  var rows: List<List<Text>> = [
    ["Map", "{grid.columns} x {grid.rows} cells of {metres(grid.cell_size)}"],
    ["Towers", "{site.towers.size}, with a range of {metres(site.range)}"],
    [
      "Usable",
      "{errors.size.with_commas()} of {total.with_commas()} ({percent(errors.size, total)})",
    ],
  ]

  if not errors.is_empty() {
    rows.push(["Best error", located(map, errors[0])])
    rows.push(["Median error", error_text(errors[errors.size / 2].0)])
    rows.push(["Worst error", located(map, errors[errors.size - 1])])
  }

  unicode.format_table(rows, [])
}

fn located(map: Survey, entry: (F64, Int)) -> Text {
  (error, cell) = entry
  centre = map.grid.centre_of(cell)
  "{error_text(error)} at {centre.x.round_to(6)},{centre.y.round_to(6)}"
}

pub fn describe(map: Survey, site: Site, bands: Bands) -> Text {
  "{legend(map, site, bands)}A white dot in a black ring is a tower.\n\n{summary(map, site)}"
}
