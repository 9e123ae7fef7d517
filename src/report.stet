// The legend and the summary.
import codec
import unicode
import vectors { Vec2 }
import ./fix { Crossing, Quality }
import ./layout { Layout }
import ./overlay { has_spare_pixels }
import ./palette {
  Bands, Shade, band_count, out_of_reach_hatch, shades, shows, unsafe_crossing_hatch,
}
import ./ppm { Colour }
import ./ranking { Choice }
import ./statistics { CellError }
import ./study { Study }
import ./survey { Survey, Zoom }

// How many cells each line of the legend stands for.
data Tally { by_shade: [Int; 9], unsafe_crossing: Int, out_of_reach: Int }

fn tally(cells: [Quality], bands: Bands) -> Tally {
  claim result.by_shade.sum() + result.unsafe_crossing + result.out_of_reach == cells.size
  claim result.unsafe_crossing == cells.count(quality => quality is :unsafe_crossing)
  claim result.out_of_reach == cells.count(quality => quality is :out_of_reach)
  claim every shade in 0..shades.size {
    result.by_shade[shade] == cells.count(quality => shows(shades[shade], quality, bands))
  }

  var counts = Tally { by_shade: [0; 9], unsafe_crossing: 0, out_of_reach: 0 }
  for quality in cells {
    match quality {
      :out_of_reach => counts.out_of_reach += 1
      :unsafe_crossing => counts.unsafe_crossing += 1
      :usable(error) => counts.by_shade[bands.shade_of(error)] += 1
    }
  }

  counts
}

// Rounds away the noise in a product such as 3 * 0.1.
fn metres(length: F64) -> Text { "{length.round_to(6)} m" }

fn point_text(point: Vec2<F64>) -> Text { "{point.x.round_to(6)},{point.y.round_to(6)}" }

fn error_text(error: F64) -> Text {
  if error.is_finite() { "{error.to_fixed(1)} m" } else { "unbounded" }
}

fn degrees(tenths: Int) -> Text { "{tenths / 10}.{tenths % 10} degrees" }

fn percent(count: Int, total: Int) -> Text { "{(100.0 * F64(count) / F64(total)).to_fixed(1)}%" }

fn out_of(count: Int, total: Int) -> Text { "{count.with_commas()} of {total.with_commas()}" }

fn share(count: Int, total: Int) -> Text { "{out_of(count, total)} ({percent(count, total)})" }

fn hex(colour: Colour) -> Text { "#{codec.hex([colour.red, colour.green, colour.blue])}" }

fn shade_label(bands: Bands, shade: Shade) -> Text {
  if shade == band_count { return "over {metres(bands.limit(shade))}" }
  "up to {metres(bands.limit(shade + 1))}"
}

// A line of the legend. `stripes` follows the colour, to show which way a hatching slopes.
data Entry { colour: Colour, stripes: Text = "", label: Text, count: Int }

fn entries(cells: [Quality], threshold: Crossing, bands: Bands) -> List<Entry> {
  claim every entry in result {
    entry.count == cells.count(quality => shows(entry.colour, quality, bands))
  }

  // No cell is left out, or counted twice.
  claim every quality in cells {
    any entry in result { shows(entry.colour, quality, bands) }
  }

  claim result.sum(entry => entry.count) == cells.size

  counts = tally(cells, bands)
  shaded = List.filled_by(shades.size, shade => Entry {
    colour: shades[shade],
    label: shade_label(bands, shade),
    count: counts.by_shade[shade],
  })

  unsafe_crossing = Entry {
    colour: unsafe_crossing_hatch.stripe,
    stripes: ` \\\`,
    label: "best crossing below {degrees(threshold)}",
    count: counts.unsafe_crossing,
  }

  out_of_reach = Entry {
    colour: out_of_reach_hatch.stripe,
    stripes: " ///",
    label: "fewer than two towers reach",
    count: counts.out_of_reach,
  }

  shaded + [unsafe_crossing, out_of_reach]
}

fn legend(map: Survey, layout: Layout, bands: Bands) -> Text {
  var rows: List<List<Text>> = [["Colour", "Expected error", "Cells", "Share"]]
  for entry in entries(map.cells, layout.threshold, bands) {
    key = "{hex(entry.colour)}{entry.stripes}"
    rows.push([key, entry.label, entry.count.with_commas(), percent(entry.count, map.cells.size)])
  }

  unicode.format_table(rows, [:left, :left, :right, :right])
}

fn summary(map: Survey, layout: Layout) -> Text {
  (grid, found) = (map.grid, statistics.of(map.cells))
  var rows: List<List<Text>> = [
    ["Map", "{grid.columns} x {grid.rows} cells of {metres(grid.cell_size)}"],
    ["Towers", "{layout.towers.size}, with a range of {metres(layout.range)}"],
    ["Usable", share(found?.usable else 0, map.cells.size)],
  ]

  if found is some(errors) {
    rows.push(["Best error", located(map, errors.best)])
    rows.push(["Median error", error_text(errors.median)])
    rows.push(["Worst error", located(map, errors.worst)])
  }

  unicode.format_table(rows, [])
}

fn located(map: Survey, found: CellError) -> Text {
  "{error_text(found.error)} at {point_text(map.grid.centre_of(found.cell))}"
}

fn tower_key(zoom: Zoom) -> Text {
  if not has_spare_pixels(zoom) { return "Towers aren't marked at zoom {zoom}." }
  "A white dot in a black ring is a tower."
}

fn area_key(zoom: Zoom) -> Text {
  if not has_spare_pixels(zoom) { return "The study area isn't drawn at zoom {zoom}." }
  "A teal line is the edge of the study area."
}

pub fn describe(map: Survey, layout: Layout, bands: Bands, zoom: Zoom, shows_area: Bool) -> Text {
  if_shown = if shows_area { "{area_key(zoom)}\n" } else { "" }
  "{legend(map, layout, bands)}{tower_key(zoom)}\n{if_shown}\n{summary(map, layout)}"
}

pub fn describe_study(map: Survey, study: Study) -> Text {
  (score, total) = (study.score(map), study.cells.size)
  rows: List<List<Text>> = [
    ["Study area", "{out_of(total, map.cells.size)} cells"],
    ["Usable in it", share(score.usable, total)],
    ["On target", "{share(score.on_target, total)} within {metres(study.target)}"],
  ]

  scores = unicode.format_table(rows, [])
  if not study.runs_off_map { return scores }
  "{scores}The study area runs off the map, and only the part on the map is scored.\n"
}

const ranks_shown = 5

pub fn describe_ranking(choices: [Choice]) -> Text {
  var rows: List<List<Text>> = [["Rank", "On target", "Usable", "Sites"]]
  for at, choice in choices.first_items(ranks_shown) {
    sites = choice.sites.map(site => point_text(site.vector())).join(" ")
    rows.push([
      "{at + 1}",
      choice.score.on_target.with_commas(),
      choice.score.usable.with_commas(),
      sites,
    ])
  }

  unicode.format_table(rows, [:right, :right, :right, :left])
}
