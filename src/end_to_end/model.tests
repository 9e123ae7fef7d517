// A plain model of the whole program. It follows README.md, and calls none of the real code.
import extra/perlin
import server/scenarios { run_command }
import /src/main { saved_pixels, with_tool }
import ./commands { Plan }
import ./expected { line_colours, marked_line, unmarked_line }

// The angles are in radians.
data Sighting { distance: F64, direction: F64, bias: F64 }

fn Plan.sightings(self, x: Int, y: Int) -> List<Sighting> {
  var found = List<Sighting>()
  for (tower_x, tower_y) in @towers {
    (east, north) = (x - 50 * tower_x, y - 50 * tower_y)
    if east * east + north * north > @range() * @range() { continue }
    noise = @hills_seed.map(seed => {
      hills = perlin.Noise { grid_spacing: 400.0, seed, octaves: 2 }
      hills.sample(F64(x - east / 2), F64(y - north / 2))
    })

    bias = (7.0 * (noise else 0.0)).to_radians()
    direction = F64(north).atan2(F64(east)) + bias
    found.push(Sighting { distance: F64(east).hypot(F64(north)), direction, bias })
  }

  found
}

// Returns the error of a pair, or none if it's unsafe.
fn Plan.pair_error(self, a: Sighting, b: Sighting) -> F64? {
  angle = if a.distance == 0.0 or b.distance == 0.0 { 0.0 } else { a.direction - b.direction }
  sine = angle.sin().abs()
  if (sine.asin().to_degrees() * 10.0).round() < F64(@threshold) { return none }
  if sine < 1e-12 { return F64.infinity() }

  // Each bent line passes this far to one side of the animal.
  (miss_a, miss_b) = (a.distance * a.bias.sin(), b.distance * b.bias.sin())
  shift = (miss_a * miss_a + miss_b * miss_b - 2.0 * miss_a * miss_b * angle.cos()).sqrt() / sine
  shift.hypot(F64(@bearing_error).to_radians() * a.distance.hypot(b.distance) / sine)
}

// `line` counts from 0, in the legend's order: nine shades, and then the two hatchings.
data ModelCell { x: Int, y: Int, line: Int, error: F64? = none }

fn Plan.cell(self, column: Int, row: Int) -> ModelCell {
  (x, y) = (100 * column + 50, 100 * (@rows - row) - 50)
  seen = @sightings(x, y)
  if seen.size < 2 { return ModelCell { x, y, line: 10 } }
  var errors = List<F64>()
  for at, a in seen { errors.append(seen[..at].filter_map(b => @pair_error(a, b))) }
  error = errors.min() else return ModelCell { x, y, line: 9 }
  ModelCell { x, y, line: (error / F64(@band_metres)).ceil().to_int_clamped(1, 9) - 1, error }
}

fn shown(error: F64) -> Text {
  if error.is_finite() { "{error.to_fixed(1)} m" } else { "unbounded" }
}

fn check_against_model(plan: Plan) {
  ran = run_command(plan.command())
  expect ran.exit_code == 0 and ran.stderr == ""
  lines = ran.stdout.lines().map(line => line.words().list().join(" "))
  width = plan.columns * plan.zoom
  pixels = saved_pixels(width, plan.rows * plan.zoom)

  var cells = List<ModelCell>()
  for row in 0..plan.rows {
    for column in 0..plan.columns {
      cell = plan.cell(column, row)
      expect line_colours[cell.line].has(pixels[plan.zoom * (row * width + column)])
      cells.push(cell)
    }
  }

  for line, colours in line_colours {
    count = cells.count(cell => cell.line == line)
    share = (F64(100 * count) / F64(cells.size)).to_fixed(1)
    label = match line {
      0..=7 => "up to {(line + 1) * plan.band_metres} m"
      8 => "over {8 * plan.band_metres} m"
      9 => "\\\\\\ best crossing below {(F64(plan.threshold) / 10.0).to_fixed(1)} degrees"
      else => "/// fewer than two towers reach"
    }

    expect lines[line + 1] == "#{colours[0]} {label} {count} {share}%"
  }

  expect lines[12] == if plan.zoom == 1 { unmarked_line } else { marked_line }

  errors = cells.filter_map(cell => cell.error).sorted()
  expect lines[14] == "Map {plan.columns} x {plan.rows} cells of 100 m"
  expect lines[15] == "Towers {plan.towers.size}, with a range of {plan.range()} m"
  expect lines[16].starts_with("Usable {errors.size} of {cells.size} (")
  expect lines.size == if errors.is_empty() { 17 } else { 20 }
  if errors.is_empty() { return }

  // Of cells that tie, any may be named.
  expect lines[18] == "Median error {shown(errors[errors.size / 2])}"
  for (line, word, error) in [(17, "Best", errors[0]), (19, "Worst", errors[errors.size - 1])] {
    expect cells.any(cell => {
      cell.error is some(own)
        and shown(own) == shown(error)
        and lines[line] == "{word} error {shown(error)} at {cell.x},{cell.y}"
    })
  }
}

test "the map, the legend and the summary agree with a plain model" (plan: Plan) with scenarios {
  with_tool(() => check_against_model(plan))
}

test "a map with every kind of cell agrees with the plain model" with scenarios {
  plan = Plan {
    towers: [(1, 1), (7, 2), (4, 6), (12, 1)],
    columns: 6,
    rows: 6,
    zoom: 4,
    range_hundreds: 3,
    bearing_error: 2,
    band_metres: 4,
    threshold: each(0, 305, 600),
    hills_seed: each(none, some(u64(7))),
  }

  with_tool(() => check_against_model(plan))
}
