import ./geometry { Position }
import ./samples { flat, layout_of, tower_at }

test "cells are numbered from the north-west, and measured from the south-west" {
  grid = Grid { columns: 3, rows: 2, cell_size: 10.0 }
  expect grid.centre_of(0) == vec2(5.0, 15.0)
  expect grid.centre_of(2) == vec2(25.0, 15.0)
  expect grid.centre_of(3) == vec2(5.0, 5.0)
}

test "two towers leave their baseline and the far ground hatched" {
  layout = layout_of([tower_at((250, 150)), tower_at((650, 150))], flat, range: 500.0)
  survey = Survey(layout, Grid { columns: 10, rows: 7, cell_size: 100.0 })
  signs = survey.cells.map(quality => match quality {
    :out_of_reach => "."
    :unsafe_crossing => "/"
    :usable(_) => "#"
  })

  expect signs.join("")
    == [
      "..........",
      "...###....",
      "..#####...",
      "..#####...",
      "..#####...",
      ".///////..",
      "..#####...",
    ].join("")
}

// Half a cell's side, in micrometres. Few of these are a number of metres that a float can hold.
type Unit = Int where 1000 <= it <= 10_000_000_000_000

// In whole units, towers often stand on a cell's centre, in line with one or at their range from
// it.
type Step = Int where -2 <= it <= 18
type Steps = List<(Step, Step)> where 2 <= it.size <= 4
type Reach = Int where 1 <= it <= 15

fn as_typed(steps: Int, unit: Unit) -> F64 {
  "{steps * unit}e-6".to_float() else panic("that's a number")
}

test "decimal lengths are judged as whole numbers would be" (
  spots: Steps,
  reach: Reach,
  unit: Unit,
) {
  towers = spots.map(((x, y)) => Position { x: as_typed(x, unit), y: as_typed(y, unit) })
  layout = layout_of(towers, flat, range: as_typed(reach, unit), threshold: 0)
  grid = Grid { columns: 8, rows: 8, cell_size: as_typed(2, unit) }

  // This close to the towers, bearings that cross at all do so at more than a tenth of a degree.
  (lenient, strict) = (Survey(layout, grid), Survey(Layout { ..layout, threshold: 1 }, grid))
  for cell in 0..64 {
    offsets = spots.map(((x, y)) => (2 * (cell % 8) + 1 - x, 15 - 2 * (cell / 8) - y))
    seen = offsets.filter(((east, north)) => east * east + north * north <= reach * reach)
    if seen.size < 2 {
      expect strict.cells[cell] is :out_of_reach
    } else if seen.any(a => seen.any(b => a.0 * b.1 != a.1 * b.0)) {
      expect strict.cells[cell] is :usable(error) and error.is_finite()
    } else {
      expect strict.cells[cell] is :unsafe_crossing
      expect lenient.cells[cell] == :usable(F64.infinity())
    }
  }
}

// This keeps the towers in the next test within the longest range.
type SmallUnit = Unit where it <= 1_000_000_000_000

// The test above seldom lines two towers up on a slope such as 1 in 3, which floats round unevenly.
test "towers in line with a cell give no fix, at any slope" (
  east: Step,
  north: Step,
  first: Step,
  second: Step,
  unit: SmallUnit,
) {
  towers = [first, second].map(steps => Position {
    x: as_typed(1 + steps * east, unit),
    y: as_typed(1 + steps * north, unit),
  })

  layout = Layout { towers, range: 1e9, bearing_error: 0.0, threshold: 0, terrain: flat }
  survey = Survey(layout, Grid { columns: 1, rows: 1, cell_size: as_typed(2, unit) })
  expect survey.cells[0] == :usable(F64.infinity())
}
