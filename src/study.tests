import ./geometry { Position }
import ./samples { flat, layout_of }

// The first cell is north of the towers, and the second is on the line between them.
fn two_cells(threshold: Int) -> Survey {
  towers = [Position { x: -50.0, y: 50.0 }, Position { x: 150.0, y: 50.0 }]
  layout = layout_of(towers, flat, 500.0, threshold)
  Survey(layout, Grid { columns: 1, rows: 2, cell_size: 100.0 })
}

test "an error of exactly the target is on target, and isn't rounded to get there" {
  map = two_cells(300)
  :usable(error) = map.cells[0] else panic("it's hatched")
  expect Study { cells: [0, 1], target: error }.score(map) == Score { on_target: 1, usable: 1 }

  just_below = F64.from_bits(error.bits() - 1)
  expect Study { cells: [0, 1], target: just_below }.score(map) == Score { on_target: 0, usable: 1 }
}

test "an unbounded error is usable, and misses the largest target" {
  expect Study { cells: [1], target: 1e9 }.score(two_cells(0)) == Score { on_target: 0, usable: 1 }
}

test "a centre that's a very long way off the outline isn't in it" {
  corners = [(-1e9, -1e9), (1e9, -1e9), (1e9, 1e9), (-1e9, 1e9)]
  area = Area(corners.map(((x, y)) => Position { x, y }.place()))
  expect Study(Grid { columns: 5, rows: 5, cell_size: 1e9 }, area, 1.0).cells == [20]
}
