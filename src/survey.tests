import ./site { Terrain, Tower }

test "cells are numbered from the north-west, and measured from the south-west" {
  grid = Grid { columns: 3, rows: 2, cell_size: 10.0 }
  expect grid.centre_of(0) == vec2(5.0, 15.0)
  expect grid.centre_of(2) == vec2(25.0, 15.0)
  expect grid.centre_of(3) == vec2(5.0, 5.0)
}

test "two towers leave their baseline and the far ground hatched" {
  site = Site {
    towers: [Tower { x: 250.0, y: 150.0 }, Tower { x: 650.0, y: 150.0 }],
    range: 500.0,
    bearing_error: 2.0,
    threshold: 300,
    terrain: Terrain { seed: 0, max_bias: 0.0, hill_size: 1000.0 },
  }

  survey = Survey(site, Grid { columns: 10, rows: 7, cell_size: 100.0 })
  signs = survey.cells.map(quality => match quality {
    :out_of_reach => "."
    :unsafe_crossing => "/"
    :usable(_) => "#"
  })

  expect signs.join("")
    == [
      "..........",
      "...###....",
      "..#####...",
      "..#####...",
      "..#####...",
      ".///////..",
      "..#####...",
    ].join("")
}
