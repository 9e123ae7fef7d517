// How much of the ground that the animals use gets a good enough fix.
import parallel
import ./area { Area }
import ./geometry { Length, Place }
import ./survey { Grid, Survey }

// `cells` has the numbers of the study area's cells, and `target` is the largest error that the
// study can accept. If the area runs off the map, those cells are only a part of it.
pub data Study { cells: List<Size>, target: Length, runs_off_map: Bool = false }

pub spec fn Study.fits(self, grid: Grid) -> Bool {
  every cell in @cells { cell < grid.columns * grid.rows }
}

// With no outline, the study area is the whole map.
pub fn Study.new(grid: Grid, outline: Area?, target: Length) -> Study {
  claim result.fits(grid)

  all: List<Size> = List.filled_by(grid.columns * grid.rows, cell => cell)
  some(area) = outline else return Study { cells: all, target }
  Study {
    cells: parallel.filter(all, cell => area.holds(Place.at(grid.centre_of(cell)))),
    target,
    runs_off_map: not area.stays_within(grid.north_east_corner()),
  }
}

// Both counts are of the study area's cells.
pub data Score { on_target: Size, usable: Size }

pub spec fn Study.is_score_of(self, map: Survey, score: Score) -> Bool {
  score.on_target
      == @cells.count(cell => map.cells.get(cell) is some(:usable(error)) and error <= @target)
    and score.usable == @cells.count(cell => map.cells.get(cell) is some(:usable(_)))
}

pub fn Study.score(self, map: Survey) -> Score {
  claim @is_score_of(map, result)

  Score {
    on_target: @cells.count(cell => map.cells[cell].is_within(@target)),
    usable: @cells.count(cell => not map.cells[cell].is_hatched()),
  }
}
