// How much of the ground that the animals use gets a good enough fix.
import ./site { Length }
import ./survey { Survey }

// `cells` has the numbers of the study area's cells, and `target` is the largest error that the
// study can accept.
pub data Study { cells: List<Size>, target: Length }

// Both counts are of the study area's cells.
pub data Score { on_target: Size, usable: Size }

pub fn Study.score(self, map: Survey) -> Score {
  Score {
    on_target: @cells.count(cell => map.cells[cell].is_within(@target)),
    usable: @cells.count(cell => not map.cells[cell].is_hatched()),
  }
}
