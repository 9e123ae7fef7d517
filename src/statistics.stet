// The best, median and worst errors of the cells that aren't hatched.
part proofs/statistics

import ./fix { ExpectedError, Quality }

pub data CellError { cell: Size, error: ExpectedError }

pub data Statistics { usable: Size, best: CellError, median: ExpectedError, worst: CellError }

spec fn is_on_map(entry: CellError, cells: [Quality]) -> Bool {
  entry.cell < cells.size and cells[entry.cell] is :usable(error) and error == entry.error
}

spec fn count_below(cells: [Quality], limit: F64) -> Int {
  cells.count(quality => quality is :usable(error) and error < limit)
}

spec fn count_up_to(cells: [Quality], limit: F64) -> Int {
  cells.count(quality => quality is :usable(error) and error <= limit)
}

fn usable_cells(cells: [Quality]) -> List<CellError> {
  claim result.size == cells.count(quality => not quality.is_hatched())
  claim every entry in result { is_on_map(entry, cells) }
  claim every limit: F64 {
    result.count(entry => entry.error < limit) == count_below(cells, limit)
  }

  claim every limit: F64 {
    result.count(entry => entry.error <= limit) == count_up_to(cells, limit)
  }

  var entries = List<CellError>()
  for cell, quality in cells {
    if quality is :usable(error) { entries.push(CellError { cell, error }) }
  }

  entries
}

// Returns none if every cell is hatched.
pub fn of(cells: [Quality]) -> Statistics? {
  spec usable = cells.count(quality => not quality.is_hatched())
  claim (result is none) == (usable == 0)
  claim if result is some(found) { found.usable == usable }
  claim if result is some(found) {
    is_on_map(found.best, cells) and is_on_map(found.worst, cells)
  }

  claim if result is some(found) { count_below(cells, found.best.error) == 0 }
  claim if result is some(found) { count_up_to(cells, found.worst.error) == usable }

  // At most half are below the median, and more than half are at or below it. So of two middle
  // values, it's the larger.
  claim if result is some(found) {
    2 * count_below(cells, found.median) <= usable < 2 * count_up_to(cells, found.median)
  }

  var ranked = usable_cells(cells)
  if ranked.is_empty() { return none }
  ranked.sort_by(entry => entry.error)
  proof rank_in_order(ranked, ranked.size / 2)
  Statistics {
    usable: ranked.size,
    best: ranked[0],
    median: ranked[ranked.size / 2].error,
    worst: ranked[ranked.size - 1],
  }
}
