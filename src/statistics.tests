fn with_errors(errors: [ExpectedError]) -> List<Quality> {
  errors.map(error => Quality.usable(error))
}

test "of two middle values, the median is the larger" {
  expect of(with_errors([7.0]))?.median == 7.0
  expect of(with_errors([9.0, 2.0]))?.median == 9.0
  expect of(with_errors([9.0, 2.0, 5.0]))?.median == 5.0
  expect of(with_errors([3.0, 9.0, 2.0, 5.0]))?.median == 5.0
}

test "hatched cells are left out, and unbounded ones aren't" {
  expect of([:out_of_reach, :unsafe_crossing]) is none
  expect of([:out_of_reach, :usable(F64.infinity()), :unsafe_crossing, :usable(4.0), :usable(0.0)])
    == Statistics {
      usable: 3,
      best: CellError { cell: 4, error: 0.0 },
      median: 4.0,
      worst: CellError { cell: 1, error: F64.infinity() },
    }
}
