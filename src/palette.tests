const by_fifty = Bands { width: 50.0 }

test "a band includes its upper limit" {
  expect by_fifty.shade_of(0.0) == 0
  for band in 0..8 {
    limit = F64(50 * band + 50)
    expect by_fifty.shade_of(limit) == band
    expect by_fifty.shade_of(limit + 0.001) == band + 1
  }
}

test "every error above the top band gets the last colour" {
  expect by_fifty.colour_of(each(400.001, 1e300, F64.infinity())) == shades[8]
}

fn luma(colour: Colour) -> Int {
  (299 * Int(colour.red) + 587 * Int(colour.green) + 114 * Int(colour.blue)) / 1000
}

test "each shade is plainly darker than the one before, even printed in grey" {
  for shade in 1..shades.size { expect luma(shades[shade]) <= luma(shades[shade - 1]) - 15 }
}
