const by_fifty = Bands { width: 50.0 }

test "a band includes its upper limit" {
  expect by_fifty.shade_of(0.0) == 0
  for band in 0..8 {
    limit = F64(50 * band + 50)
    expect by_fifty.shade_of(limit) == band
    expect by_fifty.shade_of(limit + 0.001) == band + 1
  }
}

test "every error above the top band gets the last colour" {
  expect by_fifty.colour_of(each(400.001, 1e300, F64.infinity())) == shades[8]
}

fn luma(colour: Colour) -> Int {
  (299 * Int(colour.red) + 587 * Int(colour.green) + 114 * Int(colour.blue)) / 1000
}

test "each shade is plainly darker than the one before, even printed in grey" {
  for shade in 1..shades.size { expect luma(shades[shade]) <= luma(shades[shade - 1]) - 15 }
}

fn channel_gap(a: u8, b: u8) -> Int { (Int(a) - Int(b)).abs() }

fn gap(a: Colour, b: Colour) -> Int {
  channel_gap(a.red, b.red) + channel_gap(a.green, b.green) + channel_gap(a.blue, b.blue)
}

// A small cell may hold only one of its hatching's colours, so merely unequal ones wouldn't do.
test "a hatching's colours are plainly apart from each other, and from every shade" {
  hatch = each(out_of_reach_hatch, unsafe_crossing_hatch)
  expect gap(hatch.stripe, hatch.ground) >= 150
  for shade in shades {
    expect gap(shade, hatch.stripe) >= 60 and gap(shade, hatch.ground) >= 60
  }
}

test "the line is plainly apart from every shade, hatching and mark" {
  hatch = each(out_of_reach_hatch, unsafe_crossing_hatch)
  for colour in shades[..] + [hatch.stripe, hatch.ground, tower_dot, tower_ring] {
    expect gap(colour, teal) >= 120
  }
}
