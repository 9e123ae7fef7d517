test "every threshold is printed to its tenth of a degree" {
  for tenths in 0..=900 {
    labels = entries([], tenths, Bands { width: 25.0 }).map(entry => entry.label)
    expect labels.has("best crossing below {(F64(tenths) / 10.0).to_fixed(1)} degrees")
  }
}

test "a band's limit is printed whole, without the noise of rounding" {
  expect shade_label(Bands { width: 0.1 }, 2) == "up to 0.3 m"
  expect shade_label(Bands { width: 0.00125 }, 0) == "up to 0.00125 m"
  expect shade_label(Bands { width: 12.5 }, 6) == "up to 87.5 m"
  expect shade_label(Bands { width: 1e9 }, 8) == "over 8000000000 m"
}
