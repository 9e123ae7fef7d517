// Why the shades only get darker, and no colour has two meanings.
part of palette

// No channel is brighter, so this holds however lightness is measured.
spec fn is_no_lighter(a: Colour, b: Colour) -> Bool {
  a.red <= b.red and a.green <= b.green and a.blue <= b.blue
}

pub proof fn a_larger_error_is_never_lighter(bands: Bands, smaller: F64, larger: F64) {
  require smaller <= larger

  claim is_no_lighter(bands.colour_of(larger), bands.colour_of(smaller))
}

// Whatever a pixel shows, it can't be taken for a tower, the study area's line or another kind of
// cell.
pub proof fn a_colour_has_one_meaning(colour: Colour, a: Quality, b: Quality, bands: Bands) {
  require shows(colour, a, bands)

  claim colour != tower_dot and colour != tower_ring and colour != teal
  claim shades.has(colour) == not a.is_hatched()
  claim shows(colour, b, bands) == match a {
    :out_of_reach => b is :out_of_reach
    :unsafe_crossing => b is :unsafe_crossing
    :usable(error) => b is :usable(other) and bands.shade_of(other) == bands.shade_of(error)
  }
}
