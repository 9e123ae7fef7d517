// Every colour on the map: the shades of error, the hatchings, the marks and the line.
part proofs/palette

import ./fix { Quality }
import ./geometry { Length }
import ./ppm { Colour }

pub const band_count = 8

// There's a shade for each band, and a last one for the errors above the top band.
pub type Shade = Int where 0 <= it <= band_count

pub const shades: [Colour; 9] = [
  Colour { red: 255, green: 250, blue: 205 },
  Colour { red: 254, green: 230, blue: 150 },
  Colour { red: 253, green: 200, blue: 105 },
  Colour { red: 250, green: 162, blue: 75 },
  Colour { red: 240, green: 120, blue: 58 },
  Colour { red: 220, green: 76, blue: 50 },
  Colour { red: 184, green: 42, blue: 48 },
  Colour { red: 136, green: 20, blue: 46 },
  Colour { red: 72, green: 8, blue: 40 },
]

// Equal bands of error, starting at 0. `width` is in metres.
pub data Bands { width: Length }

// Returns the largest error that's within the first `count` bands.
pub fn Bands.limit(self, count: Shade) -> F64 { F64(count) * @width }

pub fn Bands.shade_of(self, error: F64) -> Shade {
  claim result == band_count or error <= F64(result + 1) * @width
  claim result == 0 or not (error <= F64(result) * @width)

  for band in 0..band_count {
    if error <= @limit(band + 1) { return band }
  }

  band_count
}

pub fn Bands.colour_of(self, error: F64) -> Colour {
  claim if error > F64(band_count) * @width { result == shades[shades.size - 1] }

  shades[@shade_of(error)]
}

pub data Hatch { stripe: Colour, ground: Colour }

pub const out_of_reach_hatch = Hatch {
  stripe: Colour { red: 170, green: 170, blue: 170 },
  ground: Colour { red: 232, green: 232, blue: 232 },
}

pub const unsafe_crossing_hatch = Hatch {
  stripe: Colour { red: 60, green: 96, blue: 150 },
  ground: Colour { red: 190, green: 210, blue: 235 },
}

// `across` counts pixels across the stripes.
fn Hatch.colour_at(self, across: Int) -> Colour {
  if across.floor_mod(8) < 2 { @stripe } else { @ground }
}

spec fn Hatch.has(self, colour: Colour) -> Bool { colour == @stripe or colour == @ground }

// A tower is a dot in a ring, which shows against both light and dark cells.
pub const tower_dot = Colour { red: 255, green: 255, blue: 255 }
pub const tower_ring = Colour { red: 0, green: 0, blue: 0 }

// This is the study area's line.
pub const teal = Colour { red: 0, green: 168, blue: 160 }

// Whether a pixel of this colour tells the truth about its cell.
pub spec fn shows(colour: Colour, quality: Quality, bands: Bands) -> Bool {
  out_of_reach_hatch.has(colour) == (quality is :out_of_reach)
    and unsafe_crossing_hatch.has(colour) == (quality is :unsafe_crossing)
    and if quality is :usable(error) { colour == bands.colour_of(error) } else { true }
}

// Returns the colour of the pixel at (x, y), in a cell of this quality. The two hatchings slope
// opposite ways, so that they differ in grey too.
pub fn paint(quality: Quality, bands: Bands, x: Size, y: Size) -> Colour {
  claim shows(result, quality, bands)

  match quality {
    :out_of_reach => out_of_reach_hatch.colour_at(x + y)
    :unsafe_crossing => unsafe_crossing_hatch.colour_at(x - y)
    :usable(error) => bands.colour_of(error)
  }
}
