// Turns an expected error into a colour.
import ./geometry { Length }
import ./ppm { Colour }

pub const band_count = 8

// There's a shade for each band, and a last one for the errors above the top band.
pub type Shade = Int where 0 <= it <= band_count

pub const shades: [Colour; 9] = [
  Colour { red: 255, green: 250, blue: 205 },
  Colour { red: 254, green: 230, blue: 150 },
  Colour { red: 253, green: 200, blue: 105 },
  Colour { red: 250, green: 162, blue: 75 },
  Colour { red: 240, green: 120, blue: 58 },
  Colour { red: 220, green: 76, blue: 50 },
  Colour { red: 184, green: 42, blue: 48 },
  Colour { red: 136, green: 20, blue: 46 },
  Colour { red: 72, green: 8, blue: 40 },
]

// Equal bands of error, starting at 0. `width` is in metres.
pub data Bands { width: Length }

// Returns the largest error that's within the first `count` bands.
pub fn Bands.limit(self, count: Shade) -> F64 { F64(count) * @width }

pub fn Bands.shade_of(self, error: F64) -> Shade {
  claim result == band_count or error <= F64(result + 1) * @width
  claim result == 0 or not (error <= F64(result) * @width)

  for band in 0..band_count {
    if error <= @limit(band + 1) { return band }
  }

  band_count
}

pub fn Bands.colour_of(self, error: F64) -> Colour {
  claim if error > F64(band_count) * @width { result == shades[shades.size - 1] }

  shades[@shade_of(error)]
}

// No channel is brighter, so this holds however lightness is measured.
spec fn is_no_lighter(a: Colour, b: Colour) -> Bool {
  a.red <= b.red and a.green <= b.green and a.blue <= b.blue
}

pub proof fn a_larger_error_is_never_lighter(bands: Bands, smaller: F64, larger: F64) {
  require smaller <= larger

  claim is_no_lighter(bands.colour_of(larger), bands.colour_of(smaller))
}
