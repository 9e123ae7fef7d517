// Paints a survey, with each cell as a square of pixels.
import parallel
import ./fix { Quality }
import ./palette { Bands }
import ./ppm { Colour, Image }
import ./survey { Survey }

// The pixels along a cell's side. This limit keeps a picture's size in bytes within an Int.
pub type Zoom = Int where 1 <= it <= 1000

pub data Hatch { line: Colour, ground: Colour }

pub const out_of_reach_hatch = Hatch {
  line: Colour { red: 170, green: 170, blue: 170 },
  ground: Colour { red: 232, green: 232, blue: 232 },
}

pub const unsafe_crossing_hatch = Hatch {
  line: Colour { red: 60, green: 96, blue: 150 },
  ground: Colour { red: 190, green: 210, blue: 235 },
}

// `across` counts pixels across the lines.
fn Hatch.colour_at(self, across: Int) -> Colour {
  if across.floor_mod(8) < 2 { @line } else { @ground }
}

spec fn is_hatching(colour: Colour) -> Bool {
  colour == out_of_reach_hatch.line
    or colour == out_of_reach_hatch.ground
    or colour == unsafe_crossing_hatch.line
    or colour == unsafe_crossing_hatch.ground
}

// Whether a pixel of this colour tells the truth about its cell.
spec fn shows(colour: Colour, quality: Quality, bands: Bands) -> Bool {
  is_hatching(colour) == quality.is_hatched()
    and if quality is :usable(found) { colour == bands.colour_of(found.error) } else { true }
}

// The two hatchings slope opposite ways, so that they differ in grey too.
fn paint(quality: Quality, bands: Bands, x: Size, y: Size) -> Colour {
  claim shows(result, quality, bands)

  match quality {
    :out_of_reach => out_of_reach_hatch.colour_at(x + y)
    :unsafe_crossing => unsafe_crossing_hatch.colour_at(x - y)
    :usable(found) => bands.colour_of(found.error)
  }
}

pub fn draw(map: Survey, bands: Bands, zoom: Zoom) -> Image uses nothing {
  claim result.width == map.grid.columns * zoom and result.height == map.grid.rows * zoom
  claim every at, pixel in result.pixels {
    (x, y) = (at % result.width, at / result.width)
    shows(pixel, map.cells[y / zoom * map.grid.columns + x / zoom], bands)
  }

  (width, height) = (map.grid.columns * zoom, map.grid.rows * zoom)
  pixels = parallel.filled_by(width * height, at => {
    (x, y) = (at % width, at / width)
    paint(map.cells[y / zoom * map.grid.columns + x / zoom], bands, x, y)
  })

  Image { width, height, pixels }
}
