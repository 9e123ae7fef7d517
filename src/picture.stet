// Paints a survey, with each cell as a square of pixels.
part proofs/picture

import parallel
import ./geometry { Position }
import ./overlay { Overlay }
import ./palette { Bands, paint, shows }
import ./ppm { Image }
import ./survey { Grid, Survey, Zoom }

// `line` says for each pixel whether it's on the study area's line.
pub fn draw(
  map: Survey,
  towers: [Position],
  bands: Bands,
  zoom: Zoom,
  line: [Bool]? = none,
) -> Image uses nothing {
  require if line is some(is_on) {
    is_on.size == map.grid.columns * zoom * (map.grid.rows * zoom)
  }

  claim result.width == map.grid.columns * zoom and result.height == map.grid.rows * zoom
  claim every at, pixel in result.pixels {
    (x, y) = (at % result.width, at / result.width)
    match Overlay(towers, line, map.grid, zoom).colour_at_spec(x, y) {
      some(colour) => pixel == colour
      none => shows(pixel, map.cells[y / zoom * map.grid.columns + x / zoom], bands)
    }
  }

  overlay = Overlay(towers, line, map.grid, zoom)
  (width, height) = (map.grid.columns * zoom, map.grid.rows * zoom)
  pixels = parallel.filled_by(width * height, at => {
    (x, y) = (at % width, at / width)
    overlay.colour_at(x, y)
      else paint(map.cells[y / zoom * map.grid.columns + x / zoom], bands, x, y)
  })

  Image { width, height, pixels }
}
