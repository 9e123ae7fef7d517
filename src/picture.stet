// Paints a survey, with each cell as a square of pixels.
import parallel
import vectors { Vec2, vec2 }
import ./geometry { Position }
import ./palette { Bands, paint, shows, teal, tower_dot, tower_ring }
import ./ppm { Colour, Image }
import ./survey { Grid, Survey }

// The pixels along a cell's side. This limit keeps a picture's size in bytes within an Int.
pub type Zoom = Int where 1 <= it <= 1000

// Returns where a tower is, in pixels from the picture's top left corner.
fn mark_centre(tower: Position, grid: Grid, zoom: Zoom) -> Vec2<F64> {
  vec2(tower.x / grid.cell_size, F64(grid.rows) - tower.y / grid.cell_size) * F64(zoom)
}

fn is_near_any(point: Vec2<F64>, centres: [Vec2<F64>], radius: F64) -> Bool {
  centres.any(centre => (centre - point).length_squared() <= radius * radius)
}

fn tower_colour_at(centres: [Vec2<F64>], x: Size, y: Size) -> Colour? {
  centre = vec2(F64(x) + 0.5, F64(y) + 0.5)
  if not is_near_any(centre, centres, 7.0) { return none }
  if is_near_any(centre, centres, 4.0) { tower_dot } else { tower_ring }
}

// A tower's mark leaves this pixel of each cell alone, so that it never hides a whole cell.
fn is_cell_corner(x: Size, y: Size, zoom: Zoom) -> Bool { x % zoom == 0 and y % zoom == 0 }

// At zoom 1, every pixel is a cell's corner, which leaves none for a mark or the line.
pub fn has_spare_pixels(zoom: Zoom) -> Bool { zoom > 1 }

// Whether a tower stands within `radius` pixels of the centre of the pixel at (x, y).
spec fn has_tower_within(
  radius: F64,
  towers: [Position],
  grid: Grid,
  zoom: Zoom,
  x: Size,
  y: Size,
) -> Bool {
  any tower in towers {
    right = tower.x / grid.cell_size * F64(zoom) - (F64(x) + 0.5)
    down = (F64(grid.rows) - tower.y / grid.cell_size) * F64(zoom) - (F64(y) + 0.5)
    right * right + down * down <= radius * radius
  }
}

// Whether every other pixel in the cell whose top left one is given is on the line or in a mark.
spec fn is_last_of_cell(
  line: [Bool],
  towers: [Position],
  grid: Grid,
  zoom: Zoom,
  left: Size,
  top: Size,
) -> Bool {
  every y in top..top + zoom {
    every x in left..left + zoom {
      (x == left and y == top)
        or line.get(y * (grid.columns * zoom) + x) == true
        or has_tower_within(7.0, towers, grid, zoom, x, y)
    }
  }
}

// Whether the line and the marks cover all the rest of the cell whose top left pixel is given.
fn covers_rest_of_cell(
  line: [Bool],
  towers: [Position],
  grid: Grid,
  zoom: Zoom,
  left: Size,
  top: Size,
) -> Bool {
  claim result == is_last_of_cell(line, towers, grid, zoom, left, top)

  centres = towers.map(tower => mark_centre(tower, grid, zoom))
  for y in top..top + zoom {
    for x in left..left + zoom {
      if (x == left and y == top) or line[y * (grid.columns * zoom) + x] { continue }
      if tower_colour_at(centres, x, y) is none { return false }
      prove has_tower_within(7.0, towers, grid, zoom, x, y)
    }
  }

  true
}

// Whether the pixel at (x, y) is teal, unless a mark is over it.
spec fn has_line_at(
  line: [Bool]?,
  towers: [Position],
  grid: Grid,
  zoom: Zoom,
  x: Size,
  y: Size,
) -> Bool {
  line is some(is_on)
    and is_on.get(y * (grid.columns * zoom) + x) == true
    and not (x % zoom == 0 and y % zoom == 0 and is_last_of_cell(is_on, towers, grid, zoom, x, y))
}

// Like a mark, the line never hides a whole cell, but it only leaves a pixel where it has to.
fn paints_line(
  line: [Bool]?,
  towers: [Position],
  grid: Grid,
  zoom: Zoom,
  x: Size,
  y: Size,
) -> Bool {
  claim result == has_line_at(line, towers, grid, zoom, x, y)

  some(is_on) = line else return false
  is_on[y * (grid.columns * zoom) + x]
    and not (is_cell_corner(x, y, zoom) and covers_rest_of_cell(is_on, towers, grid, zoom, x, y))
}

// `line` says for each pixel whether it's on the study area's line.
pub fn draw(
  map: Survey,
  towers: [Position],
  bands: Bands,
  zoom: Zoom,
  line: [Bool]? = none,
) -> Image uses nothing {
  require if line is some(is_on) {
    is_on.size == map.grid.columns * zoom * (map.grid.rows * zoom)
  }

  claim result.width == map.grid.columns * zoom and result.height == map.grid.rows * zoom
  claim every at, pixel in result.pixels {
    (x, y) = (at % result.width, at / result.width)
    is_corner = x % zoom == 0 and y % zoom == 0
    if is_corner or not has_tower_within(7.0, towers, map.grid, zoom, x, y) {
      if has_line_at(line, towers, map.grid, zoom, x, y) {
        pixel == teal
      } else {
        shows(pixel, map.cells[y / zoom * map.grid.columns + x / zoom], bands)
      }
    } else if has_tower_within(4.0, towers, map.grid, zoom, x, y) {
      pixel == tower_dot
    } else {
      pixel == tower_ring
    }
  }

  centres = towers.map(tower => mark_centre(tower, map.grid, zoom))
  (width, height) = (map.grid.columns * zoom, map.grid.rows * zoom)
  pixels = parallel.filled_by(width * height, at => {
    (x, y) = (at % width, at / width)
    if not is_cell_corner(x, y, zoom) and tower_colour_at(centres, x, y) is some(mark) {
      return mark
    }

    if paints_line(line, towers, map.grid, zoom, x, y) { return teal }
    paint(map.cells[y / zoom * map.grid.columns + x / zoom], bands, x, y)
  })

  Image { width, height, pixels }
}

// Where a pixel of a cell is in the picture, and which cell the picture has there.
proof fn pixel_of_cell(grid: Grid, zoom: Zoom, column: Size, row: Size, x: Int, y: Int) {
  require column < grid.columns, row < grid.rows
  require column * zoom <= x < column * zoom + zoom, row * zoom <= y < row * zoom + zoom

  spec width = grid.columns * zoom
  claim 0 <= y * width + x < width * (grid.rows * zoom)
  claim (y * width + x) % width == x and (y * width + x) / width == y
  claim x / zoom == column and y / zoom == row
  claim (x % zoom == 0) == (x == column * zoom) and (y % zoom == 0) == (y == row * zoom)
}

// Wherever the towers and the line are, some pixel of every cell shows its shade or its hatching.
pub proof fn no_cell_is_hidden(
  map: Survey,
  towers: [Position],
  bands: Bands,
  zoom: Zoom,
  line: [Bool]?,
  column: Size,
  row: Size,
) {
  require column < map.grid.columns, row < map.grid.rows
  require if line is some(is_on) {
    is_on.size == map.grid.columns * zoom * (map.grid.rows * zoom)
  }

  spec quality = map.cells[row * map.grid.columns + column]
  claim if draw(map, towers, bands, zoom, line) returns image {
    any y in row * zoom..row * zoom + zoom {
      any x in column * zoom..column * zoom + zoom {
        shows(image.pixels[y * image.width + x], quality, bands)
      }
    }
  }

  (left, top) = (column * zoom, row * zoom)
  if draw(map, towers, bands, zoom, line) returns image {
    prove every y in top..top + zoom {
      every x in left..left + zoom {
        if not has_line_at(line, towers, map.grid, zoom, x, y)
            and ((x == left and y == top)
              or not has_tower_within(7.0, towers, map.grid, zoom, x, y)) {
          shows(image.pixels[y * image.width + x], quality, bands)
        }
      }
    } by {
      pixel_of_cell(map.grid, zoom, column, row, x, y)
    }

    // Either the top left pixel shows the cell, or it's teal because another one does.
    if not has_line_at(line, towers, map.grid, zoom, left, top) {
      prove shows(image.pixels[top * image.width + left], quality, bands)
    } else {
      pixel_of_cell(map.grid, zoom, column, row, left, top)
      prove any y in top..top + zoom {
        any x in left..left + zoom {
          not has_line_at(line, towers, map.grid, zoom, x, y)
            and not has_tower_within(7.0, towers, map.grid, zoom, x, y)
        }
      }
    }
  }
}
