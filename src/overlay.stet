// What's drawn over the cells: the towers' marks, and under them the study area's line. Neither
// ever hides a whole cell. A pixel's x and y count from the picture's top left.
import vectors { Vec2, vec2 }
import ./geometry { Position }
import ./palette { teal, tower_dot, tower_ring }
import ./ppm { Colour }
import ./survey { Grid, Zoom }

// These are in pixels. The ring is the rest of the mark.
const dot_radius = 4.0
const mark_radius = 7.0

// At zoom 1, every pixel is a cell's top left one, which leaves none for a mark or the line.
pub fn has_spare_pixels(zoom: Zoom) -> Bool { zoom > 1 }

// `line` says for each pixel, in the picture's order, whether it's on the study area's line.
pub type Overlay {
  towers: [Position],
  line: [Bool]?,
  grid: Grid,
  zoom: Zoom,
  centres: List<Vec2<F64>>,  // These are the towers again, in pixels.
}
  claim identical(@centres, @towers.map(tower => mark_centre(tower, @grid, @zoom)))

fn mark_centre(tower: Position, grid: Grid, zoom: Zoom) -> Vec2<F64> {
  vec2(tower.x / grid.cell_size, F64(grid.rows) - tower.y / grid.cell_size) * F64(zoom)
}

pub fn Overlay.new(towers: [Position], line: [Bool]?, grid: Grid, zoom: Zoom) -> Overlay {
  claim identical(result.towers, towers) and result.line == line
  claim identical(result.grid, grid) and result.zoom == zoom

  Overlay { towers, line, grid, zoom, centres: towers.map(tower => mark_centre(tower, grid, zoom)) }
}

// Returns none where the cell shows.
pub fn Overlay.colour_at(self, x: Size, y: Size) -> Colour? {
  claim result == @colour_at_spec(x, y)

  if @paints_mark(x, y) {
    return if @has_tower_within(dot_radius, x, y) { tower_dot } else { tower_ring }
  }

  if @paints_line(x, y) { teal } else { none }
}

fn Overlay.is_top_left(self, x: Size, y: Size) -> Bool { x % @zoom == 0 and y % @zoom == 0 }

fn Overlay.has_tower_within(self, radius: F64, x: Size, y: Size) -> Bool {
  claim result == @has_tower_within_spec(radius, x, y)

  pixel = vec2(F64(x) + 0.5, F64(y) + 0.5)
  @centres.any(centre => (centre - pixel).length_squared() <= radius * radius)
}

// A mark leaves each cell's top left pixel alone. The first test only saves time.
fn Overlay.paints_mark(self, x: Size, y: Size) -> Bool {
  has_spare_pixels(@zoom) and @has_tower_within(mark_radius, x, y) and not @is_top_left(x, y)
}

fn Overlay.is_on_line(self, x: Size, y: Size) -> Bool {
  claim result == @is_on_line_spec(x, y)

  @line is some(is_on) and is_on[y * (@grid.columns * @zoom) + x]
}

// The line only leaves a cell's top left pixel where it has to.
fn Overlay.paints_line(self, x: Size, y: Size) -> Bool {
  claim result == @paints_line_spec(x, y)

  @is_on_line(x, y) and not (@is_top_left(x, y) and @covers_rest_of_cell(x, y))
}

fn Overlay.covers_rest_of_cell(self, left: Size, top: Size) -> Bool {
  claim result == @covers_rest_of_cell_spec(left, top)

  for y in top..top + @zoom {
    for x in left..left + @zoom {
      if (x == left and y == top) or @is_on_line(x, y) { continue }
      if not @has_tower_within(mark_radius, x, y) { return false }
    }
  }

  true
}

// Each function below specifies the one that it's named after. They have their own numbers and
// arithmetic on purpose, so that one slip can't change both.
pub spec fn Overlay.colour_at_spec(self, x: Int, y: Int) -> Colour? {
  if (x % @zoom == 0 and y % @zoom == 0) or not @has_tower_within_spec(7.0, x, y) {
    if @paints_line_spec(x, y) { teal } else { none }
  } else if @has_tower_within_spec(4.0, x, y) {
    tower_dot
  } else {
    tower_ring
  }
}

// Whether a tower stands within `radius` pixels of the centre of the pixel at (x, y).
spec fn Overlay.has_tower_within_spec(self, radius: F64, x: Int, y: Int) -> Bool {
  any tower in @towers {
    right = tower.x / @grid.cell_size * F64(@zoom) - (F64(x) + 0.5)
    down = (F64(@grid.rows) - tower.y / @grid.cell_size) * F64(@zoom) - (F64(y) + 0.5)
    right * right + down * down <= radius * radius
  }
}

spec fn Overlay.is_on_line_spec(self, x: Int, y: Int) -> Bool {
  @line is some(is_on) and is_on.get(y * (@grid.columns * @zoom) + x) == true
}

// Whether the pixel at (x, y) is teal, unless a mark is over it.
pub spec fn Overlay.paints_line_spec(self, x: Int, y: Int) -> Bool {
  @is_on_line_spec(x, y)
    and not (x % @zoom == 0 and y % @zoom == 0 and @covers_rest_of_cell_spec(x, y))
}

// Whether every other pixel in the cell whose top left one is given is on the line or in a mark.
spec fn Overlay.covers_rest_of_cell_spec(self, left: Int, top: Int) -> Bool {
  every y in top..top + @zoom {
    every x in left..left + @zoom {
      (x == left and y == top) or @is_on_line_spec(x, y) or @has_tower_within_spec(7.0, x, y)
    }
  }
}
