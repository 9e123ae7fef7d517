// Finds the pixels on the line around a study area. A pixel's centre is often exactly one pixel
// from an edge, and a corner can be 1e15 pixels off the map, so the arithmetic is in big integers.
import big { Integer }
import ./area { Area }
import ./geometry { Place }
import ./survey { Grid, Zoom }

// Measured from the centre of the top left pixel, with y running down.
data Point { x: Integer, y: Integer }

// The picture, in a unit so small that every corner and every pixel's centre is a whole Point.
data Canvas { width: Size, height: Size, pixel: Integer, micrometre: Integer }

fn Canvas.new(grid: Grid, zoom: Zoom) -> Canvas {
  (digits, scale) = grid.exact_cell_size()
  Canvas {
    width: grid.columns * zoom,
    height: grid.rows * zoom,
    pixel: digits.mul_int(2_000_000),
    micrometre: scale.mul_int(2 * zoom),
  }
}

fn Canvas.point_at(self, place: Place) -> Point {
  half_pixel = @pixel.shr(1)
  Point {
    x: @micrometre.mul_int(place.x).sub(half_pixel),
    y: @pixel.mul_int(@height).sub(@micrometre.mul_int(place.y)).sub(half_pixel),
  }
}

// The columns or rows in `start..end`, of which there may be none.
data Span { start: Size, end: Size }

// Returns the part of the span whose n have `low <= n * step <= high`.
fn Span.narrowed(self, low: Integer, step: Integer, high: Integer) -> Span {
  if step.is_zero() {
    return if low.sign() <= 0 <= high.sign() { self } else { Span { start: @end, end: @end } }
  }

  (lowest, highest) = if step.negative { (high, low) } else { (low, high) }
  first = lowest.div_rounded(step, :ceiling) else panic("the step isn't 0")
  last = highest.div_rounded(step, :floor) else panic("the step isn't 0")
  Span { start: @nearest_to(first), end: @nearest_to(last.add_int(1)) }
}

// This is where the line is cut off at the map's border.
fn Span.nearest_to(self, n: Integer) -> Size {
  some(small) = n.to_int() else return if n.negative { @start } else { @end }
  if small < @start { @start } else if small > @end { @end } else { small }
}

// It's rounded down, which loses nothing, since it's only compared with whole numbers.
fn root(square: Integer) -> Integer { square.magnitude.sqrt().to_integer() }

// Returns the columns or rows whose centres are from `margin` before `low` to `margin` after
// `high`.
fn Canvas.around(self, count: Size, low: Integer, high: Integer, margin: Integer) -> Span {
  Span { start: 0, end: count }.narrowed(low.sub(margin), @pixel, high.add(margin))
}

fn Canvas.fill(self, edit line: [Bool], row: Size, columns: Span) {
  for column in columns.start..columns.end { line[row * @width + column] = true }
}

// Adds the pixels whose centres are at most a pixel from the corner.
fn Canvas.trace_corner(self, edit line: [Bool], corner: Point) {
  rows = @around(@height, corner.y, corner.y, @pixel)
  for row in rows.start..rows.end {
    down = @pixel.mul_int(row).sub(corner.y)
    half_chord = root(@pixel.pow(2).sub(down.pow(2)))
    @fill(edit line, row, @around(@width, corner.x, corner.x, half_chord))
  }
}

// Adds the pixels whose centres are between the edge's ends, and at most a pixel to either side.
fn Canvas.trace_edge(self, edit line: [Bool], top: Point, bottom: Point) {
  (right, down) = (bottom.x.sub(top.x), bottom.y.sub(top.y))
  length_squared = right.pow(2).add(down.pow(2))
  if length_squared.is_zero() { return }

  // Distances along the edge and across it are multiplied by its length, to keep them whole.
  reach = root(length_squared.mul(@pixel.pow(2)))
  (along_step, across_step) = (@pixel.mul(right), @pixel.mul(down))
  rows = @around(@height, top.y, bottom.y, @pixel)
  for row in rows.start..rows.end {
    // These are the distances to `top` from the row's first pixel.
    rise = top.y.sub(@pixel.mul_int(row))
    along = top.x.mul(right).add(rise.mul(down))
    across = top.x.mul(down).sub(rise.mul(right))
    columns = Span { start: 0, end: @width }
      .narrowed(along, along_step, along.add(length_squared))
      .narrowed(across.sub(reach), across_step, across.add(reach))
    @fill(edit line, row, columns)
  }
}

// Says for each pixel, in the picture's order, whether its centre is at most a pixel from an edge.
pub fn line_around(area: Area, grid: Grid, zoom: Zoom) -> List<Bool> uses nothing {
  canvas = Canvas(grid, zoom)
  var line = List.filled(canvas.width * canvas.height, false)
  for edge in area.edges {
    (top, bottom) = if edge.start.y >= edge.end.y {
      (edge.start, edge.end)
    } else {
      (edge.end, edge.start)
    }

    canvas.trace_edge(edit line, canvas.point_at(top), canvas.point_at(bottom))

    // Every corner starts an edge.
    canvas.trace_corner(edit line, canvas.point_at(edge.start))
  }

  line
}
