// Why the marks and the line never hide a whole cell.
part of picture

// Where a pixel of a cell is in the picture, and which cell the picture has there.
proof fn pixel_of_cell(grid: Grid, zoom: Zoom, column: Size, row: Size, x: Int, y: Int) {
  require column < grid.columns, row < grid.rows
  require column * zoom <= x < column * zoom + zoom, row * zoom <= y < row * zoom + zoom

  spec width = grid.columns * zoom
  claim 0 <= y * width + x < width * (grid.rows * zoom)
  claim (y * width + x) % width == x and (y * width + x) / width == y
  claim x / zoom == column and y / zoom == row
  claim (x % zoom == 0) == (x == column * zoom) and (y % zoom == 0) == (y == row * zoom)
}

// Wherever the towers and the line are, some pixel of every cell shows its shade or its hatching.
pub proof fn no_cell_is_hidden(
  map: Survey,
  towers: [Position],
  bands: Bands,
  zoom: Zoom,
  line: [Bool]?,
  column: Size,
  row: Size,
) {
  require column < map.grid.columns, row < map.grid.rows
  require if line is some(is_on) {
    is_on.size == map.grid.columns * zoom * (map.grid.rows * zoom)
  }

  spec quality = map.cells[row * map.grid.columns + column]
  claim if draw(map, towers, bands, zoom, line) returns image {
    any y in row * zoom..row * zoom + zoom {
      any x in column * zoom..column * zoom + zoom {
        shows(image.pixels[y * image.width + x], quality, bands)
      }
    }
  }

  overlay = Overlay(towers, line, map.grid, zoom)
  (left, top) = (column * zoom, row * zoom)
  if draw(map, towers, bands, zoom, line) returns image {
    prove every y in top..top + zoom {
      every x in left..left + zoom {
        if overlay.colour_at_spec(x, y) is none {
          shows(image.pixels[y * image.width + x], quality, bands)
        }
      }
    } by {
      pixel_of_cell(map.grid, zoom, column, row, x, y)
    }

    // Either the top left pixel shows the cell, or it's teal because another one does.
    pixel_of_cell(map.grid, zoom, column, row, left, top)
    if not overlay.paints_line_spec(left, top) {
      prove overlay.colour_at_spec(left, top) is none
    } else {
      prove any y in top..top + zoom {
        any x in left..left + zoom { overlay.colour_at_spec(x, y) is none }
      }

      prove any y in top..top + zoom {
        any x in left..left + zoom { shows(image.pixels[y * image.width + x], quality, bands) }
      }
    }
  }
}
