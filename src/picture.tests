import ./layout { Layout }
import ./palette { Hatch, out_of_reach_hatch, teal, tower_dot, tower_ring, unsafe_crossing_hatch }
import ./ppm { Colour }
import ./samples { hills, layout_of, tower_at }

const bands = Bands { width: 10.0 }
const valley = layout_of([tower_at((250, 150)), tower_at((650, 150))], hills(1), range: 500.0)
const grid = Grid { columns: 10, rows: 7, cell_size: 100.0 }

// Returns the colours in one cell's square.
fn colours_in(image: Image, zoom: Zoom, column: Int, row: Int) -> Set<Colour> {
  var colours = Set<Colour>()
  for y in row * zoom..(row + 1) * zoom {
    for x in column * zoom..(column + 1) * zoom { colours.add(image.pixels[y * image.width + x]) }
  }

  colours
}

test "a cell's square is its shade, or the two colours of its hatching" {
  map = Survey(valley, grid)
  image = draw(map, [], bands, 5)
  expect (image.width, image.height) == (50, 35)
  for cell, quality in map.cells {
    expected: List<Colour> = match quality {
      :out_of_reach => [out_of_reach_hatch.stripe, out_of_reach_hatch.ground]
      :unsafe_crossing => [unsafe_crossing_hatch.stripe, unsafe_crossing_hatch.ground]
      :usable(error) => [bands.colour_of(error)]
    }

    expect colours_in(image, 5, cell % 10, cell / 10) == Set.of(expected)
  }
}

// Draws one cell, with `#` for a pixel of a stripe.
fn pattern(layout: Layout, hatch: Hatch) -> List<Text> {
  image = draw(Survey(layout, Grid { columns: 1, rows: 1, cell_size: 300.0 }), [], bands, 9)
  signs = image.pixels.map(pixel => if pixel == hatch.stripe { "#" } else { "." })
  List.filled_by(4, y => signs[9 * y..9 * y + 9].join(""))
}

test "each hatching slopes the way that the legend draws it" {
  expect pattern(Layout { ..valley, range: 1.0 }, out_of_reach_hatch)
    == ["##......#", "#......##", "......##.", ".....##.."]
  expect pattern(valley, unsafe_crossing_hatch)
    == ["##......#", ".##......", "..##.....", "...##...."]
}

test "a tower is marked where it stands, and nothing further off changes" {
  map = Survey(valley, grid)
  plain = draw(map, [], bands, 10)
  marked = draw(map, [Position { x: 250.0, y: 150.0 }, Position { x: -1e9, y: 1e9 }], bands, 10)
  expect marked.pixels[55 * 100 + 25] == tower_dot
  expect marked.pixels[55 * 100 + 31] == tower_ring
  for at, pixel in marked.pixels {
    if (at % 100 - 25).abs() > 7 or (at / 100 - 55).abs() > 7 { expect pixel == plain.pixels[at] }
  }
}

// The map is 40 by 24 metres, so these are on it, at its edge or beyond it.
type Metres = Int where -10 <= it <= 50

// The claim on `draw` works in pixels and floats, as the code does. This works in whole metres.
test "each tower's mark is centred on its position in metres" (spots: List<(Metres, Metres)>) {
  towers = spots.map(spot => tower_at(spot))
  image = draw(Survey(valley, Grid { columns: 5, rows: 3, cell_size: 8.0 }), towers, bands, 8)
  for at, pixel in image.pixels {
    (west, north) = (at % 40, 24 - at / 40)
    if west % 8 == 0 and north % 8 == 0 { continue }

    // Lengths are doubled, since a pixel's centre is half a metre in from its edges.
    squares = spots.map(((x, y)) => (2 * (x - west) - 1).pow(2) + (2 * (y - north) + 1).pow(2))
    expect (pixel == tower_dot) == squares.any(square => square <= 8 * 8)
    expect (pixel == tower_dot or pixel == tower_ring) == squares.any(square => square <= 14 * 14)
  }
}

test "a tower's mark never hides a whole cell" {
  (map, zoom) = (Survey(valley, grid), each(1, 2, 4))
  (plain, marked) = (draw(map, [], bands, zoom), draw(map, valley.towers, bands, zoom))
  for cell in 0..map.cells.size {
    expect colours_in(marked, zoom, cell % 10, cell / 10)
      .has_any(colours_in(plain, zoom, cell % 10, cell / 10))
  }
}

// Draws two cells, 300 m wide, from rows in which `#` is on the line. It returns rows in which `#`
// is teal, and `o` is in a mark.
fn with_line(towers: [Position], zoom: Zoom, rows: Str) -> Text {
  line = rows.replace(" ", "").bytes.map(sign => sign == '#')
  map = Survey(valley, Grid { columns: 2, rows: 1, cell_size: 300.0 })
  signs = draw(map, towers, bands, zoom, line).pixels.map(pixel => {
    if pixel == teal { "#" } else if pixel == tower_dot or pixel == tower_ring { "o" } else { "." }
  })

  signs.chunks(2 * zoom).map(row => row.join("")).join(" ")
}

test "the line leaves a cell's top left pixel only if it would hide the whole cell" {
  expect with_line([], 1, "##") == ".."
  expect with_line([], 2, "#### ###.") == ".### ###."
  expect with_line([], 3, "###### #.#### ######") == "###.## #.#### ######"
}

test "the line goes under a mark, and the two together never hide a whole cell" {
  tower = Position { x: -200.0, y: 150.0 }
  expect with_line([tower], 4, "######## ........ ........ ######..")
    == ".ooo#### oooo.... oooo.... oooo##.."
}

// A longer list of gaps leaves less of the line.
type Gaps = List<u8> where it.size <= 60
type SmallZoom = Int where 1 <= it <= 4

test "whatever the line covers, every cell still shows, and nothing else changes" (
  gaps: Gaps,
  spots: List<(Metres, Metres)>,
  zoom: SmallZoom,
) {
  map = Survey(valley, Grid { columns: 5, rows: 3, cell_size: 100.0 })
  towers = spots.map(spot => tower_at(spot, 12))
  line = List.filled_by(15 * zoom * zoom, at => not gaps.has(u8(at)))
  (plain, marked) = (draw(map, [], bands, zoom), draw(map, towers, bands, zoom))
  lined = draw(map, towers, bands, zoom, line)
  for at, pixel in lined.pixels {
    is_mark = marked.pixels[at] != plain.pixels[at]
    expect pixel == marked.pixels[at] or (pixel == teal and line[at] and not is_mark)
  }

  for cell in 0..15 {
    expect colours_in(lined, zoom, cell % 5, cell / 5)
      .has_any(colours_in(plain, zoom, cell % 5, cell / 5))
  }
}
