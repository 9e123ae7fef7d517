const metre = 1_000_000

// Draws a map of 7 by 5 pixels, each a metre wide. The corners are in micrometres.
fn drawn(corners: [(Int, Int)]) -> List<Text> {
  area = Area(corners.map(((x, y)) => Place { x, y }))
  line = line_around(area, Grid { columns: 7, rows: 5, cell_size: 1.0 }, 1)
  line.chunks(7).map(row => row.map(is_on => if is_on { "#" } else { "." }).join(""))
}

test "the edge that closes the outline is drawn too" {
  expect drawn([(0, 5 * metre), (0, 0), (7 * metre, 0), (7 * metre, 5 * metre)])
    == ["#######", "#.....#", "#.....#", "#.....#", "#######"]
}

test "the line is cut off where it leaves the map, and doesn't follow the border" {
  expect drawn([(3 * metre, 2 * metre), (3 * metre, 99 * metre), (99 * metre, 2 * metre)])
    == ["..##...", "..##...", "..#####", "..#####", "......."]
}

test "a centre exactly a pixel away is on the line, and one a micrometre further isn't" {
  (x, y) = (3_500_000, 2_500_000)
  expect drawn([(x, y), (x, y), (x, y)]) == [".......", "...#...", "..###..", "...#...", "......."]
  expect drawn([(x + 1, y), (x + 1, y), (x + 1, y)])
    == [".......", ".......", "...##..", ".......", "......."]
}

// These edges rise by 3 in 4, so two centres on each side are exactly a pixel from them.
test "beside the longest edges, the line still reaches exactly a pixel" {
  (y, far) = (2_500_000, 200_000_000 * metre)
  expect drawn([(3_500_000 - 4 * far, y - 3 * far), (3_500_000 + 4 * far, y + 3 * far)])
    == ["....###", "...####", "..###..", "####...", "###...."]
  expect drawn([(3_500_001 - 4 * far, y - 3 * far), (3_500_001 + 4 * far, y + 3 * far)])
    == [".....##", "...####", "..###..", ".###...", "###...."]
}

test "an outline far from the map leaves it blank, whatever the cell's size" {
  (far, cell_size) = (1_000_000_000 * metre, each(0.001, 0.0010000000000000002, 1.0 / 3.0, 1e8))
  area = Area([(-far, 0), (0, -far), (far, 0), (0, far)].map(((x, y)) => Place { x, y }))
  expect not line_around(area, Grid { columns: 1, rows: 1, cell_size }, 100).has(true)
}

// Corners are in tenths of a cell. With so few places, they often repeat, line up, or are exactly
// a pixel from a centre.
type Tenths = Int where -15 <= it <= 45
type Corners = List<(Tenths, Tenths)> where 3 <= it.size <= 6
type SmallZoom = Int where 1 <= it <= 10

// Measures to the nearest point of the edge, where the code solves for a row's columns. Lengths
// are in tenths of a pixel, and `a` and `b` are as seen from the pixel's centre.
fn model_is_near(a: (Int, Int), b: (Int, Int)) -> Bool {
  (east, north) = (b.0 - a.0, b.1 - a.1)
  whole = max(east * east + north * north, 1)
  part = (-a.0 * east - a.1 * north).clamp(0, whole)
  (a.0 * whole + part * east).pow(2) + (a.1 * whole + part * north).pow(2) <= (10 * whole).pow(2)
}

test "the line is where a plain model says, with decimal cell sizes too" (
  corners: Corners,
  zoom: SmallZoom,
) {
  for (cell_size, tenth) in [(0.001, 100), (12.3, 1_230_000), (500.0, 50 * metre)] {
    area = Area(corners.map(((x, y)) => Place { x: x * tenth, y: y * tenth }))
    line = line_around(area, Grid { columns: 3, rows: 2, cell_size }, zoom)
    expect line.size == 6 * zoom * zoom
    for at, is_on in line {
      centre = (10 * (at % (3 * zoom)) + 5, 10 * (2 * zoom - at / (3 * zoom)) - 5)
      seen = corners.map(((x, y)) => (x * zoom - centre.0, y * zoom - centre.1))
      var is_near = false
      for index, corner in seen {
        if model_is_near(corner, seen[(index + 1) % seen.size]) { is_near = true }
      }

      expect is_on == is_near
    }
  }
}

test "a cell size that isn't a whole number of micrometres doesn't shift the line" {
  x = 10_005_000
  area = Area([Place { x, y: -metre }, Place { x, y: 0 }, Place { x, y: metre }])
  line = line_around(area, Grid { columns: 10_010, rows: 1, cell_size: 0.0010005 }, 1)
  expect line.find(true) == 9999 and line[10_000] and line.count(is_on => is_on) == 2
}
