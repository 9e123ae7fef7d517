// Draws the places from (0, 0) to (4, 4), with north at the top.
fn drawn(corners: [(Int, Int)]) -> List<Text> {
  area = Area(corners.map(((x, y)) => Place { x, y }))
  List.filled_by(5, row => {
    List.filled_by(5, x => if area.holds(Place { x, y: 4 - row }) { "#" } else { "." }).join("")
  })
}

test "a concave outline holds its edges and corners, and not its notch" {
  expect drawn([(0, 0), (4, 0), (4, 4), (2, 2), (0, 4)])
    == ["#...#", "##.##", "#####", "#####", "#####"]
}

test "an outline that crosses itself follows the even-odd rule" {
  expect drawn([(0, 0), (4, 4), (4, 0), (0, 4)]) == ["#...#", "##.##", "#####", "##.##", "#...#"]

  square = [(0, 0), (4, 0), (4, 4), (0, 4)]
  expect drawn(square[..] + square) == ["#####", "#...#", "#...#", "#...#", "#####"]
}

test "an outline that encloses nothing holds just what it passes through" {
  expect drawn([(0, 0), (2, 1), (4, 2)]) == [".....", ".....", "....#", "..#..", "#...."]
  expect drawn([(1, 3), (1, 3), (1, 3)]) == [".....", ".#...", ".....", ".....", "....."]
}

test "the longest edge is told from a micrometre to either side of it" {
  far = 1_000_000_000_000_000
  area = Area([Place { x: -far, y: -far }, Place { x: far, y: far }, Place { x: far, y: -far }])
  (x, north) = (each(1 - far, 0, far - 1), each(-1, 0, 1))
  expect area.holds(Place { x, y: x + north }) == (north <= 0)
}

// With so few places, corners often repeat, line up, or are level with the place that's tested.
type Step = Int where -3 <= it <= 3
type Corners = List<(Step, Step)> where 3 <= it.size <= 9

// Adds up the angles that the edges span as seen from (x, y), where the code counts crossings.
fn model_holds(corners: [(Step, Step)], x: Int, y: Int) -> Bool {
  var turned = 0.0, previous = corners[corners.size - 1]
  for corner in corners {
    a = (previous.0 - x, previous.1 - y)
    b = (corner.0 - x, corner.1 - y)
    (cross, dot) = (a.0 * b.1 - a.1 * b.0, a.0 * b.0 + a.1 * b.1)
    if cross == 0 and dot <= 0 { return true }
    turned += F64(cross).atan2(F64(dot)).to_degrees()
    previous = corner
  }

  (turned / 360.0).round().to_int_clamped(-9, 9) % 2 != 0
}

test "an area holds what a plain model says, either way round" (corners: Corners) {
  places = corners.map(((x, y)) => Place { x, y })
  for area in [Area(places), Area(places.reversed())] {
    for x in -4..=4 {
      for y in -4..=4 {
        expect area.holds(Place { x, y }) == model_holds(corners, x, y)
      }
    }
  }
}
