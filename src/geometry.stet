// Points and lengths on the ground. They're in metres, x runs east and y runs north.
import vectors { Vec2, vec2 }

// These two ranges are wider than any valley, and keep the noise and the geometry finite.
pub type Coordinate = F64 where -1e9 <= it <= 1e9
pub type Length = F64 where 0.001 <= it <= 1e9, "must be from 0.001 to 1e9 metres"

// A point just as the user gave it, which may be a tower, a candidate or an outline's corner.
pub data Position { x: Coordinate, y: Coordinate }

pub fn Position.vector(self) -> Vec2<F64> { vec2<F64>(@x, @y) }

pub Position is Shown {
  fn text(self) -> Text { "{@x},{@y}" }
}

pub Position is FromText {
  misfit = "must be X,Y in metres, each from -1e9 to 1e9, such as 1200,850"

  fn read(text: Str) -> Position? {
    (x, some(y)) = text.cut(',') else return none
    Position { x: try read_coordinate(x), y: try read_coordinate(y) }
  }
}

fn read_coordinate(text: Str) -> Coordinate? { Coordinate.of(try text.trim().to_float()) }

// A float can't hold a decimal such as 12.3, and its rounding mustn't decide whether a cell is at a
// tower's foot or within its range. So offsets are whole micrometres, up to twice the longest
// range.
const max_offset = 2_000_000_000_000_000
pub type Micrometres = Int where -max_offset <= it <= max_offset

fn micrometres(metres: F64) -> Micrometres {
  (metres * 1e6).round().to_int_clamped(-max_offset, max_offset)
}

// A point, to the nearest micrometre. One that's further out than any Position can be is brought
// nearer, but stays beyond them all.
pub data Place { x: Micrometres, y: Micrometres }

pub Place is Ordered

pub fn Place.at(point: Vec2<F64>) -> Place {
  Place { x: micrometres(point.x), y: micrometres(point.y) }
}

pub fn Position.place(self) -> Place { Place.at(@vector()) }

// Whether this and any of the others are the same to the nearest micrometre.
pub fn Position.shares_spot_with(self, others: [Position]) -> Bool {
  others.any(other => other.place() == @place())
}

pub fn are_apart(positions: [Position]) -> Bool {
  for at, position in positions {
    if position.shares_spot_with(positions[..at]) { return false }
  }

  true
}

pub data Offset { east: Micrometres, north: Micrometres }

pub fn Position.offset_to(self, point: Vec2<F64>) -> Offset {
  Offset { east: micrometres(point.x - @x), north: micrometres(point.y - @y) }
}

pub fn Offset.in_metres(self) -> Vec2<F64> { vec2(F64(@east) / 1e6, F64(@north) / 1e6) }

pub fn Offset.is_within(self, distance: Length) -> Bool {
  limit = micrometres(distance)
  i128(@east) * @east + i128(@north) * @north <= i128(limit) * limit
}
