// Ground and towers that the tests of several modules share.
import ./fix { Crossing }
import ./geometry { Length, Position }
import ./layout { Degrees, Layout, Terrain }

pub const flat = Terrain { seed: 0, max_bias: 0.0, hill_size: 1000.0 }

// With no seed, the ground is flat.
pub fn hills(seed: u64?, max_bias: Degrees = 3.0, hill_size: Length = 1000.0) -> Terrain {
  seed.map(n => Terrain { seed: n, max_bias, hill_size }) else flat
}

// A spot is a number of steps east and north, and a step is `spacing` metres.
pub fn tower_at(spot: (Int, Int), spacing: Int = 1) -> Position {
  Position { x: F64(spacing * spot.0), y: F64(spacing * spot.1) }
}

pub fn layout_of(
  towers: [Position],
  terrain: Terrain,
  range: Length = 1000.0,
  threshold: Crossing = 300,
) -> Layout {
  Layout { towers, range, bearing_error: 2.0, threshold, terrain }
}
