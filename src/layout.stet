// A proposed layout of towers in a valley, and the quality of a fix at any point of it. Lengths are
// in metres, x runs east and y runs north.
part proofs/layout

import vectors { Vec2 }
import extra/perlin
import extra/space
import ./fix { Bearing, Crossing, Quality }
import ./geometry { Length, Position }
import ./proofs/pairs { any_pair, pairs_of_filter }

pub type Degrees = F64 where 0.0 <= it <= 90.0, "must be from 0 to 90 degrees"

// The hills, as a smooth field of bearing bias. `hill_size` is about the distance between peaks.
pub data Terrain { seed: u64, max_bias: Degrees, hill_size: Length }

// Returns the bias in degrees, counterclockwise.
fn Terrain.bias_at(self, point: Vec2<F64>) -> F64 {
  noise = perlin.Noise { grid_spacing: @hill_size, seed: @seed, octaves: 2 }
  @max_bias * noise.sample(point.x, point.y)
}

// The bias is read halfway along the signal's path. If it were read at the animal, every tower's
// bearing would turn by the same angle, although their signals cross different ground.
fn Terrain.bearing(self, tower: Position, animal: Vec2<F64>) -> Bearing {
  actual = tower.offset_to(animal).in_metres()
  bias = @bias_at(tower.vector().mix(animal, 0.5))
  Bearing { actual, measured: actual.rotate(space.direction_from_degrees(bias)) }
}

pub data Layout {
  towers: List<Position>,
  range: Length,
  bearing_error: Degrees,  // This is the standard deviation of a bearing's random error.
  threshold: Crossing,
  terrain: Terrain,
}

// Whether this is `layout`, with `masts` after its towers.
pub spec fn Layout.extends(self, layout: Layout, masts: [Position]) -> Bool {
  identical(@towers, layout.towers + masts)
    and identical(Layout { ..self, towers: layout.towers }, layout)
}

pub fn Layout.joined_by(self, masts: [Position]) -> Layout {
  claim result.extends(self, masts)

  Layout { ..self, towers: @towers + masts }
}

fn Layout.reaches(self, tower: Position, point: Vec2<F64>) -> Bool {
  tower.offset_to(point).is_within(@range)
}

fn Layout.bearings_of(self, point: Vec2<F64>) -> List<Bearing> {
  claim every tower in @towers {
    if @reaches(tower, point) {
      any bearing in result { identical(bearing, @terrain.bearing(tower, point)) }
    }
  }

  // Two towers on one spot give equal bearings, so the other claims would leave room for a stray.
  claim every bearing in result {
    any tower in @towers {
      @reaches(tower, point) and identical(bearing, @terrain.bearing(tower, point))
    }
  }

  claim result.size == @towers.count(tower => @reaches(tower, point))

  @towers.filter(tower => @reaches(tower, point)).map(tower => @terrain.bearing(tower, point))
}

pub fn Layout.quality_at(self, point: Vec2<F64>) -> Quality uses nothing {
  spec in_reach = @towers.count(tower => @reaches(tower, point))
  claim result.is_hatched()
    == (in_reach < 2 or fix.all_cross_below(@bearings_of(point), @threshold))
  claim (result is :out_of_reach) == (in_reach < 2)

  // This carries the claims on `assess`, about which pair's error is shown, through to the map.
  claim identical(result, fix.assess(@bearings_of(point), @bearing_error.to_radians(), @threshold))

  fix.assess(@bearings_of(point), @bearing_error.to_radians(), @threshold)
}

// Returns none if the tower doesn't reach the point.
pub fn Layout.bearing_from(self, tower: Position, point: Vec2<F64>) -> Bearing? {
  if @reaches(tower, point) { @terrain.bearing(tower, point) } else { none }
}

// Whether there are two bearings, which cross safely and have an error of at most `limit`.
pub fn Layout.meet_within(self, first: Bearing?, second: Bearing?, limit: F64) -> Bool {
  first is some(a)
    and second is some(b)
    and fix.crossing_of(a, b) >= @threshold
    and fix.expected_error(a, b, @bearing_error.to_radians()) <= limit
}
