// A proposed layout of towers in a valley, and the quality of a fix at any point of it. Lengths are
// in metres, x runs east and y runs north.
import vectors { Vec2 }
import extra/perlin
import extra/space
import ./fix { Bearing, Crossing, Quality }
import ./geometry { Length, Position }

pub type Degrees = F64 where 0.0 <= it <= 90.0, "must be from 0 to 90 degrees"

// The hills, as a smooth field of bearing bias. `hill_size` is about the distance between peaks.
pub data Terrain { seed: u64, max_bias: Degrees, hill_size: Length }

// Returns the bias in degrees, counterclockwise.
fn Terrain.bias_at(self, point: Vec2<F64>) -> F64 {
  noise = perlin.Noise { grid_spacing: @hill_size, seed: @seed, octaves: 2 }
  @max_bias * noise.sample(point.x, point.y)
}

// The bias is read halfway along the signal's path. If it were read at the animal, every tower's
// bearing would turn by the same angle, although their signals cross different ground.
fn Terrain.bearing(self, tower: Position, animal: Vec2<F64>) -> Bearing {
  actual = tower.offset_to(animal).in_metres()
  bias = @bias_at(tower.vector().mix(animal, 0.5))
  Bearing { actual, measured: actual.rotate(space.direction_from_degrees(bias)) }
}

pub data Layout {
  towers: List<Position>,
  range: Length,
  bearing_error: Degrees,  // This is the standard deviation of a bearing's random error.
  threshold: Crossing,
  terrain: Terrain,
}

// Whether this is `layout`, with `masts` after its towers.
pub spec fn Layout.extends(self, layout: Layout, masts: [Position]) -> Bool {
  identical(@towers, layout.towers + masts)
    and identical(Layout { ..self, towers: layout.towers }, layout)
}

pub fn Layout.joined_by(self, masts: [Position]) -> Layout {
  claim result.extends(self, masts)

  Layout { ..self, towers: @towers + masts }
}

fn Layout.reaches(self, tower: Position, point: Vec2<F64>) -> Bool {
  tower.offset_to(point).is_within(@range)
}

fn Layout.bearings_of(self, point: Vec2<F64>) -> List<Bearing> {
  claim every tower in @towers {
    if @reaches(tower, point) {
      any bearing in result { identical(bearing, @terrain.bearing(tower, point)) }
    }
  }

  // Two towers on one spot give equal bearings, so the other claims would leave room for a stray.
  claim every bearing in result {
    any tower in @towers {
      @reaches(tower, point) and identical(bearing, @terrain.bearing(tower, point))
    }
  }

  claim result.size == @towers.count(tower => @reaches(tower, point))

  @towers.filter(tower => @reaches(tower, point)).map(tower => @terrain.bearing(tower, point))
}

pub fn Layout.quality_at(self, point: Vec2<F64>) -> Quality uses nothing {
  spec in_reach = @towers.count(tower => @reaches(tower, point))
  claim result.is_hatched()
    == (in_reach < 2 or fix.all_cross_below(@bearings_of(point), @threshold))
  claim (result is :out_of_reach) == (in_reach < 2)

  // This carries the claims on `assess`, about which pair's error is shown, through to the map.
  claim identical(result, fix.assess(@bearings_of(point), @bearing_error.to_radians(), @threshold))

  fix.assess(@bearings_of(point), @bearing_error.to_radians(), @threshold)
}

// Returns none if the tower doesn't reach the point.
pub fn Layout.bearing_from(self, tower: Position, point: Vec2<F64>) -> Bearing? {
  if @reaches(tower, point) { @terrain.bearing(tower, point) } else { none }
}

// Whether there are two bearings, which cross safely and have an error of at most `limit`.
pub fn Layout.meet_within(self, first: Bearing?, second: Bearing?, limit: F64) -> Bool {
  first is some(a)
    and second is some(b)
    and fix.crossing_of(a, b) >= @threshold
    and fix.expected_error(a, b, @bearing_error.to_radians()) <= limit
}

pub spec fn Layout.pair_fixes(
  self,
  a: Position,
  b: Position,
  point: Vec2<F64>,
  limit: F64,
) -> Bool {
  @meet_within(@bearing_from(a, point), @bearing_from(b, point), limit)
}

pub spec fn Layout.any_pair_fixes(self, masts: [Position], point: Vec2<F64>, limit: F64) -> Bool {
  any j in 0..masts.size {
    any i in 0..j { @pair_fixes(masts[i], masts[j], point, limit) }
  }
}

// Filtering keeps the order, so the pairs that are left are the pairs whose items are both kept.
proof fn pairs_of_filter<T: Exact>(xs: [T], keep: fn(T) -> Bool, is_good: fn(T, T) -> Bool) {
  spec kept = xs.filter(keep)
  claim (any j in 0..kept.size {
    any i in 0..j { is_good(kept[i], kept[j]) }
  })
    == any j in 0..xs.size {
      any i in 0..j { keep(xs[i]) and keep(xs[j]) and is_good(xs[i], xs[j]) }
    }
}

// A point is within a limit just when some two of the towers would put it there by themselves.
pub proof fn one_pair_is_enough(layout: Layout, point: Vec2<F64>, limit: F64) {
  claim if layout.quality_at(point) returns quality {
    quality.is_within(limit) == layout.any_pair_fixes(layout.towers, point, limit)
  }

  near = layout.towers.filter(tower => layout.reaches(tower, point))
  bearings = layout.bearings_of(point)
  prove bearings.size == near.size
  prove every i in 0..near.size {
    identical(bearings[i], layout.terrain.bearing(near[i], point))
  }

  prove every i in 0..near.size { layout.reaches(near[i], point) }
  prove every j in 0..near.size {
    every i in 0..j {
      layout.pair_fixes(near[i], near[j], point, limit)
        == layout.meet_within(bearings[i], bearings[j], limit)
    }
  }

  prove layout.quality_at(point).is_within(limit) == any j in 0..bearings.size {
    any i in 0..j { layout.meet_within(bearings[i], bearings[j], limit) }
  }

  prove layout.quality_at(point).is_within(limit) == layout.any_pair_fixes(near, point, limit)
  pairs_of_filter(
    layout.towers,
    tower => layout.reaches(tower, point),
    (a, b) => layout.pair_fixes(a, b, point, limit),
  )
}

pub proof fn a_pair_ignores_other_masts(
  more: Layout,
  layout: Layout,
  masts: [Position],
  point: Vec2<F64>,
  limit: F64,
) {
  require more.extends(layout, masts)

  claim more.any_pair_fixes(more.towers, point, limit)
    == layout.any_pair_fixes(layout.towers + masts, point, limit)

  prove every a in more.towers {
    every b in more.towers {
      more.pair_fixes(a, b, point, limit) == layout.pair_fixes(a, b, point, limit)
    }
  }
}

// `more` is `layout` with one more tower, anywhere in its list.
pub proof fn another_tower_is_never_worse(
  layout: Layout,
  more: Layout,
  at: Size,
  point: Vec2<F64>,
) {
  require at < more.towers.size,
    identical(layout, Layout { ..more, towers: more.towers.without(at) })

  claim if layout.quality_at(point) returns before and more.quality_at(point) returns after {
    fix.is_no_worse(after, before)
  }

  (earlier, added, later) = (more.towers[..at], more.towers[at], more.towers[at + 1..])
  (fewer_bearings, more_bearings) = (layout.bearings_of(point), more.bearings_of(point))
  prove identical(more.towers, earlier + [added] + later)
  prove identical(layout.towers, earlier + later)
  filter_join(earlier, later, tower => more.reaches(tower, point))
  filter_join(earlier + [added], later, tower => more.reaches(tower, point))
  filter_join(earlier, [added], tower => more.reaches(tower, point))
  if more.reaches(added, point) {
    index = earlier.filter(tower => more.reaches(tower, point)).size
    spread = more.bearing_error.to_radians()
    fix.another_bearing_is_never_worse(fewer_bearings, more_bearings, index, spread, more.threshold)
  } else {
    prove identical(fewer_bearings, more_bearings)
  }
}
