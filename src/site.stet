// A proposed layout of towers in a valley, and the quality of a fix at any point of it. Lengths are
// in metres, x runs east and y runs north.
import vectors { Vec2 }
import extra/perlin
import extra/space
import ./fix { Bearing, Crossing, Quality }
import ./geometry { Length, Position }

pub type Degrees = F64 where 0.0 <= it <= 90.0, "must be from 0 to 90 degrees"

// The hills, as a smooth field of bearing bias. `hill_size` is about the distance between peaks.
pub data Terrain { seed: u64, max_bias: Degrees, hill_size: Length }

// Returns the bias in degrees, counterclockwise.
fn Terrain.bias_at(self, point: Vec2<F64>) -> F64 {
  noise = perlin.Noise { grid_spacing: @hill_size, seed: @seed, octaves: 2 }
  @max_bias * noise.sample(point.x, point.y)
}

// The bias is read halfway along the signal's path. If it were read at the animal, every tower's
// bearing would turn by the same angle, although their signals cross different ground.
fn Terrain.bearing(self, tower: Position, animal: Vec2<F64>) -> Bearing {
  actual = tower.offset_to(animal).in_metres()
  bias = @bias_at(tower.vector().mix(animal, 0.5))
  Bearing { actual, measured: actual.rotate(space.direction_from_degrees(bias)) }
}

pub data Site {
  towers: List<Position>,
  range: Length,
  bearing_error: Degrees,  // This is the standard deviation of a bearing's random error.
  threshold: Crossing,
  terrain: Terrain,
}

// Whether this is `site`, with `masts` after its towers.
pub spec fn Site.extends(self, site: Site, masts: [Position]) -> Bool {
  identical(@towers, site.towers + masts) and identical(Site { ..self, towers: site.towers }, site)
}

pub fn Site.joined_by(self, masts: [Position]) -> Site {
  claim result.extends(self, masts)

  Site { ..self, towers: @towers + masts }
}

fn Site.reaches(self, tower: Position, point: Vec2<F64>) -> Bool {
  tower.offset_to(point).is_within(@range)
}

fn Site.bearings_of(self, point: Vec2<F64>) -> List<Bearing> {
  claim every tower in @towers {
    if @reaches(tower, point) {
      any bearing in result { identical(bearing, @terrain.bearing(tower, point)) }
    }
  }

  // Two towers on one spot give equal bearings, so the other claims would leave room for a stray.
  claim every bearing in result {
    any tower in @towers {
      @reaches(tower, point) and identical(bearing, @terrain.bearing(tower, point))
    }
  }

  claim result.size == @towers.count(tower => @reaches(tower, point))

  @towers.filter(tower => @reaches(tower, point)).map(tower => @terrain.bearing(tower, point))
}

pub fn Site.quality_at(self, point: Vec2<F64>) -> Quality uses nothing {
  spec in_reach = @towers.count(tower => @reaches(tower, point))
  claim result.is_hatched()
    == (in_reach < 2 or fix.all_cross_below(@bearings_of(point), @threshold))
  claim (result is :out_of_reach) == (in_reach < 2)

  // This carries the claims on `assess`, about which pair's error is shown, through to the map.
  claim identical(result, fix.assess(@bearings_of(point), @bearing_error.to_radians(), @threshold))

  fix.assess(@bearings_of(point), @bearing_error.to_radians(), @threshold)
}

// Returns none if the tower doesn't reach the point.
pub fn Site.bearing_from(self, tower: Position, point: Vec2<F64>) -> Bearing? {
  if @reaches(tower, point) { @terrain.bearing(tower, point) } else { none }
}

// Whether there are two bearings, which cross safely and have an error of at most `limit`.
pub fn Site.meet_within(self, first: Bearing?, second: Bearing?, limit: F64) -> Bool {
  first is some(a)
    and second is some(b)
    and fix.crossing_of(a, b) >= @threshold
    and fix.expected_error(a, b, @bearing_error.to_radians()) <= limit
}

pub spec fn Site.pair_fixes(self, a: Position, b: Position, point: Vec2<F64>, limit: F64) -> Bool {
  @meet_within(@bearing_from(a, point), @bearing_from(b, point), limit)
}

pub spec fn Site.any_pair_fixes(self, masts: [Position], point: Vec2<F64>, limit: F64) -> Bool {
  any j in 0..masts.size {
    any i in 0..j { @pair_fixes(masts[i], masts[j], point, limit) }
  }
}

// Filtering keeps the order, so the pairs that are left are the pairs whose items are both kept.
proof fn pairs_of_filter<T: Exact>(xs: [T], keep: fn(T) -> Bool, is_good: fn(T, T) -> Bool) {
  spec kept = xs.filter(keep)
  claim (any j in 0..kept.size {
    any i in 0..j { is_good(kept[i], kept[j]) }
  })
    == any j in 0..xs.size {
      any i in 0..j { keep(xs[i]) and keep(xs[j]) and is_good(xs[i], xs[j]) }
    }
}

// A place is within a limit just when some two of the towers would put it there by themselves.
pub proof fn one_pair_is_enough(site: Site, point: Vec2<F64>, limit: F64) {
  claim if site.quality_at(point) returns quality {
    quality.is_within(limit) == site.any_pair_fixes(site.towers, point, limit)
  }

  near = site.towers.filter(tower => site.reaches(tower, point))
  bearings = site.bearings_of(point)
  prove bearings.size == near.size
  prove every i in 0..near.size { identical(bearings[i], site.terrain.bearing(near[i], point)) }
  prove every i in 0..near.size { site.reaches(near[i], point) }
  prove every j in 0..near.size {
    every i in 0..j {
      site.pair_fixes(near[i], near[j], point, limit)
        == site.meet_within(bearings[i], bearings[j], limit)
    }
  }

  prove site.quality_at(point).is_within(limit) == any j in 0..bearings.size {
    any i in 0..j { site.meet_within(bearings[i], bearings[j], limit) }
  }

  prove site.quality_at(point).is_within(limit) == site.any_pair_fixes(near, point, limit)
  pairs_of_filter(
    site.towers,
    tower => site.reaches(tower, point),
    (a, b) => site.pair_fixes(a, b, point, limit),
  )
}

pub proof fn a_pair_ignores_other_masts(
  more: Site,
  site: Site,
  masts: [Position],
  point: Vec2<F64>,
  limit: F64,
) {
  require more.extends(site, masts)

  claim more.any_pair_fixes(more.towers, point, limit)
    == site.any_pair_fixes(site.towers + masts, point, limit)

  prove every a in more.towers {
    every b in more.towers {
      more.pair_fixes(a, b, point, limit) == site.pair_fixes(a, b, point, limit)
    }
  }
}

// `more` is `site` with one more tower, anywhere in its list.
pub proof fn another_tower_is_never_worse(site: Site, more: Site, at: Size, point: Vec2<F64>) {
  require at < more.towers.size, identical(site, Site { ..more, towers: more.towers.without(at) })

  claim if site.quality_at(point) returns before and more.quality_at(point) returns after {
    fix.is_no_worse(after, before)
  }

  (earlier, added, later) = (more.towers[..at], more.towers[at], more.towers[at + 1..])
  (fewer_bearings, more_bearings) = (site.bearings_of(point), more.bearings_of(point))
  prove identical(more.towers, earlier + [added] + later)
  prove identical(site.towers, earlier + later)
  filter_join(earlier, later, tower => more.reaches(tower, point))
  filter_join(earlier + [added], later, tower => more.reaches(tower, point))
  filter_join(earlier, [added], tower => more.reaches(tower, point))
  if more.reaches(added, point) {
    position = earlier.filter(tower => more.reaches(tower, point)).size
    spread = more.bearing_error.to_radians()
    fix.another_bearing_is_never_worse(
      fewer_bearings, more_bearings, position, spread, more.threshold,
    )
  } else {
    prove identical(fewer_bearings, more_bearings)
  }
}
