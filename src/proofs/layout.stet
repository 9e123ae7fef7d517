// Why a layout can be judged a pair of masts at a time, and why another tower never does harm.
part of layout

pub spec fn Layout.pair_fixes(
  self,
  a: Position,
  b: Position,
  point: Vec2<F64>,
  limit: F64,
) -> Bool {
  @meet_within(@bearing_from(a, point), @bearing_from(b, point), limit)
}

pub spec fn Layout.any_pair_fixes(self, masts: [Position], point: Vec2<F64>, limit: F64) -> Bool {
  any_pair(masts, (a, b) => @pair_fixes(a, b, point, limit))
}

// A point is within a limit just when some two of the towers would put it there by themselves.
pub proof fn one_pair_is_enough(layout: Layout, point: Vec2<F64>, limit: F64) {
  claim if layout.quality_at(point) returns quality {
    quality.is_within(limit) == layout.any_pair_fixes(layout.towers, point, limit)
  }

  near = layout.towers.filter(tower => layout.reaches(tower, point))
  bearings = layout.bearings_of(point)
  prove bearings.size == near.size

  prove every j in 0..near.size {
    every i in 0..j {
      layout.pair_fixes(near[i], near[j], point, limit)
        == layout.meet_within(bearings[i], bearings[j], limit)
    }
  }

  prove layout.quality_at(point).is_within(limit)
    == any_pair(bearings, (a, b) => layout.meet_within(a, b, limit))

  prove layout.quality_at(point).is_within(limit) == layout.any_pair_fixes(near, point, limit)
  pairs_of_filter(
    layout.towers,
    tower => layout.reaches(tower, point),
    (a, b) => layout.pair_fixes(a, b, point, limit),
  )
}

pub proof fn a_pair_ignores_other_masts(
  more: Layout,
  layout: Layout,
  masts: [Position],
  point: Vec2<F64>,
  limit: F64,
) {
  require more.extends(layout, masts)

  claim more.any_pair_fixes(more.towers, point, limit)
    == layout.any_pair_fixes(layout.towers + masts, point, limit)

  prove every a in more.towers {
    every b in more.towers {
      more.pair_fixes(a, b, point, limit) == layout.pair_fixes(a, b, point, limit)
    }
  }
}

// `more` is `layout` with one more tower, anywhere in its list.
pub proof fn another_tower_is_never_worse(
  layout: Layout,
  more: Layout,
  at: Size,
  point: Vec2<F64>,
) {
  require at < more.towers.size,
    identical(layout, Layout { ..more, towers: more.towers.without(at) })

  claim if layout.quality_at(point) returns before and more.quality_at(point) returns after {
    fix.is_no_worse(after, before)
  }

  (earlier, added, later) = (more.towers[..at], more.towers[at], more.towers[at + 1..])
  (fewer_bearings, more_bearings) = (layout.bearings_of(point), more.bearings_of(point))
  prove identical(more.towers, earlier + [added] + later)
  prove identical(layout.towers, earlier + later)
  filter_join(earlier, later, tower => more.reaches(tower, point))
  filter_join(earlier + [added], later, tower => more.reaches(tower, point))
  filter_join(earlier, [added], tower => more.reaches(tower, point))
  if more.reaches(added, point) {
    index = earlier.filter(tower => more.reaches(tower, point)).size
    spread = more.bearing_error.to_radians()
    fix.another_bearing_is_never_worse(fewer_bearings, more_bearings, index, spread, more.threshold)
  } else {
    prove identical(fewer_bearings, more_bearings)
  }
}
