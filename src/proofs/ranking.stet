// Why no choice is missed, each has the score that a survey would give it, and the first is best.
part of ranking

proof fn last_pick_is_high_enough(picks: [Size], total: Int) {
  claim if picks.size > 0 and are_picks(picks, total) {
    picks.size <= picks[picks.size - 1] + 1 <= total
  }

  decreases picks.size

  if picks.size > 1 { last_pick_is_high_enough(picks[..picks.size - 1], total) }
}

spec fn has_all_ways(ways: [List<Size>], total: Int, count: Int) -> Bool {
  every picks: List<Size> {
    if picks.size == count and are_picks(picks, total) { ways.has(picks) }
  }
}

// A choice either takes the last candidate or skips it.
proof fn both_halves_are_complete(
  total: Size,
  count: Size,
  skipping: [List<Size>],
  shorter: [List<Size>],
  taking: [List<Size>],
) {
  require total > 0, count > 0
  require has_all_ways(skipping, total - 1, count), has_all_ways(shorter, total - 1, count - 1)
  require taking.size == shorter.size,
    every at, picks in shorter { taking[at] == picks + [total - 1] }

  claim every picks: List<Size> {
    if picks.size == count and are_picks(picks, total) { skipping.has(picks) or taking.has(picks) }
  } by {
    front = picks[..count - 1]
    prove are_picks(front, total - 1)
  }
}

proof fn a_survey_has_the_count(
  table_of_pairs: Coverage,
  picks: [Size],
  layout: Layout,
  offered: [Position],
  points: [Vec2<F64>],
  grid: Grid,
  study: Study,
  joined: Layout,
  map: Survey,
  limit: F64,
) {
  require picks.size > 0, are_picks(picks, offered.size), study.fits(grid)
  require points.size == study.cells.size,
    every at, cell in study.cells { identical(points[at], grid.centre_of(cell)) }
  require table_of_pairs.is_of(layout, offered, points, limit)
  require joined.extends(layout, picked(offered, picks)), map.is_of(joined, grid)

  claim table_of_pairs.count_marked(picks)
    == study.cells.count(cell => map.cells.get(cell) is some(:usable(error)) and error <= limit)

  masts = picked(offered, picks)
  flags = study.cells.map(cell => map.cells.get(cell) is some(:usable(error)) and error <= limit)
  prove every at, point in points {
    flags[at] == layout.any_pair_fixes(layout.towers + masts, point, limit)
  } by {
    one_pair_is_enough(joined, point, limit)
    a_pair_ignores_other_masts(joined, layout, masts, point, limit)
  }

  the_count_is_right(table_of_pairs, layout, offered, points, limit, picks, flags)
}

proof fn the_score_is_right(
  choice: Choice,
  picks: [Size],
  on_target: Coverage,
  usable: Coverage,
  layout: Layout,
  offered: [Position],
  points: [Vec2<F64>],
  grid: Grid,
  study: Study,
) {
  require picks.size > 0, are_picks(picks, offered.size), study.fits(grid)
  require points.size == study.cells.size,
    every at, cell in study.cells { identical(points[at], grid.centre_of(cell)) }
  require on_target.is_of(layout, offered, points, study.target),
    usable.is_of(layout, offered, points, F64.infinity())
  require identical(choice.sites, picked(offered, picks))
  require choice.score.on_target == on_target.count_marked(picks),
    choice.score.usable == usable.count_marked(picks)

  claim choice.is_scored_for(layout, grid, study)

  prove every joined: Layout {
    every map: Survey {
      if joined.extends(layout, choice.sites) and map.is_of(joined, grid) {
        study.is_score_of(map, choice.score)
      }
    }
  } by {
    a_survey_has_the_count(
      on_target, picks, layout, offered, points, grid, study, joined, map, study.target,
    )
    a_survey_has_the_count(
      usable,
      picks,
      layout,
      offered,
      points,
      grid,
      study,
      joined,
      map,
      F64.infinity(),
    )
    count_same(
      study.cells,
      cell => map.cells.get(cell) is some(:usable(error)) and error <= F64.infinity(),
      cell => map.cells.get(cell) is some(:usable(_)),
    )
  }
}

// Whichever `count` candidates are surveyed, they put no more on target than the first choice does.
pub proof fn no_choice_beats_the_first(
  layout: Layout,
  candidates: [Position],
  grid: Grid,
  study: Study,
  picks: List<Size>,
) {
  require picks.size > 0,
    are_picks(picks, candidates.size),
    picks.size <= candidates.size,
    are_apart(candidates),
    study.fits(grid)

  claim if rank(layout, candidates, picks.size, grid, study) returns ranked
      and Survey(layout.joined_by(picked(in_order(candidates), picks)), grid) returns other
      and Survey(layout.joined_by(ranked[0].sites), grid) returns first
      and study.score(other) returns other_score
      and study.score(first) returns first_score {
    other_score.on_target <= first_score.on_target
  }

  ranked = rank(layout, candidates, picks.size, grid, study)
  if ranked.find_where(choice => choice.picks == picks) is some(at) {
    prove study.is_score_of(Survey(layout.joined_by(ranked[at].sites), grid), ranked[at].score)
    prove study.is_score_of(Survey(layout.joined_by(ranked[0].sites), grid), ranked[0].score)
  }
}
