// Ranks every way of choosing some of the candidate sites.
part proofs/ranking

import parallel
import vectors { Vec2 }
import ./coverage { Coverage, are_fixed, are_picks, picked, the_count_is_right }
import ./geometry { Position, are_apart }
import ./layout { Layout, a_pair_ignores_other_masts, one_pair_is_enough }
import ./study { Score, Study }
import ./survey { Grid, Survey }

// `sites` are the chosen candidates, sorted by X and then Y. `picks` are their indexes among all
// the candidates in that order, so comparing two choices' picks compares their sites.
pub data Choice { picks: List<Size>, sites: List<Position>, score: Score }

// Returns every rising list of `count` numbers below `total`.
fn combinations(total: Size, count: Size) -> List<List<Size>> {
  claim if count <= total { result.size > 0 }
  claim every picks in result { picks.size == count and are_picks(picks, total) }
  claim every picks: List<Size> {
    if picks.size == count and are_picks(picks, total) { result.has(picks) }
  } by {
    last_pick_is_high_enough(picks, total)
  }

  if count == 0 { return [[]] }
  if count > total { return [] }
  last = total - 1
  skipping = combinations(last, count)
  shorter = combinations(last, count - 1)
  taking = shorter.map(picks => picks + [last])
  proof both_halves_are_complete(total, count, skipping, shorter, taking)
  skipping + taking
}

fn in_order(candidates: [Position]) -> List<Position> {
  claim is_permutation(result, candidates)

  candidates.sorted_by(site => site.place())
}

// Whether the choice has the score that a survey would give, with its sites added to the towers.
pub spec fn Choice.is_scored_for(self, layout: Layout, grid: Grid, study: Study) -> Bool {
  every joined: Layout {
    every map: Survey {
      if joined.extends(layout, @sites) and map.is_of(joined, grid) {
        study.is_score_of(map, @score)
      }
    }
  }
}

fn score_choices(
  layout: Layout,
  offered: [Position],
  ways: [List<Size>],
  grid: Grid,
  study: Study,
) -> List<Choice> {
  proved require every picks in ways { picks.size > 0 and are_picks(picks, offered.size) }
  proved require study.fits(grid)

  claim result.size == ways.size
  claim every at, choice in result { choice.picks == ways[at] }
  claim every choice in result { identical(choice.sites, picked(offered, choice.picks)) }
  claim every choice in result { choice.is_scored_for(layout, grid, study) }

  points = study.cells.map(cell => grid.centre_of(cell))
  on_target = Coverage(layout, offered, points, study.target)
  usable = Coverage(layout, offered, points, F64.infinity())
  choices = parallel.map(ways, picks => Choice {
    picks,
    sites: picks.map(at => offered[at]),
    score: Score { on_target: on_target.count(picks), usable: usable.count(picks) },
  })

  prove every at, choice in choices { choice.is_scored_for(layout, grid, study) } by {
    the_score_is_right(choice, ways[at], on_target, usable, layout, offered, points, grid, study)
  }

  choices
}

// Returns every choice of `count` candidates to join the towers of `layout`, with the best first.
pub fn rank(
  layout: Layout,
  candidates: [Position],
  count: Size,
  grid: Grid,
  study: Study,
) -> List<Choice> uses nothing {
  require 1 <= count <= candidates.size
  require are_apart(candidates)  // Otherwise, the order of picks wouldn't be that of their sites.
  proved require study.fits(grid)

  claim result.size > 0
  claim every choice in result {
    choice.picks.size == count
      and are_picks(choice.picks, candidates.size)
      and identical(choice.sites, picked(in_order(candidates), choice.picks))
  }

  claim every picks: List<Size> {
    if picks.size == count and are_picks(picks, candidates.size) {
      any choice in result { choice.picks == picks }
    }
  }

  claim every choice in result { choice.is_scored_for(layout, grid, study) }
  claim every j, later in result {
    every i in 0..j {
      earlier = result[i]
      (earlier.score.on_target, earlier.score.usable) >= (later.score.on_target, later.score.usable)
    }
  }

  offered = in_order(candidates)
  var choices =
    score_choices(layout, offered, combinations(offered.size, count).sorted(), grid, study)

  // The sort is stable, so choices that tie stay in the order of their sites.
  choices.sort_by(choice => (-choice.score.on_target, -choice.score.usable))
  choices
}
