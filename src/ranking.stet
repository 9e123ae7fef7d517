// Ranks every way of choosing some of the candidate sites.
import parallel
import ./coverage { Coverage }
import ./site { Place, Site, Tower }
import ./study { Score, Study }
import ./survey { Grid }

// `sites` are the chosen candidates, sorted by X and then Y.
pub data Choice { sites: List<Tower>, score: Score }

// The choice with the smaller key ranks first.
fn Choice.key(self) -> (Int, Int, List<Place>) {
  (-@score.on_target, -@score.usable, @sites.map(tower => tower.place()))
}

// Returns every rising list of `count` numbers below `total`.
fn combinations(total: Size, count: Size) -> List<List<Size>> {
  if count == 0 { return [[]] }
  if count > total { return [] }
  last = total - 1
  combinations(last, count) + combinations(last, count - 1).map(picks => picks + [last])
}

// Returns every choice of `count` candidates to join the towers of `site`, with the best first.
pub fn rank(site: Site, candidates: [Tower], count: Size, grid: Grid, study: Study) -> List<Choice>
    uses nothing {
  require 1 <= count <= candidates.size

  offered = candidates.sorted_by(tower => tower.place())
  points = study.cells.map(cell => grid.centre_of(cell))
  on_target = Coverage(site, offered, points, study.target)
  usable = Coverage(site, offered, points, F64.infinity())
  var choices = parallel.map(combinations(offered.size, count), picks => Choice {
    sites: picks.map(at => offered[at]),
    score: Score { on_target: on_target.count(picks), usable: usable.count(picks) },
  })

  choices.sort_by(choice => choice.key())
  choices
}
