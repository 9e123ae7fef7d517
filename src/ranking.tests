import ./fix { Crossing }
import ./site { Terrain }

const flat = Terrain { seed: 0, max_bias: 0.0, hill_size: 1000.0 }
const small_grid = Grid { columns: 4, rows: 3, cell_size: 200.0 }

test "the combinations are as many as they should be, and all different" {
  (total, count, expected) = each((1, 1, 1), (12, 4, 495), (20, 1, 20), (20, 18, 190), (20, 20, 1))
  found = combinations(total, count)
  expect found.size == expected and Set.of(found).size == expected
}

test "ties are broken by the sites' numbers, and minus zero is zero" {
  candidates = [(10.0, 0.0), (9.0, 0.0), (-0.0, 7.0), (0.0, -7.0), (-20.0, 0.0), (-3.0, 0.0)].map(
    ((x, y)) => Tower { x, y }
  )
  site = Site { towers: [], range: 1.0, bearing_error: 2.0, threshold: 300, terrain: flat }
  ranked = rank(site, candidates, 1, small_grid, Study(small_grid, none, 50.0))
  expect ranked.map(choice => choice.sites[0]) == [4, 5, 3, 2, 1, 0].map(at => candidates[at])
}

// With so few spots and cells, choices often tie.
type Step = Int where -1 <= it <= 9
type Masts = List<(Step, Step)> where it.size <= 3
type Offers = List<(Step, Step)> where 1 <= it.size <= 6
type Metres = Int where 1 <= it <= 60

fn towers_at(spots: [(Step, Step)]) -> List<Tower> {
  spots.map(((x, y)) => Tower { x: F64(100 * x), y: F64(100 * y) })
}

// Surveys each choice in full, with its masts in the order that they were offered.
fn model_rank(
  site: Site,
  spots: [(Step, Step)],
  count: Int,
  study: Study,
) -> List<(List<Tower>, Score)> {
  var rows = List<(Int, Int, List<(Step, Step)>)>()
  for mask in 0..1 << spots.size {
    var chosen = List<(Step, Step)>()
    for at, spot in spots {
      if (mask >> at) % 2 == 1 { chosen.push(spot) }
    }

    if chosen.size != count { continue }
    score =
      study.score(Survey(Site { ..site, towers: towers_at(chosen) + site.towers }, small_grid))
    rows.push((-score.on_target, -score.usable, chosen.sorted()))
  }

  rows.sorted().map(((on_target, usable, chosen)) => {
    (towers_at(chosen), Score { on_target: -on_target, usable: -usable })
  })
}

test "the ranking is what a survey of every choice gives" (
  masts: Masts,
  drawn: Offers,
  threshold: Crossing,
  seed: u64?,
  target: Metres,
  left_out: Metres,
) {
  offers = Set.of(drawn).keys()  // The command refuses two candidates on one spot.
  terrain = seed.map(n => Terrain { seed: n, max_bias: 3.0, hill_size: 500.0 }) else flat
  site = Site { towers: towers_at(masts), range: 600.0, bearing_error: 2.0, threshold, terrain }
  whole = Study(small_grid, none, F64(target))
  study = Study { ..whole, cells: whole.cells.filter(cell => cell != left_out % 12) }
  for count in 1..=offers.size {
    ranked = rank(site, towers_at(offers), count, small_grid, study)
    expect ranked.map(choice => (choice.sites, choice.score))
      == model_rank(site, offers, count, study)
  }
}
