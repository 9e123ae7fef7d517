import ./fix { Crossing }
import ./samples { flat, hills, layout_of, tower_at }

const small_grid = Grid { columns: 4, rows: 3, cell_size: 200.0 }

test "the combinations are as many as they should be, and all different" {
  (total, count, expected) = each((1, 1, 1), (12, 4, 495), (20, 1, 20), (20, 18, 190), (20, 20, 1))
  found = combinations(total, count)
  expect found.size == expected and Set.of(found).size == expected
}

test "ties are broken by the sites' numbers, and minus zero is zero" {
  candidates = [(10.0, 0.0), (9.0, 0.0), (-0.0, 7.0), (0.0, -7.0), (-20.0, 0.0), (-3.0, 0.0)].map(
    ((x, y)) => Position { x, y }
  )
  layout = layout_of([], flat, range: 1.0)
  ranked = rank(layout, candidates, 1, small_grid, Study(small_grid, none, 50.0))
  expect ranked.map(choice => choice.sites[0]) == [4, 5, 3, 2, 1, 0].map(at => candidates[at])
}

// With so few spots and cells, choices often tie.
type Step = Int where -1 <= it <= 9
type Masts = List<(Step, Step)> where it.size <= 3
type Offers = List<(Step, Step)> where 1 <= it.size <= 6
type Metres = Int where 1 <= it <= 60

// Surveys each choice in full, with its masts in the order that they were offered.
fn model_rank(
  layout: Layout,
  spots: [(Step, Step)],
  count: Int,
  study: Study,
) -> List<(List<Position>, Score)> {
  var rows = List<(Int, Int, List<(Step, Step)>)>()
  for mask in 0..1 << spots.size {
    var chosen = List<(Step, Step)>()
    for at, spot in spots {
      if (mask >> at) % 2 == 1 { chosen.push(spot) }
    }

    if chosen.size != count { continue }
    towers = chosen.map(spot => tower_at(spot, 100)) + layout.towers
    score = study.score(Survey(Layout { ..layout, towers }, small_grid))
    rows.push((-score.on_target, -score.usable, chosen.sorted()))
  }

  rows.sorted().map(((on_target, usable, chosen)) => {
    (chosen.map(spot => tower_at(spot, 100)), Score { on_target: -on_target, usable: -usable })
  })
}

test "the ranking is what a survey of every choice gives" (
  masts: Masts,
  drawn: Offers,
  threshold: Crossing,
  seed: u64?,
  target: Metres,
  left_out: Metres,
) {
  offers = Set.of(drawn).keys()  // The command refuses two candidates on one spot.
  towers = masts.map(spot => tower_at(spot, 100))
  layout = layout_of(towers, hills(seed, hill_size: 500.0), 600.0, threshold)
  whole = Study(small_grid, none, F64(target))
  study = Study { ..whole, cells: whole.cells.filter(cell => cell != left_out % 12) }
  for count in 1..=offers.size {
    ranked = rank(layout, offers.map(spot => tower_at(spot, 100)), count, small_grid, study)
    expect ranked.map(choice => (choice.sites, choice.score))
      == model_rank(layout, offers, count, study)
  }
}
