import vectors { vec2 }
import ./fix { Crossing }
import ./samples { hills, layout_of, tower_at }

// With so few spots, masts often share one, line up, or stand on a point.
type Step = Int where 0 <= it <= 6
type Masts = List<(Step, Step)> where it.size <= 4

fn check_every_choice(layout: Layout, candidates: [Position], point_count: Int, limit: F64) {
  points = List.filled_by(point_count, at => vec2(F64(at % 13 * 100), F64(at / 13 * 100)))
  coverage = Coverage(layout, candidates, points, limit)
  for mask in 1..1 << candidates.size {
    var picks = List<Size>(), towers = copy layout.towers
    for at, candidate in candidates {
      if (mask >> at) % 2 == 0 { continue }
      picks.push(at)
      towers.push(candidate)
    }

    joined = Layout { ..layout, towers }
    expect coverage.count(picks) == points.count(point => joined.quality_at(point).is_within(limit))
  }
}

test "every choice fixes the points that a survey of it would" (
  masts: Masts,
  offered: Masts,
  threshold: Crossing,
  seed: u64?,
  metres: u8?,
) {
  limit = metres.map(n => F64(n)) else F64.infinity()
  towers = masts.map(spot => tower_at(spot, 200))
  layout = layout_of(towers, hills(seed, 5.0, 700.0), threshold: threshold)
  check_every_choice(layout, offered.map(spot => tower_at(spot, 200)), 70, limit)
}

test "no point is lost or counted twice at the end of a block" {
  towers = [tower_at((1, 1), 200), tower_at((5, 2), 200)].first_items(each(0, 2))
  layout = layout_of(towers, hills(7, 5.0, 700.0), threshold: each(0, 300))
  candidates = [(0, 3), (3, 3), (6, 4)].map(spot => tower_at(spot, 200))
  check_every_choice(
    layout,
    candidates,
    each(0, 1, 63, 64, 65, 128, 129),
    each(30.0, F64.infinity()),
  )
}

test "a point whose error is exactly the limit counts as fixed" {
  layout = layout_of([], hills(7, 5.0, 700.0))
  candidates = [tower_at((0, 0)), tower_at((800, 0))]
  point = vec2(300.0, 400.0)
  :usable(error) =
    Layout { ..layout, towers: candidates }.quality_at(point) else panic("it's hatched")
  expect Coverage(layout, candidates, [point], error).count([0, 1]) == 1
  expect Coverage(layout, candidates, [point], F64.from_bits(error.bits() - 1)).count([0, 1]) == 0
}
