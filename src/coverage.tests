import vectors { vec2 }
import ./fix { Crossing }
import ./site { Terrain }

// With so few spots, masts often share one, line up, or stand on a point.
type Step = Int where 0 <= it <= 6
type Masts = List<(Step, Step)> where it.size <= 4

fn towers_at(masts: [(Step, Step)]) -> List<Tower> {
  masts.map(((x, y)) => Tower { x: F64(200 * x), y: F64(200 * y) })
}

fn site_of(masts: [(Step, Step)], threshold: Crossing, seed: u64?) -> Site {
  terrain = Terrain {
    seed: seed else 0,
    max_bias: if seed is none { 0.0 } else { 5.0 },
    hill_size: 700.0,
  }

  Site { towers: towers_at(masts), range: 1000.0, bearing_error: 2.0, threshold, terrain }
}

fn check_every_choice(site: Site, candidates: [Tower], point_count: Int, limit: F64) {
  points = List.filled_by(point_count, at => vec2(F64(at % 13 * 100), F64(at / 13 * 100)))
  coverage = Coverage(site, candidates, points, limit)
  for mask in 1..1 << candidates.size {
    var picks = List<Size>(), towers = copy site.towers
    for at, candidate in candidates {
      if (mask >> at) % 2 == 0 { continue }
      picks.push(at)
      towers.push(candidate)
    }

    layout = Site { ..site, towers }
    expect coverage.count(picks) == points.count(point => layout.quality_at(point).is_within(limit))
  }
}

test "every choice fixes the points that a survey of it would" (
  masts: Masts,
  offered: Masts,
  threshold: Crossing,
  seed: u64?,
  metres: u8?,
) {
  limit = metres.map(n => F64(n)) else F64.infinity()
  check_every_choice(site_of(masts, threshold, seed), towers_at(offered), 70, limit)
}

test "no point is lost or counted twice at the end of a block" {
  site = site_of(each([], [(1, 1), (5, 2)]), each(0, 300), 7)
  candidates = towers_at([(0, 3), (3, 3), (6, 4)])
  check_every_choice(site, candidates, each(0, 1, 63, 64, 65, 128, 129), each(30.0, F64.infinity()))
}

test "a point whose error is exactly the limit counts as fixed" {
  (site, candidates) = (site_of([], 300, 7), towers_at([(0, 0), (4, 0)]))
  point = vec2(300.0, 400.0)
  :usable(error) = Site { ..site, towers: candidates }.quality_at(point) else panic("it's hatched")
  expect Coverage(site, candidates, [point], error).count([0, 1]) == 1
  expect Coverage(site, candidates, [point], F64.from_bits(error.bits() - 1)).count([0, 1]) == 0
}
