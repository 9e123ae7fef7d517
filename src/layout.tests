import vectors { vec2 }
import ./samples { flat, hills, layout_of, tower_at }

// With so few spots, towers often share one, line up, or stand on the animal.
type Step = Int where 0 <= it <= 6
type Spot = (Step, Step)

fn point_at(spot: Spot) -> Vec2<F64> { vec2(F64(200 * spot.0), F64(200 * spot.1)) }

test "a tower reaches as far as its range, and no further" {
  layout = layout_of([Position { x: 0.0, y: 0.0 }, Position { x: 1200.0, y: 0.0 }], flat)
  expect layout.quality_at(vec2(600.0, 800.0)) is :usable(_)
  expect layout.quality_at(vec2(600.0, 800.001)) is :out_of_reach
}

test "on flat ground, the error is the textbook's" {
  layout = layout_of([Position { x: -300.0, y: 0.0 }, Position { x: 0.0, y: -400.0 }], flat)
  :usable(error) = layout.quality_at(vec2(0.0, 0.0)) else panic("it's hatched")
  expect error.is_near(17.453, 0.001)  // This is 2 degrees at 500 m.
}

// Works from compass directions, where the code works from vectors.
fn model_is_hatched(towers: [Spot], animal: Spot, terrain: Terrain, threshold: Int) -> Bool {
  var in_reach = 0, directions = List<F64>()
  for tower in towers {
    (east, north) = (animal.0 - tower.0, animal.1 - tower.1)
    if east * east + north * north > 25 { continue }
    in_reach += 1
    if tower == animal { continue }
    halfway = vec2(F64((animal.0 + tower.0) * 100), F64((animal.1 + tower.1) * 100))
    directions.push(F64(north).atan2(F64(east)) + terrain.bias_at(halfway).to_radians())
  }

  var best = 0.0
  for a in directions {
    for b in directions { best = max(best, (a - b).sin().abs().asin().to_degrees()) }
  }

  in_reach < 2 or (best * 10.0).round() < F64(threshold)
}

test "the hatching matches a plain model" (
  towers: List<Spot>,
  animal: Spot,
  threshold: Crossing,
  seed: u64?,
) {
  terrain = hills(seed)
  layout = layout_of(towers.map(spot => tower_at(spot, 200)), terrain, threshold: threshold)
  expect layout.quality_at(point_at(animal)).is_hatched()
    == model_is_hatched(towers, animal, terrain, threshold)
}

test "the order of the towers doesn't matter" (spots: List<Spot>, animal: Spot, seed: u64?) {
  terrain = hills(seed)
  towers = spots.map(spot => tower_at(spot, 200))
  expect layout_of(towers, terrain).quality_at(point_at(animal))
    == layout_of(towers.reversed(), terrain).quality_at(point_at(animal))
}

test "another tower never makes a point worse" (
  spots: List<Spot>,
  added: Spot,
  animal: Spot,
  seed: u64,
) {
  towers = spots.map(spot => tower_at(spot, 200))
  before = layout_of(towers, hills(seed)).quality_at(point_at(animal))
  after = layout_of(towers + [tower_at(added, 200)], hills(seed)).quality_at(point_at(animal))
  if before is :usable(error) { expect after is :usable(new_error) and new_error <= error }
}

// The hills part the last two bearings by so little that the sine of their crossing rounds to 0.
test "a tower in line with another doesn't spoil a good fix" {
  towers = [
    Position { x: 50.0, y: -50.0 },
    Position { x: -50.3, y: 50.0 },
    Position { x: -150.7, y: 50.0 },
  ]
  for n in 1..=400 {
    terrain = Terrain { ..flat, max_bias: F64(n) * 1e-323 }
    layout = Layout { towers, range: 500.0, bearing_error: 0.0, threshold: 0, terrain }
    expect layout.quality_at(vec2(50.0, 50.0)) is :usable(error) and error < 0.001
  }
}

test "the bias is smooth, uses most of its range, and depends on the seed" {
  across = List.filled_by(5000, n => hills(7).bias_at(vec2(F64(n * 5), 130.0)))
  expect across.all(bias => bias.abs() <= 3.0)
  expect across.any(bias => bias > 1.5) and across.any(bias => bias < -1.5)
  for n in 1..across.size { expect across[n].is_near(across[n - 1], 0.2) }
  expect hills(8).bias_at(vec2(500.0, 130.0)) != across[100]
}

test "the extremes of every range give an error that's a number" {
  (far, tiny) = (each(1e9, 0.001), 1e-300)
  towers = [
    Position { x: -far, y: 0.0 },
    Position { x: tiny, y: far },
    Position { x: far, y: tiny },
  ]
  terrain = Terrain {
    seed: u64.max_value(),
    max_bias: each(0.0, 90.0),
    hill_size: each(0.001, 1e9),
  }

  layout = Layout { towers, range: 1e9, bearing_error: each(0.0, 90.0), threshold: 0, terrain }
  :usable(error) = layout.quality_at(vec2(0.0005, 0.0005)) else panic("it's hatched")
  expect error >= 0.0
}
