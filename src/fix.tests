import random
import vectors { vec2 }

// A bearing that points `degrees` counterclockwise from east, before the terrain turns it.
fn bearing(degrees: F64, distance: F64 = 1000.0, bias: F64 = 0.0) -> Bearing {
  Bearing {
    actual: space.direction_from_degrees(degrees) * distance,
    measured: space.direction_from_degrees(degrees + bias) * distance,
  }
}

test "a crossing is the acute angle between the measured lines, to the nearest tenth" {
  expect crossing_of(bearing(0.0), bearing(90.0)) == 900
  expect crossing_of(bearing(10.0), bearing(145.0)) == 450
  expect crossing_of(bearing(170.0), bearing(-170.0)) == 200
  expect crossing_of(bearing(25.0), bearing(205.0)) == 0
  expect crossing_of(bearing(0.0), bearing(29.94)) == 299
  expect crossing_of(bearing(0.0), bearing(29.96)) == 300
  expect crossing_of(bearing(0.0, bias: -2.0), bearing(40.0, bias: 1.5)) == 435
}

test "a crossing at the threshold is safe, and one a tenth below it isn't" {
  expect assess([bearing(0.0), bearing(30.0)], 0.01, 300) is :usable(_)
  expect assess([bearing(0.0), bearing(29.9)], 0.01, 300) is :unsafe_crossing
  expect assess([bearing(0.0)], 0.01, 0) is :out_of_reach
  expect assess([], 0.01, 0) is :out_of_reach
}

test "the error grows as two bearings approach parallel, from either side" {
  error_at = List.filled_by(180, n => expected_error(bearing(0.0), bearing(F64(n)), 0.01))
  expect error_at[90].is_near(14.142, 0.001)
  expect error_at[30].is_near(28.284, 0.001)
  for n in 0..90 { expect error_at[n] > error_at[n + 1] }
  for n in 90..179 { expect error_at[n] < error_at[n + 1] }
}

test "bearings that never meet have an infinite error, even with a perfect compass" {
  other = each(bearing(0.0), bearing(180.0), bearing(45.0, distance: 0.0))
  expect assess([bearing(0.0), other], 0.0, 1) is :unsafe_crossing
  expect assess([bearing(0.0), other], 0.0, 0) == :usable(F64.infinity())
}

test "the best pair is the safe one with the smallest error" {
  (east, near) = (bearing(0.0, distance: 100.0), bearing(40.0, distance: 100.0))
  far = bearing(90.0, distance: 3000.0)
  bearings = each([east, near, far], [far, near, east])
  expect assess(bearings, 0.01, 400) == :usable(expected_error(east, near, 0.01))
  expect assess(bearings, 0.01, 401) == :usable(expected_error(east, far, 0.01))
}

// Returns a number with a mean of 0 and a standard deviation of 1.
fn gaussian(edit rng: random.Rng) -> F64 {
  var total = -6.0
  for _ in 0..12 { total += rng.float() }
  total
}

test "the expected error is what a crew would find by plotting many fixes" {
  (bias_a, bias_b) = each((0.0, 0.0), (2.0, 2.0), (2.0, -2.0), (-1.0, 0.5))
  (degrees_a, degrees_b) = (20.0, each(70.0, 110.0, 165.0, 320.0))
  (a, b) = (bearing(degrees_a, 800.0, bias_a), bearing(degrees_b, 1500.0, bias_b))

  // The animal is at the origin, and each line is plotted from its tower as y = slope * x + height.
  var rng = random.new(1), squares = 0.0
  for _ in 0..4000 {
    slope_a = (degrees_a + bias_a + gaussian(edit rng)).to_radians().tan()
    slope_b = (degrees_b + bias_b + gaussian(edit rng)).to_radians().tan()
    height_a = slope_a * a.actual.x - a.actual.y
    height_b = slope_b * b.actual.x - b.actual.y
    x = (height_b - height_a) / (slope_a - slope_b)
    squares += vec2(x, slope_a * x + height_a).length_squared()
  }

  plotted = (squares / 4000.0).sqrt()
  expect (expected_error(a, b, F64(1).to_radians()) / plotted).is_near(1.0, 0.04)
}
