// Judges the fix that a set of bearings gives at one point. Lengths are in metres.
part proofs/fix

import vectors { Vec2 }
import extra/space

// The acute angle between two lines, in tenths of a degree.
pub type Crossing = Int where 0 <= it <= 900

// This may be infinite, but never NaN, which would upset the search for the smallest.
pub type ExpectedError = F64 where it >= 0.0

// One tower's view of an animal. `actual` leads from the tower to the animal, and `measured` is
// that vector as the terrain has turned it. Both are zero for an animal at the foot of the tower.
pub data Bearing { actual: Vec2<F64>, measured: Vec2<F64> }

pub data Quality =
  | out_of_reach           // Fewer than two towers reach the point.
  | unsafe_crossing        // No pair of bearings crosses at a safe angle.
  | usable(ExpectedError)  // This is the best pair's expected error.

pub fn Quality.is_hatched(self) -> Bool { self is not :usable(_) }

pub fn Quality.is_within(self, limit: F64) -> Bool { self is :usable(error) and error <= limit }

// Bearings that point at each other are as parallel as two that point the same way.
pub fn crossing_of(a: Bearing, b: Bearing) -> Crossing {
  degrees = space.signed_angle_between(a.measured, b.measured).abs().to_degrees()
  acute = min(degrees, 180.0 - degrees)
  (acute * 10.0).round().to_int(0, 900) else panic("a bearing isn't finite")
}

// Rounding alone can part two parallel bearings by a few times 1e-16 radians.
const parallel_sine = 1e-14

// Returns the root mean square distance from the animal to where two bearings meet, if each has a
// random error whose standard deviation is `spread` radians. It's infinite if they never meet.
pub fn expected_error(a: Bearing, b: Bearing, spread: F64) -> ExpectedError {
  area = a.measured.cross(b.measured).abs()
  sine = area / (a.actual.length() * b.actual.length())

  // At a tower's foot the area is 0, and the sine is NaN.
  if area == 0.0 or sine < parallel_sine { return F64.infinity() }

  // The bias moves the point where the lines meet, and the random error scatters fixes around it.
  pull = b.measured * a.actual.cross(a.measured) - a.measured * b.actual.cross(b.measured)
  shift = pull.length() / area
  scatter = spread * (a.actual.length_squared() + b.actual.length_squared()).sqrt() / sine
  shift.hypot(scatter)
}

pub spec fn all_cross_below(bearings: [Bearing], threshold: Int) -> Bool {
  every j in 0..bearings.size {
    every i in 0..j { crossing_of(bearings[i], bearings[j]) < threshold }
  }
}

// Whether the pair `a` and `b` is unsafe, or else has an error of at least `best`.
spec fn is_no_better(
  a: Bearing,
  b: Bearing,
  best: ExpectedError?,
  spread: F64,
  threshold: Int,
) -> Bool {
  crossing_of(a, b) < threshold or (best is some(error) and error <= expected_error(a, b, spread))
}

// `bearings` has one bearing for each tower that reaches the point. The best pair is the safe one
// with the smallest error, and not the widest crossing, which often comes from far towers.
pub fn assess(bearings: [Bearing], spread: F64, threshold: Crossing) -> Quality {
  claim result.is_hatched() == (bearings.size < 2 or all_cross_below(bearings, threshold))
  claim (result is :out_of_reach) == (bearings.size < 2)

  // Nobody is shown an error that rests on an unsafe crossing.
  claim if result is :usable(error) {
    any j in 0..bearings.size {
      any i in 0..j {
        crossing_of(bearings[i], bearings[j]) >= threshold
          and identical(error, expected_error(bearings[i], bearings[j], spread))
      }
    }
  }

  // No safe pair would have given a smaller one.
  claim if result is :usable(error) {
    every j in 0..bearings.size {
      every i in 0..j {
        crossing_of(bearings[i], bearings[j]) < threshold
          or error <= expected_error(bearings[i], bearings[j], spread)
      }
    }
  }

  if bearings.size < 2 { return :out_of_reach }
  var best: ExpectedError? = none
  for j in 0..bearings.size {
    invariant every l in 0..j {
      every k in 0..l {
        is_no_better(bearings[k], bearings[l], best, spread, threshold)
      }
    }

    for i in 0..j {
      invariant every l in 0..j {
        every k in 0..l {
          is_no_better(bearings[k], bearings[l], best, spread, threshold)
        }
      }

      invariant every k in 0..i {
        is_no_better(bearings[k], bearings[j], best, spread, threshold)
      }

      if crossing_of(bearings[i], bearings[j]) < threshold { continue }
      error = expected_error(bearings[i], bearings[j], spread)
      if best is some(held) and held <= error { continue }
      best = error
    }
  }

  if best is some(error) { :usable(error) } else { :unsafe_crossing }
}
