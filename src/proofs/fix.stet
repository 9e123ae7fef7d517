// Why another bearing never makes a fix worse.
part of fix

// Whether `after` is in reach wherever `before` is, and usable with no larger an error.
pub spec fn is_no_worse(after: Quality, before: Quality) -> Bool {
  match before {
    :out_of_reach => true
    :unsafe_crossing => after is not :out_of_reach
    :usable(error) => after is :usable(new_error) and new_error <= error
  }
}

pub proof fn another_bearing_is_never_worse(
  fewer: [Bearing],
  more: [Bearing],
  at: Size,
  spread: F64,
  threshold: Crossing,
) {
  require at < more.size, identical(fewer, more.without(at))

  claim if assess(fewer, spread, threshold) returns before
      and assess(more, spread, threshold) returns after {
    is_no_worse(after, before)
  }
}
