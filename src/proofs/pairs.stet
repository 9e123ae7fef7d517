// Facts about the pairs in any list, which the proofs about masts share.

// Whether two items, in the list's order, are good together.
pub spec fn any_pair<T: Exact>(xs: [T], is_good: fn(T, T) -> Bool) -> Bool {
  any j in 0..xs.size {
    any i in 0..j { is_good(xs[i], xs[j]) }
  }
}

// Filtering keeps the order, so the pairs that are left are the pairs whose items are both kept.
pub proof fn pairs_of_filter<T: Exact>(xs: [T], keep: fn(T) -> Bool, is_good: fn(T, T) -> Bool) {
  claim any_pair(xs.filter(keep), is_good)
    == any_pair(xs, (a, b) => keep(a) and keep(b) and is_good(a, b))
}

pub proof fn pairs_of_join<T: Exact>(xs: [T], ys: [T], is_good: fn(T, T) -> Bool) {
  claim any_pair(xs + ys, is_good)
    == (any_pair(xs, is_good) or any_pair(ys, is_good) or any y in ys {
      any x in xs { is_good(x, y) }
    })

  both = xs + ys
  prove every i in 0..xs.size { identical(both[i], xs[i]) }
  prove every j in 0..ys.size { identical(both[xs.size + j], ys[j]) }
}
