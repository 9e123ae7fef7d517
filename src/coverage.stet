// Counts the points that a choice of candidates would fix, without surveying them again. A point's
// error is that of its best pair of masts, and no pair's error depends on the other masts. So each
// pair is judged once, and a choice fixes the points that any of its pairs does.
part proofs/coverage

import parallel
import vectors { Vec2 }
import ./geometry { Position }
import ./layout { Layout, one_pair_is_enough }
import ./proofs/pairs { pairs_of_join }

// If `i < j`, this is whether those two candidates fix the point. If they're the same, it's whether
// the point is fixed once that one candidate has joined the towers.
spec fn is_fixed_by(
  j: Int,
  i: Int,
  layout: Layout,
  candidates: [Position],
  point: Vec2<F64>,
  limit: F64,
) -> Bool {
  if not (0 <= i <= j < candidates.size) { return false }
  if i < j {
    return layout.pair_fixes(candidates[i], candidates[j], point, limit)
  }

  layout.any_pair_fixes(layout.towers, point, limit)
    or any tower in layout.towers { layout.pair_fixes(tower, candidates[j], point, limit) }
}

// Whether `rows` has an entry `[j][i]` for each `i <= j < size`.
spec fn is_triangle<T: Exact>(rows: [List<T>], size: Int) -> Bool {
  rows.size == size and every j in 0..size { rows[j].size == j + 1 }
}

fn judge_pairs(
  layout: Layout,
  candidates: [Position],
  point: Vec2<F64>,
  limit: F64,
) -> List<List<Bool>> {
  claim is_triangle(result, candidates.size)
  claim every j in 0..candidates.size {
    every i in 0..=j {
      result[j][i] == is_fixed_by(j, i, layout, candidates, point, limit)
    }
  }

  proof one_pair_is_enough(layout, point, limit)
  is_fixed_already = layout.quality_at(point).is_within(limit)
  standing = layout.towers.map(tower => layout.bearing_from(tower, point))
  offered = candidates.map(candidate => layout.bearing_from(candidate, point))
  List.filled_by(candidates.size, j => List.filled_by(j + 1, i => {
    if i < j { return layout.meet_within(offered[i], offered[j], limit) }
    is_fixed_already or standing.any(bearing => layout.meet_within(bearing, offered[j], limit))
  }))
}

const block_size = 64

// The tables of up to 64 points, with a bit of each word for each point.
data Block { words: List<List<u64>> }

spec fn Block.is_of(
  self,
  layout: Layout,
  candidates: [Position],
  points: [Vec2<F64>],
  limit: F64,
) -> Bool {
  points.size <= block_size
    and is_triangle(@words, candidates.size)
    and every j in 0..candidates.size {
      every i in 0..=j {
        every bit in 0..block_size {
          has_bit(@words[j][i], bit)
            == (bit < points.size and is_fixed_by(j, i, layout, candidates, points[bit], limit))
        }
      }
    }
}

fn Block.new(layout: Layout, candidates: [Position], points: [Vec2<F64>], limit: F64) -> Block {
  require points.size <= block_size

  claim result.is_of(layout, candidates, points, limit)

  tables = points.map(point => judge_pairs(layout, candidates, point, limit))
  words = List.filled_by(candidates.size, j => List.filled_by(j + 1, i => gather(tables, j, i)))
  Block { words }
}

fn gather(tables: [List<List<Bool>>], j: Int, i: Int) -> u64 {
  require tables.size <= block_size

  claim every bit in 0..block_size {
    has_bit(result, bit) == (bit < tables.size and tables[bit][j][i])
  }

  var word: u64 = 0
  for bit, pairs in tables {
    if pairs[j][i] { word |= u64(1) << bit }
  }

  word
}

spec fn Block.marks(self, j: Int, i: Int, bit: Int) -> Bool {
  0 <= j < @words.size
    and 0 <= i < @words[j].size
    and 0 <= bit < block_size
    and has_bit(@words[j][i], bit)
}

spec fn Block.marks_any(self, picks: [Size], done: Int, bit: Int) -> Bool {
  any b in 0..min(done, picks.size) {
    any a in 0..=b { @marks(picks[b], picks[a], bit) }
  }
}

fn Block.fixed_by(self, picks: [Size]) -> u64 {
  claim every bit in 0..block_size { has_bit(result, bit) == @marks_any(picks, picks.size, bit) }

  var word: u64 = 0
  for at, j in picks {
    row = @words[j]
    for done, i in picks[..at + 1] {
      invariant every bit in 0..block_size {
        has_bit(word, bit)
          == (@marks_any(picks, at, bit) or any a in 0..done { @marks(j, picks[a], bit) })
      }

      word |= row[i]
    }
  }

  word
}

spec fn Block.count_marked(self, picks: [Size]) -> Int {
  range_list(0, block_size).count(bit => @marks_any(picks, picks.size, bit))
}

fn Block.count(self, picks: [Size]) -> Int {
  claim result == @count_marked(picks)

  word = @fixed_by(picks)
  prove word.count_ones() == range_list(0, 64).count(bit => has_bit(word, bit))
  proof count_same(
    range_list(0, 64),
    bit => has_bit(word, bit),
    bit => @marks_any(picks, picks.size, bit),
  )
  word.count_ones()
}

pub type Coverage { blocks: List<Block> }

pub spec fn Coverage.is_of(
  self,
  layout: Layout,
  candidates: [Position],
  points: [Vec2<F64>],
  limit: F64,
) -> Bool {
  (@blocks.size - 1) * block_size < points.size <= @blocks.size * block_size
    and every at, block in @blocks {
      block.is_of(
        layout,
        candidates,
        points[at * block_size..min((at + 1) * block_size, points.size)],
        limit,
      )
    }
}

// A point counts as fixed if it isn't hatched, and its error is at most `limit`.
pub fn Coverage.new(
  layout: Layout,
  candidates: [Position],
  points: [Vec2<F64>],
  limit: F64,
) -> Coverage {
  claim result.is_of(layout, candidates, points, limit)

  blocks = parallel.filled_by(points.size.ceil_div(block_size), at => {
    Block(
      layout,
      candidates,
      points[at * block_size..min((at + 1) * block_size, points.size)],
      limit,
    )
  })

  Coverage { blocks }
}

// Whether `picks` has the indexes of some of `total` candidates, in rising order.
pub spec fn are_picks(picks: [Size], total: Int) -> Bool {
  every b in 0..picks.size {
    picks[b] < total and every a in 0..b { picks[a] < picks[b] }
  }
}

pub spec fn picked(candidates: [Position], picks: [Size]) -> [Position] {
  picks.map(at => candidates.get(at) else Position { x: 0.0, y: 0.0 })
}

// Whether `flags` says which points would be within `limit`, if `masts` joined the towers.
pub spec fn are_fixed(
  flags: [Bool],
  layout: Layout,
  masts: [Position],
  points: [Vec2<F64>],
  limit: F64,
) -> Bool {
  flags.size == points.size and every at, point in points {
    flags[at] == layout.any_pair_fixes(layout.towers + masts, point, limit)
  }
}

pub spec fn Coverage.count_marked(self, picks: [Size]) -> Int {
  @blocks.sum(block => block.count_marked(picks))
}

// `picks` has the indexes of one or more candidates, in rising order.
pub fn Coverage.count(self, picks: [Size]) -> Size {
  claim result == @count_marked(picks)

  var total = 0
  for block in @blocks { total += block.count(picks) }

  total
}
