// Counts the points that a choice of candidates would fix, without surveying them again. A point's
// error is that of its best pair of masts, and no pair's error depends on the other masts. So each
// pair is judged once, and a choice fixes the points that any of its pairs does.
import parallel
import vectors { Vec2 }
import ./site { Site, Tower }

// For one point, `[j][i]` is whether candidates `i` and `j` fix it, where `i < j`. `[j][j]` is
// whether it's fixed once candidate `j` alone has joined the towers.
fn judge_pairs(site: Site, candidates: [Tower], point: Vec2<F64>, limit: F64) -> List<List<Bool>> {
  is_fixed_already = site.quality_at(point).is_within(limit)
  standing = site.towers.map(tower => site.bearing_from(tower, point))
  offered = candidates.map(candidate => site.bearing_from(candidate, point))
  List.filled_by(candidates.size, j => List.filled_by(j + 1, i => {
    if i < j { return site.meet_within(offered[i], offered[j], limit) }
    is_fixed_already or standing.any(bearing => site.meet_within(bearing, offered[j], limit))
  }))
}

const block_size = 64

// The tables of up to 64 points, with a bit of each word for each point.
data Block { words: List<List<u64>> }

fn Block.new(site: Site, candidates: [Tower], points: [Vec2<F64>], limit: F64) -> Block {
  require points.size <= block_size

  tables = points.map(point => judge_pairs(site, candidates, point, limit))
  words = List.filled_by(candidates.size, j => List.filled_by(j + 1, i => gather(tables, j, i)))
  Block { words }
}

fn gather(tables: [List<List<Bool>>], j: Int, i: Int) -> u64 {
  var word: u64 = 0
  for bit, pairs in tables {
    if pairs[j][i] { word |= u64(1) << bit }
  }

  word
}

fn Block.fixed_by(self, picks: [Size]) -> u64 {
  var word: u64 = 0
  for at, j in picks {
    row = @words[j]
    for i in picks[..at + 1] { word |= row[i] }
  }

  word
}

pub type Coverage { blocks: List<Block> }

// A point counts as fixed if it isn't hatched, and its error is at most `limit`.
pub fn Coverage.new(site: Site, candidates: [Tower], points: [Vec2<F64>], limit: F64) -> Coverage {
  blocks = parallel.filled_by(points.size.ceil_div(block_size), block => {
    start = block * block_size
    Block(site, candidates, points[start..min(start + block_size, points.size)], limit)
  })

  Coverage { blocks }
}

// `picks` has the positions of one or more candidates, in rising order.
pub fn Coverage.count(self, picks: [Size]) -> Size {
  @blocks.sum(block => block.fixed_by(picks).count_ones())
}
