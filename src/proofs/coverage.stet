// Why the table of pairs gives the same counts as judging each layout afresh.
part of coverage

// A pair of masts is two towers, a tower and a candidate, or two candidates.
proof fn a_pair_is_in_the_table(
  layout: Layout,
  candidates: [Position],
  picks: [Size],
  point: Vec2<F64>,
  limit: F64,
) {
  require picks.size > 0, are_picks(picks, candidates.size)

  claim layout.any_pair_fixes(layout.towers + picked(candidates, picks), point, limit)
    == any b in 0..picks.size {
      any a in 0..=b {
        is_fixed_by(picks[b], picks[a], layout, candidates, point, limit)
      }
    }

  masts = picked(candidates, picks)
  pairs_of_join(layout.towers, masts, (a, b) => layout.pair_fixes(a, b, point, limit))
  prove if layout.any_pair_fixes(layout.towers, point, limit) {
    is_fixed_by(picks[0], picks[0], layout, candidates, point, limit)
  }

  prove every b in 0..picks.size {
    every a in 0..b {
      is_fixed_by(picks[b], picks[a], layout, candidates, point, limit)
        == layout.pair_fixes(masts[a], masts[b], point, limit)
    }
  }

  prove every b in 0..picks.size {
    is_fixed_by(picks[b], picks[b], layout, candidates, point, limit)
      == (layout.any_pair_fixes(layout.towers, point, limit)
        or any tower in layout.towers { layout.pair_fixes(tower, masts[b], point, limit) })
  }
}

proof fn count_by_position(flags: [Bool], size: Int, f: fn(Int) -> Bool) {
  require flags.size <= size, every at in 0..size { f(at) == (at < flags.size and flags[at]) }

  claim range_list(0, size).count(f) == flags.count(flag => flag)
  decreases size

  if size > flags.size {
    count_by_position(flags, size - 1, f)
  } else if size > 0 {
    count_by_position(flags[..size - 1], size - 1, f)
  }
}

proof fn a_block_counts_its_points(
  block: Block,
  layout: Layout,
  candidates: [Position],
  points: [Vec2<F64>],
  limit: F64,
  picks: [Size],
  flags: [Bool],
) {
  require block.is_of(layout, candidates, points, limit)
  require picks.size > 0, are_picks(picks, candidates.size)
  require are_fixed(flags, layout, picked(candidates, picks), points, limit)

  claim block.count_marked(picks) == flags.count(flag => flag)

  prove every bit in 0..block_size {
    every b in 0..picks.size {
      every a in 0..=b {
        block.marks(picks[b], picks[a], bit)
          == (bit < points.size
            and is_fixed_by(picks[b], picks[a], layout, candidates, points[bit], limit))
      }
    }
  }

  prove every bit in 0..points.size { block.marks_any(picks, picks.size, bit) == flags[bit] } by {
    a_pair_is_in_the_table(layout, candidates, picks, points[bit], limit)
  }

  count_by_position(flags, block_size, bit => block.marks_any(picks, picks.size, bit))
}

proof fn blocks_count_their_points(
  coverage: Coverage,
  done: Int,
  layout: Layout,
  candidates: [Position],
  points: [Vec2<F64>],
  limit: F64,
  picks: [Size],
  flags: [Bool],
) {
  require coverage.is_of(layout, candidates, points, limit), 0 <= done <= coverage.blocks.size
  require picks.size > 0, are_picks(picks, candidates.size)
  require are_fixed(flags, layout, picked(candidates, picks), points, limit)

  claim coverage.blocks[..done].sum(block => block.count_marked(picks))
    == flags[..min(done * block_size, flags.size)].count(flag => flag)
  decreases done

  if done > 0 {
    (start, end) = ((done - 1) * block_size, min(done * block_size, points.size))
    blocks_count_their_points(coverage, done - 1, layout, candidates, points, limit, picks, flags)
    a_block_counts_its_points(
      coverage.blocks[done - 1],
      layout,
      candidates,
      points[start..end],
      limit,
      picks,
      flags[start..end],
    )
  }
}

pub proof fn the_count_is_right(
  coverage: Coverage,
  layout: Layout,
  candidates: [Position],
  points: [Vec2<F64>],
  limit: F64,
  picks: [Size],
  flags: [Bool],
) {
  require coverage.is_of(layout, candidates, points, limit)
  require picks.size > 0, are_picks(picks, candidates.size)
  require are_fixed(flags, layout, picked(candidates, picks), points, limit)

  claim coverage.count_marked(picks) == flags.count(flag => flag)

  blocks_count_their_points(
    coverage, coverage.blocks.size, layout, candidates, points, limit, picks, flags,
  )
}
