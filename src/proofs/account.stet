// Why moves overlap neither each other nor the pairs that stayed.
part of account

// Each of these pairs is the next after the one before it on the right, as well as on the left.
spec fn is_run(ordered: Layout, start: Int, end: Int) -> Bool {
  0 <= start <= end <= ordered.pairs.size
    and every at in start..end { ordered.ranks[at] == ordered.ranks[start] + at - start }
}

// The runs are in order, and none is empty or overlaps another.
spec fn are_runs(ordered: Layout, runs: [Run]) -> Bool {
  every later, run in runs {
    run.start < run.end
      and is_run(ordered, run.start, run.end)
      and every earlier in 0..later { runs[earlier].end <= run.start }
  }
}

// Each kept pair is one of the pairs, and is in no run.
spec fn lie_outside(kept: [Pair], runs: [Run], pairs: [Pair]) -> Bool {
  every one in kept {
    any at, pair in pairs {
      pair == one and every run in runs { at < run.start or run.end <= at }
    }
  }
}

spec fn pairs_in(runs: [Run], pairs: [Pair]) -> [Pair] { runs.flat_map(run => run.part_of(pairs)) }

spec fn Run.part_of(self, pairs: [Pair]) -> [Pair] {
  if @start <= @end <= pairs.size { pairs[@start..@end] } else { [] }
}

// No other pair has a rank that's inside a run's.
proof fn run_stands_alone(ordered: Layout, start: Int, end: Int) {
  require is_run(ordered, start, end), start < end
  claim chain.is_in_order(ordered.pairs[start..end])
  claim every at, other in ordered.pairs {
    if at < start or at >= end {
      other.right + other.size <= ordered.pairs[start].right
        or ordered.pairs[end - 1].right + ordered.pairs[end - 1].size <= other.right
    }
  }

  prove every at, rank in ordered.ranks {
    if ordered.ranks[start] <= rank <= ordered.ranks[end - 1] { start <= at < end }
  } by {
    prove ordered.ranks[start + rank - ordered.ranks[start]] == rank
  }
}

spec fn are_made_of(pairs: [Pair], kept: [Pair], moves: [Move]) -> Bool {
  (every pair in kept { pairs.has(pair) }) and every move in moves {
    move.reads_all()
      and move.left.start < move.left.end
      and move.right.start < move.right.end
      and (any pair in pairs { not move.misses(pair) })
  }
}

spec fn lie_apart(kept: [Pair], moves: [Move]) -> Bool {
  (every move in moves {
    every pair in kept { move.misses(pair) }
  })
    and every later, move in moves {
      every earlier in 0..later {
        moves[earlier].left.end <= move.left.start and are_apart(moves[earlier].right, move.right)
      }
    }
}

spec fn are_apart(a: Span, b: Span) -> Bool { a.end <= b.start or b.end <= a.start }

spec fn Move.misses(self, pair: Pair) -> Bool {
  (@left.end <= pair.left or pair.left + pair.size <= @left.start)
    and (@right.end <= pair.right or pair.right + pair.size <= @right.start)
}

spec fn Move.starts_with(self, before: Edit, pair: Pair) -> Bool {
  @left.start + before.left == pair.left and @right.start + before.right == pair.right
}

spec fn Move.ends_with(self, pair: Pair, after: Edit) -> Bool {
  @left.end == pair.left + pair.size + after.left
    and @right.end == pair.right + pair.size + after.right
}
