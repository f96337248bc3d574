// Why moves overlap neither each other nor the pairs that stayed.
part of account

// Each of these pairs is the next after the one before it on the right, as well as on the left.
spec fn is_run(ordered: Layout, start: Int, end: Int) -> Bool {
  0 <= start <= end <= ordered.pairs.size
    and every at in start..end { ordered.ranks[at] == ordered.ranks[start] + at - start }
}

// No other pair has a rank that's inside a run's.
proof fn run_stands_alone(ordered: Layout, start: Int, end: Int) {
  require is_run(ordered, start, end), start < end
  claim chain.is_in_order(ordered.pairs[start..end])
  claim every at, other in ordered.pairs {
    if at < start or at >= end {
      other.right + other.size <= ordered.pairs[start].right
        or ordered.pairs[end - 1].right + ordered.pairs[end - 1].size <= other.right
    }
  }

  prove every at, rank in ordered.ranks {
    if ordered.ranks[start] <= rank <= ordered.ranks[end - 1] { start <= at < end }
  } by {
    prove ordered.ranks[start + rank - ordered.ranks[start]] == rank
  }
}

spec fn are_made_of(pairs: [Pair], kept: [Pair], moves: [Move]) -> Bool {
  (every pair in kept { pairs.has(pair) }) and every move in moves {
    move.reads_all()
      and move.left.start < move.left.end
      and move.right.start < move.right.end
      and (any pair in pairs { move.starts_with(pair) })
      and (any pair in pairs { move.ends_with(pair) })
  }
}

spec fn lie_apart(kept: [Pair], moves: [Move]) -> Bool {
  (every move in moves {
    every pair in kept { move.misses(pair) }
  })
    and every later, move in moves {
      every earlier in 0..later {
        moves[earlier].left.end <= move.left.start and are_apart(moves[earlier].right, move.right)
      }
    }
}

spec fn are_apart(a: Span, b: Span) -> Bool { a.end <= b.start or b.end <= a.start }

spec fn Move.misses(self, pair: Pair) -> Bool {
  (@left.end <= pair.left or pair.left + pair.size <= @left.start)
    and (@right.end <= pair.right or pair.right + pair.size <= @right.start)
}

spec fn Move.starts_with(self, pair: Pair) -> Bool {
  @left.start == pair.left and @right.start == pair.right
}

spec fn Move.ends_with(self, pair: Pair) -> Bool {
  @left.end == pair.left + pair.size and @right.end == pair.right + pair.size
}
