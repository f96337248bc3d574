// Connects a layout's numbered stretches to the rule for margins, which speaks of tokens.
part of account

proof fn margin_is_obeyed(moves: [Move], runs: [Run], pairs: [Pair], layout: Layout, margin: Int) {
  require are_runs(layout, runs), is_permutation(layout.pairs, pairs)
  require are_built(moves, runs, layout, margin), keep_their_runs(moves, runs, layout.pairs)
  claim every number in 0..moves.size {
    every end: End {
      edge_at(end, :left, number, moves, pairs, layout.left_size) is some(left)
        and edge_at(end, :right, number, moves, pairs, layout.right_size) is some(right)
        and took_both_or_nothing(left, right, margin)
    }
  } by {
    edge_is_stretch(end, :left, number, moves, runs, pairs, layout, margin)
    edge_is_stretch(end, :right, number, moves, runs, pairs, layout, margin)
  }
}

proof fn edge_is_stretch(
  end: End,
  side: Side,
  number: Int,
  moves: [Move],
  runs: [Run],
  pairs: [Pair],
  layout: Layout,
  margin: Int,
) {
  require are_runs(layout, runs), is_permutation(layout.pairs, pairs), 0 <= number < moves.size
  require are_built(moves, runs, layout, margin), keep_their_runs(moves, runs, layout.pairs)

  spec run = runs[number]
  spec span = span_of(moves[number], side)
  spec stretch = if end == :before { run.before(side, layout) } else { run.after(side, layout) }
  spec low = layout.stretch_start(side, stretch)
  spec high = layout.stretch_end(side, stretch)
  claim edge_at(end, side, number, moves, pairs, layout.size_of(side)) is some(edge)
    and edge.stretch == high - low
    and edge.taken == (if end == :before { high - span.start } else { span.end - low })
    and (low == high or edge.is_free != is_taken(side, stretch, number, moves, runs, layout))

  layout.alternates(side)
  runs_lie_apart(side, runs, layout)
  stretch_is_whole(side, stretch, pairs, layout)
  counts_all(low, high, end, side, pairs, layout.size_of(side))
}

// None of a stretch's tokens is paired, and each of its neighbors is.
proof fn stretch_is_whole(side: Side, stretch: Int, pairs: [Pair], layout: Layout) {
  require is_permutation(layout.pairs, pairs), 0 <= stretch <= layout.pairs.size

  spec low = layout.stretch_start(side, stretch)
  spec high = layout.stretch_end(side, stretch)
  claim every at in low..high { not is_paired(at, side, pairs) }
  claim low == 0 or is_paired(low - 1, side, pairs)
  claim high == layout.size_of(side) or is_paired(high, side, pairs)
}

proof fn counts_all(low: Int, high: Int, toward: End, side: Side, pairs: [Pair], size: Int) {
  require 0 <= low <= high <= size, every at in low..high { not is_paired(at, side, pairs) }
  require if toward == :before {
    low == 0 or is_paired(low - 1, side, pairs)
  } else {
    high == size or is_paired(high, side, pairs)
  }

  decreases high - low
  claim unmatched_from(if toward == :before { high - 1 } else { low }, toward, side, pairs, size)
    == high - low

  if low < high and toward == :before { counts_all(low, high - 1, toward, side, pairs, size) }
  if low < high and toward == :after { counts_all(low + 1, high, toward, side, pairs, size) }
}
