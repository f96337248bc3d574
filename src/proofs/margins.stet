// Connects a layout's numbered stretches to the rule for margins, which speaks of tokens.
part of margins

// One of the first `count` moves reaches into that stretch from one of its ends.
spec fn is_taken(
  side: Side,
  stretch: Int,
  count: Int,
  moves: [Move],
  runs: [Run],
  layout: Layout,
) -> Bool {
  any number in 0..min(count, min(moves.size, runs.size)) {
    span = span_of(moves[number], side)
    (runs[number].before(side, layout) == stretch
        and span.start < layout.stretch_end(side, stretch))
      or (runs[number].after(side, layout) == stretch
        and span.end > layout.stretch_start(side, stretch))
  }
}

pub spec fn are_marked(
  marks: [Bool],
  side: Side,
  moves: [Move],
  runs: [Run],
  layout: Layout,
) -> Bool {
  marks.size == layout.pairs.size + 1 and every stretch, mark in marks {
    mark == is_taken(side, stretch, moves.size, moves, runs, layout)
  }
}

spec fn suits(
  side: Side,
  stretch: Int,
  number: Int,
  moves: [Move],
  runs: [Run],
  layout: Layout,
  margin: Int,
) -> Bool {
  0 < layout.stretch_end(side, stretch) - layout.stretch_start(side, stretch) <= margin
    and not is_taken(side, stretch, number, moves, runs, layout)
}

// The move keeps its run's pairs, and has taken each end where both sides' stretches suit it.
spec fn is_built(number: Int, moves: [Move], runs: [Run], layout: Layout, margin: Int) -> Bool {
  move = moves.get(number) else return false
  run = runs.get(number) else return false
  takes_before = suits(:left, run.before(:left, layout), number, moves, runs, layout, margin)
    and suits(:right, run.before(:right, layout), number, moves, runs, layout, margin)
  takes_after = suits(:left, run.after(:left, layout), number, moves, runs, layout, margin)
    and suits(:right, run.after(:right, layout), number, moves, runs, layout, margin)
  spans_run(move, :left, run, takes_before, takes_after, layout)
    and spans_run(move, :right, run, takes_before, takes_after, layout)
}

spec fn spans_run(
  move: Move,
  side: Side,
  run: Run,
  takes_before: Bool,
  takes_after: Bool,
  layout: Layout,
) -> Bool {
  before = run.before(side, layout)
  after = run.after(side, layout)
  start = if takes_before {
    layout.stretch_start(side, before)
  } else {
    layout.stretch_end(side, before)
  }

  end = if takes_after {
    layout.stretch_end(side, after)
  } else {
    layout.stretch_start(side, after)
  }

  span_of(move, side).start == start and span_of(move, side).end == end
}

pub spec fn are_built(moves: [Move], runs: [Run], layout: Layout, margin: Int) -> Bool {
  moves.size <= runs.size
    and every number in 0..moves.size { is_built(number, moves, runs, layout, margin) }
}

pub spec fn starts_with(move: Move, before: Edit, pair: Pair) -> Bool {
  move.left.start + before.left == pair.left and move.right.start + before.right == pair.right
}

pub spec fn ends_with(move: Move, pair: Pair, after: Edit) -> Bool {
  move.left.end == pair.left + pair.size + after.left
    and move.right.end == pair.right + pair.size + after.right
}

// Moves that were built from the layout's stretches follow the rule.
pub proof fn built_moves_obey(
  moves: [Move],
  runs: [Run],
  pairs: [Pair],
  layout: Layout,
  margin: Int,
) {
  require are_runs(layout, runs), is_permutation(layout.pairs, pairs)
  require are_built(moves, runs, layout, margin), keep_their_runs(moves, runs, layout.pairs)
  claim every number in 0..moves.size {
    every end: End {
      is_obeyed_at(end, number, moves, margin, pairs, layout.left_size, layout.right_size)
    }
  } by {
    edge_is_stretch(end, :left, number, moves, runs, pairs, layout, margin)
    edge_is_stretch(end, :right, number, moves, runs, pairs, layout, margin)
  }
}

proof fn edge_is_stretch(
  end: End,
  side: Side,
  number: Int,
  moves: [Move],
  runs: [Run],
  pairs: [Pair],
  layout: Layout,
  margin: Int,
) {
  require are_runs(layout, runs), is_permutation(layout.pairs, pairs), 0 <= number < moves.size
  require are_built(moves, runs, layout, margin), keep_their_runs(moves, runs, layout.pairs)

  spec run = runs[number]
  spec span = span_of(moves[number], side)
  spec stretch = if end == :before { run.before(side, layout) } else { run.after(side, layout) }
  spec low = layout.stretch_start(side, stretch)
  spec high = layout.stretch_end(side, stretch)
  claim edge_at(end, side, number, moves, pairs, layout.size_of(side)) is some(edge)
    and edge.stretch == high - low
    and edge.taken == (if end == :before { high - span.start } else { span.end - low })
    and (low == high or edge.is_free != is_taken(side, stretch, number, moves, runs, layout))

  layout.alternates(side)
  runs_lie_apart(side, runs, layout)
  stretch_is_whole(side, stretch, pairs, layout)
  counts_all(low, high, end, side, pairs, layout.size_of(side))
}

// None of a stretch's tokens is paired, and each of its neighbors is.
proof fn stretch_is_whole(side: Side, stretch: Int, pairs: [Pair], layout: Layout) {
  require is_permutation(layout.pairs, pairs), 0 <= stretch <= layout.pairs.size

  spec low = layout.stretch_start(side, stretch)
  spec high = layout.stretch_end(side, stretch)
  claim every at in low..high { not is_paired(at, side, pairs) }
  claim low == 0 or is_paired(low - 1, side, pairs)
  claim high == layout.size_of(side) or is_paired(high, side, pairs)
}

proof fn counts_all(low: Int, high: Int, toward: End, side: Side, pairs: [Pair], size: Int) {
  require 0 <= low <= high <= size, every at in low..high { not is_paired(at, side, pairs) }
  require if toward == :before {
    low == 0 or is_paired(low - 1, side, pairs)
  } else {
    high == size or is_paired(high, side, pairs)
  }

  decreases high - low
  claim unmatched_from(if toward == :before { high - 1 } else { low }, toward, side, pairs, size)
    == high - low

  if low < high and toward == :before { counts_all(low, high - 1, toward, side, pairs, size) }
  if low < high and toward == :after { counts_all(low + 1, high, toward, side, pairs, size) }
}
