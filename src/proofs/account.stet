// Why moves overlap neither each other nor the pairs that stayed.
part of account

// Each of these pairs is the next after the one before it on the right, as well as on the left.
spec fn is_run(layout: Layout, start: Int, end: Int) -> Bool {
  0 <= start <= end <= layout.pairs.size
    and every at in start..end { layout.ranks[at] == layout.ranks[start] + at - start }
}

// The runs are in order, and none is empty or overlaps another.
spec fn are_runs(layout: Layout, runs: [Run]) -> Bool {
  every later, run in runs {
    run.start < run.end
      and is_run(layout, run.start, run.end)
      and every earlier in 0..later { runs[earlier].end <= run.start }
  }
}

// Each kept pair is one of the pairs, and is in no run.
spec fn lie_outside(kept: [Pair], runs: [Run], pairs: [Pair]) -> Bool {
  every one in kept {
    any at, pair in pairs {
      pair == one and every run in runs { at < run.start or run.end <= at }
    }
  }
}

spec fn pairs_in(runs: [Run], pairs: [Pair]) -> [Pair] { runs.flat_map(run => run.part_of(pairs)) }

spec fn Run.part_of(self, pairs: [Pair]) -> [Pair] {
  if @start <= @end <= pairs.size { pairs[@start..@end] } else { [] }
}

// The numbers of the stretches just before and just after the run.
spec fn Run.before(self, side: Side, layout: Layout) -> Int { layout.rank(side, @start) }

spec fn Run.after(self, side: Side, layout: Layout) -> Int { @before(side, layout) + @end - @start }

// No other pair has a rank that's inside a run's.
proof fn run_stands_alone(run: Run, side: Side, layout: Layout) {
  require is_run(layout, run.start, run.end), run.start < run.end
  claim chain.is_in_order(layout.pairs[run.start..run.end])
  claim every at in 0..layout.pairs.size {
    if run.before(side, layout) <= layout.rank(side, at) < run.after(side, layout) {
      run.start <= at < run.end
    }
  } by {
    rank = layout.rank(side, at)
    prove layout.rank(side, run.start + rank - run.before(side, layout)) == rank
  }
}

// One of the first `count` moves reaches into that stretch from one of its ends.
spec fn is_taken(
  side: Side,
  stretch: Int,
  count: Int,
  moves: [Move],
  runs: [Run],
  layout: Layout,
) -> Bool {
  any number in 0..min(count, min(moves.size, runs.size)) {
    span = span_of(moves[number], side)
    (runs[number].before(side, layout) == stretch
        and span.start < layout.stretch_end(side, stretch))
      or (runs[number].after(side, layout) == stretch
        and span.end > layout.stretch_start(side, stretch))
  }
}

spec fn are_marked(marks: [Bool], side: Side, moves: [Move], runs: [Run], layout: Layout) -> Bool {
  marks.size == layout.pairs.size + 1 and every stretch, mark in marks {
    mark == is_taken(side, stretch, moves.size, moves, runs, layout)
  }
}

spec fn suits(
  side: Side,
  stretch: Int,
  number: Int,
  moves: [Move],
  runs: [Run],
  layout: Layout,
  margin: Int,
) -> Bool {
  0 < layout.stretch_end(side, stretch) - layout.stretch_start(side, stretch) <= margin
    and not is_taken(side, stretch, number, moves, runs, layout)
}

// The move keeps its run's pairs, and has taken each end where both sides' stretches suit it.
spec fn is_built(number: Int, moves: [Move], runs: [Run], layout: Layout, margin: Int) -> Bool {
  move = moves.get(number) else return false
  run = runs.get(number) else return false
  takes_before = suits(:left, run.before(:left, layout), number, moves, runs, layout, margin)
    and suits(:right, run.before(:right, layout), number, moves, runs, layout, margin)
  takes_after = suits(:left, run.after(:left, layout), number, moves, runs, layout, margin)
    and suits(:right, run.after(:right, layout), number, moves, runs, layout, margin)
  spans_run(move, :left, run, takes_before, takes_after, layout)
    and spans_run(move, :right, run, takes_before, takes_after, layout)
}

spec fn spans_run(
  move: Move,
  side: Side,
  run: Run,
  takes_before: Bool,
  takes_after: Bool,
  layout: Layout,
) -> Bool {
  before = run.before(side, layout)
  after = run.after(side, layout)
  start = if takes_before {
    layout.stretch_start(side, before)
  } else {
    layout.stretch_end(side, before)
  }

  end = if takes_after {
    layout.stretch_end(side, after)
  } else {
    layout.stretch_start(side, after)
  }

  span_of(move, side).start == start and span_of(move, side).end == end
}

spec fn are_built(moves: [Move], runs: [Run], layout: Layout, margin: Int) -> Bool {
  moves.size <= runs.size
    and every number in 0..moves.size { is_built(number, moves, runs, layout, margin) }
}

spec fn keep_their_runs(moves: [Move], runs: [Run], pairs: [Pair]) -> Bool {
  moves.size <= runs.size and every number, move in moves {
    reads_its_spans(move) and steps.kept_in(move.steps) == runs[number].part_of(pairs)
  }
}

proof fn runs_lie_apart(side: Side, runs: [Run], layout: Layout) {
  require are_runs(layout, runs)
  claim every run in runs {
    0 <= run.before(side, layout) < run.after(side, layout) <= layout.pairs.size
      and run.after(side, layout) == layout.rank(side, run.end - 1) + 1
  }

  claim every later, run in runs {
    every earlier in 0..later {
      runs[earlier].after(side, layout) <= run.before(side, layout)
        or run.after(side, layout) <= runs[earlier].before(side, layout)
    }
  } by {
    run_stands_alone(run, side, layout)
    run_stands_alone(runs[earlier], side, layout)
  }
}

proof fn moves_lie_apart(
  side: Side,
  moves: [Move],
  runs: [Run],
  kept: [Pair],
  layout: Layout,
  margin: Int,
) {
  require are_runs(layout, runs),
    lie_outside(kept, runs, layout.pairs),
    are_built(moves, runs, layout, margin)
  claim every move in moves {
    span_of(move, side).start < span_of(move, side).end <= layout.size_of(side)
  }

  claim every later, move in moves {
    every earlier in 0..later {
      span_of(moves[earlier], side).end <= span_of(move, side).start
        or (side == :right and span_of(move, side).end <= span_of(moves[earlier], side).start)
    }
  }

  claim every move in moves {
    every pair in kept {
      span_of(move, side).end <= side.start_of(pair)
        or side.end_of(pair) <= span_of(move, side).start
    }
  }

  layout.alternates(side)
  runs_lie_apart(side, runs, layout)
  prove every number, move in moves {
    every at, pair in layout.pairs {
      if at < runs[number].start or runs[number].end <= at {
        span_of(move, side).end <= side.start_of(pair)
          or side.end_of(pair) <= span_of(move, side).start
      }
    }
  } by {
    run_stands_alone(runs[number], side, layout)
  }
}

spec fn starts_with(move: Move, before: Edit, pair: Pair) -> Bool {
  move.left.start + before.left == pair.left and move.right.start + before.right == pair.right
}

spec fn ends_with(move: Move, pair: Pair, after: Edit) -> Bool {
  move.left.end == pair.left + pair.size + after.left
    and move.right.end == pair.right + pair.size + after.right
}
