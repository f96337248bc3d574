// Why moves overlap neither each other nor the pairs that stayed.
part of account

// One of the first `count` moves reaches into that stretch from one of its ends.
spec fn is_taken(
  side: Side,
  stretch: Int,
  count: Int,
  moves: [Move],
  runs: [Run],
  layout: Layout,
) -> Bool {
  any number in 0..min(count, min(moves.size, runs.size)) {
    span = span_of(moves[number], side)
    (runs[number].before(side, layout) == stretch
        and span.start < layout.stretch_end(side, stretch))
      or (runs[number].after(side, layout) == stretch
        and span.end > layout.stretch_start(side, stretch))
  }
}

spec fn are_marked(marks: [Bool], side: Side, moves: [Move], runs: [Run], layout: Layout) -> Bool {
  marks.size == layout.pairs.size + 1 and every stretch, mark in marks {
    mark == is_taken(side, stretch, moves.size, moves, runs, layout)
  }
}

spec fn suits(
  side: Side,
  stretch: Int,
  number: Int,
  moves: [Move],
  runs: [Run],
  layout: Layout,
  margin: Int,
) -> Bool {
  0 < layout.stretch_end(side, stretch) - layout.stretch_start(side, stretch) <= margin
    and not is_taken(side, stretch, number, moves, runs, layout)
}

// The move keeps its run's pairs, and has taken each end where both sides' stretches suit it.
spec fn is_built(number: Int, moves: [Move], runs: [Run], layout: Layout, margin: Int) -> Bool {
  move = moves.get(number) else return false
  run = runs.get(number) else return false
  takes_before = suits(:left, run.before(:left, layout), number, moves, runs, layout, margin)
    and suits(:right, run.before(:right, layout), number, moves, runs, layout, margin)
  takes_after = suits(:left, run.after(:left, layout), number, moves, runs, layout, margin)
    and suits(:right, run.after(:right, layout), number, moves, runs, layout, margin)
  spans_run(move, :left, run, takes_before, takes_after, layout)
    and spans_run(move, :right, run, takes_before, takes_after, layout)
}

spec fn spans_run(
  move: Move,
  side: Side,
  run: Run,
  takes_before: Bool,
  takes_after: Bool,
  layout: Layout,
) -> Bool {
  before = run.before(side, layout)
  after = run.after(side, layout)
  start = if takes_before {
    layout.stretch_start(side, before)
  } else {
    layout.stretch_end(side, before)
  }

  end = if takes_after {
    layout.stretch_end(side, after)
  } else {
    layout.stretch_start(side, after)
  }

  span_of(move, side).start == start and span_of(move, side).end == end
}

spec fn are_built(moves: [Move], runs: [Run], layout: Layout, margin: Int) -> Bool {
  moves.size <= runs.size
    and every number in 0..moves.size { is_built(number, moves, runs, layout, margin) }
}

proof fn moves_lie_apart(
  side: Side,
  moves: [Move],
  runs: [Run],
  kept: [Pair],
  layout: Layout,
  margin: Int,
) {
  require are_runs(layout, runs),
    lie_outside(kept, runs, layout.pairs),
    are_built(moves, runs, layout, margin)
  claim every move in moves {
    span_of(move, side).start < span_of(move, side).end <= layout.size_of(side)
  }

  claim every later, move in moves {
    every earlier in 0..later {
      span_of(moves[earlier], side).end <= span_of(move, side).start
        or (side == :right and span_of(move, side).end <= span_of(moves[earlier], side).start)
    }
  }

  claim every move in moves {
    every pair in kept {
      span_of(move, side).end <= side.start_of(pair)
        or side.end_of(pair) <= span_of(move, side).start
    }
  }

  layout.alternates(side)
  runs_lie_apart(side, runs, layout)
  prove every number, move in moves {
    every at, pair in layout.pairs {
      if at < runs[number].start or runs[number].end <= at {
        span_of(move, side).end <= side.start_of(pair)
          or side.end_of(pair) <= span_of(move, side).start
      }
    }
  } by {
    run_stands_alone(runs[number], side, layout)
  }
}

spec fn starts_with(move: Move, before: Edit, pair: Pair) -> Bool {
  move.left.start + before.left == pair.left and move.right.start + before.right == pair.right
}

spec fn ends_with(move: Move, pair: Pair, after: Edit) -> Bool {
  move.left.end == pair.left + pair.size + after.left
    and move.right.end == pair.right + pair.size + after.right
}
