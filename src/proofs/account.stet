// Why moves overlap neither each other nor the pairs that stayed.
part of account

proof fn moves_lie_apart(
  side: Side,
  moves: [Move],
  runs: [Run],
  kept: [Pair],
  layout: Layout,
  margin: Int,
) {
  require are_runs(layout, runs),
    lie_outside(kept, runs, layout.pairs),
    are_built(moves, runs, layout, margin)
  claim every move in moves {
    span_of(move, side).start < span_of(move, side).end <= layout.size_of(side)
  }

  claim every later, move in moves {
    every earlier in 0..later {
      span_of(moves[earlier], side).end <= span_of(move, side).start
        or (side == :right and span_of(move, side).end <= span_of(moves[earlier], side).start)
    }
  }

  claim every move in moves {
    every pair in kept {
      span_of(move, side).end <= side.start_of(pair)
        or side.end_of(pair) <= span_of(move, side).start
    }
  }

  layout.alternates(side)
  runs_lie_apart(side, runs, layout)
  prove every number, move in moves {
    every at, pair in layout.pairs {
      if at < runs[number].start or runs[number].end <= at {
        span_of(move, side).end <= side.start_of(pair)
          or side.end_of(pair) <= span_of(move, side).start
      }
    }
  } by {
    run_stands_alone(runs[number], side, layout)
  }
}
