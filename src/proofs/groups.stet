// Why runs overlap on neither side.
part of groups

// No other pair has a rank that's inside a run's.
pub proof fn run_stands_alone(run: Run, side: Side, layout: Layout) {
  require is_run(layout, run.start, run.end), run.start < run.end
  claim chain.is_in_order(layout.pairs[run.start..run.end])
  claim every at in 0..layout.pairs.size {
    if run.before(side, layout) <= layout.rank(side, at) < run.after(side, layout) {
      run.start <= at < run.end
    }
  } by {
    rank = layout.rank(side, at)
    prove layout.rank(side, run.start + rank - run.before(side, layout)) == rank
  }
}

pub proof fn runs_lie_apart(side: Side, runs: [Run], layout: Layout) {
  require are_runs(layout, runs)
  claim every run in runs {
    0 <= run.before(side, layout) < run.after(side, layout) <= layout.pairs.size
      and run.after(side, layout) == layout.rank(side, run.end - 1) + 1
  }

  claim every later, run in runs {
    every earlier in 0..later {
      runs[earlier].after(side, layout) <= run.before(side, layout)
        or run.after(side, layout) <= runs[earlier].before(side, layout)
    }
  } by {
    run_stands_alone(run, side, layout)
    run_stands_alone(runs[earlier], side, layout)
  }
}
