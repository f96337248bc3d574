// Groups the pairs that moved into runs, each of which becomes a move.
import ../tiling { Move, Pair }
import ./chain
import ./layout { Layout }
import ./sides { Side }
import ./steps

part proofs/groups

// The pairs that make up one move, as positions in a layout's list. `end` is exclusive.
pub data Run { start: Size, end: Size }

// The pairs that stayed, and the runs that the others make up. Both are in left order.
pub data Grouping { kept: List<Pair>, runs: List<Run> }

// `stayed` has a mark for each of the layout's pairs.
pub fn group(layout: Layout, stayed: [Bool], gap: Int) -> Grouping {
  require stayed.size == layout.pairs.size
  claim result.kept == chain.marked(layout.pairs, stayed)
  claim are_runs(layout, result.runs) and lie_outside(result.kept, result.runs, layout.pairs)
  claim is_permutation(result.kept + pairs_in(result.runs, layout.pairs), layout.pairs)

  spec pairs = layout.pairs
  var kept = List<Pair>(), runs = List<Run>(), start = 0
  for at, pair in layout.pairs {
    invariant start == at or (start < at < pairs.size and not stayed[at])
    invariant is_run(layout, start, min(at + 1, pairs.size))
    invariant kept == chain.marked(pairs, stayed[..at])
    invariant are_runs(layout, runs) and lie_outside(kept, runs, pairs[..start])
    invariant every run in runs { run.end <= start }
    invariant is_permutation(kept + pairs_in(runs, pairs), pairs[..start])

    prove chain.marked(pairs, stayed[..at + 1]) == kept + if stayed[at] { [pair] } else { [] }
    if stayed[at] {
      kept.push(pair)
    } else if joins_next(layout, stayed, at, gap) {
      continue
    } else {
      run = Run { start, end: at + 1 }
      prove pairs_in(runs + [run], pairs) == pairs_in(runs, pairs) + pairs[start..at + 1]
      prove pairs[..at + 1] == pairs[..start] + pairs[start..at + 1]
      runs.push(run)
    }

    start = at + 1
  }

  Grouping { kept, runs }
}

// Says whether the next pair on the left is in the same move as the moved pair at `at`.
fn joins_next(layout: Layout, stayed: [Bool], at: Size, gap: Int) -> Bool {
  pair = layout.pairs[at]
  next = layout.pairs.get(at + 1) else return false
  not stayed[at + 1]
    and layout.ranks[at + 1] == layout.ranks[at] + 1
    and next.left - (pair.left + pair.size) <= gap
    and next.right - (pair.right + pair.size) <= gap
}

// The claims are written in terms of these definitions.

// Each of these pairs is the next after the one before it on the right, as well as on the left.
spec fn is_run(layout: Layout, start: Int, end: Int) -> Bool {
  0 <= start <= end <= layout.pairs.size
    and every at in start..end { layout.ranks[at] == layout.ranks[start] + at - start }
}

// The runs are in order, and none is empty or overlaps another.
pub spec fn are_runs(layout: Layout, runs: [Run]) -> Bool {
  every later, run in runs {
    run.start < run.end
      and is_run(layout, run.start, run.end)
      and every earlier in 0..later { runs[earlier].end <= run.start }
  }
}

// Each kept pair is one of the pairs, and is in no run.
pub spec fn lie_outside(kept: [Pair], runs: [Run], pairs: [Pair]) -> Bool {
  every one in kept {
    any at, pair in pairs {
      pair == one and every run in runs { at < run.start or run.end <= at }
    }
  }
}

pub spec fn pairs_in(runs: [Run], pairs: [Pair]) -> [Pair] {
  runs.flat_map(run => run.part_of(pairs))
}

spec fn Run.part_of(self, pairs: [Pair]) -> [Pair] {
  if @start <= @end <= pairs.size { pairs[@start..@end] } else { [] }
}

// The numbers of the stretches just before and just after the run.
pub spec fn Run.before(self, side: Side, layout: Layout) -> Int { layout.rank(side, @start) }

pub spec fn Run.after(self, side: Side, layout: Layout) -> Int {
  @before(side, layout) + @end - @start
}

pub spec fn keep_their_runs(moves: [Move], runs: [Run], pairs: [Pair]) -> Bool {
  moves.size <= runs.size and every number, move in moves {
    steps.reads_its_spans(move) and steps.kept_in(move.steps) == runs[number].part_of(pairs)
  }
}
