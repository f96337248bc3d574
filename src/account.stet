// Says which pairs stayed, groups the others into moves, and lists the steps of both.
import ../tiling { Account, Move, Pair, Span, Step }
import ./board
import ./chain
import ./groups {
  Grouping, Run, are_runs, group, keep_their_runs, lie_outside, pairs_in, run_stands_alone,
  runs_lie_apart,
}
import ./layout { Layout }
import ./margins { Edit, Taken, are_built, are_marked, ends_with, starts_with }
import ./sides { Side, span_of }
import ./steps { Place, Section }

part proofs/account

pub fn of_pairs(
  pairs: [Pair],
  left_size: Size,
  right_size: Size,
  gap: Int,
  margin: Int,
) -> Account {
  proved require board.are_disjoint(pairs)
    and every pair in pairs { pair.fits(left_size, right_size) }
  claim result.reads_all(left_size, right_size) and result.lists_each_move()
  claim chain.is_heaviest(steps.kept_in(result.steps), pairs)
  claim chain.wins_ties(steps.kept_in(result.steps), pairs)
  claim is_permutation(steps.kept_in(result.steps) + kept_inside(result.moves), pairs)
  claim result.obeys_margin(margin, pairs, left_size, right_size)

  // Where each pair goes is decided by calls that don't get the margin.
  spec laid_out = Layout.new(pairs, left_size, right_size)
  spec grouped = group(laid_out, chain.heaviest(laid_out), gap)
  claim steps.kept_in(result.steps) == grouped.kept and result.moves.size == grouped.runs.size
  claim keep_their_runs(result.moves, grouped.runs, laid_out.pairs)

  layout = Layout.new(pairs, left_size, right_size)
  Grouping { kept, runs } = group(layout, chain.heaviest(layout), gap)
  moves = moves_of(runs, layout, margin)
  proof moves_lie_apart(:left, moves, runs, kept, layout, margin)
  proof moves_lie_apart(:right, moves, runs, kept, layout, margin)
  proof margins.built_moves_obey(moves, runs, pairs, layout, margin)

  moved_out = List.filled_by(moves.size, number => Place { span: moves[number].left, number })
  moved_in = places_on_right(moves)
  prove every pair in layout.pairs { pair.fits(left_size, right_size) }
  main_steps = steps.list(
    kept,
    Section { whole: Span { start: 0, end: left_size }, moves: moved_out },
    Section { whole: Span { start: 0, end: right_size }, moves: moved_in },
  )

  Account { moves, steps: main_steps }
}

fn places_on_right(moves: [Move]) -> List<Place> {
  claim result.size == moves.size and result.sorted((a, b) => a.span.start < b.span.start)
  claim every number in 0..moves.size {
    any place in result { place.number == number }
  }

  claim every later, place in result {
    place.number < moves.size
      and place.span == moves[place.number].right
      and every earlier in 0..later { result[earlier].number != place.number }
  }

  var places = List.filled_by(moves.size, number => Place { span: moves[number].right, number })
  places.sort_by_int(place => place.span.start)
  places
}

// Builds the moves in order, so a stretch that two could take goes to the one with the lower
// number.
fn moves_of(runs: [Run], layout: Layout, margin: Int) -> List<Move> {
  proved require are_runs(layout, runs)
  claim result.size == runs.size and are_built(result, runs, layout, margin)
  claim keep_their_runs(result, runs, layout.pairs)
  claim kept_inside(result) == pairs_in(runs, layout.pairs)

  var moves = List<Move>(), taken = Taken.new(layout)
  moves.reserve_exact(runs.size)
  proof layout.alternates(:left)
  proof layout.alternates(:right)
  for number, run in runs {
    invariant moves.size == number and are_built(moves, runs, layout, margin)
    invariant keep_their_runs(moves, runs, layout.pairs)
    invariant kept_inside(moves) == pairs_in(runs[..number], layout.pairs)
    invariant are_marked(taken.left, :left, moves, runs, layout)
    invariant are_marked(taken.right, :right, moves, runs, layout)

    proof run_stands_alone(run, :right, layout)
    before = taken.take_both(run.start, layout.ranks[run.start], layout, margin)
    after = taken.take_both(run.end, layout.ranks[run.end - 1] + 1, layout, margin)
    moves.push(move_of(layout.pairs[run.start..run.end], before, after))
  }

  moves
}

fn move_of(pairs: [Pair], before: Edit, after: Edit) -> Move {
  require not pairs.is_empty()
  proved require chain.is_in_order(pairs) and every pair in pairs { pair.size > 0 }
  claim steps.reads_its_spans(result) and steps.kept_in(result.steps) == pairs
  claim starts_with(result, before, pairs[0]) and ends_with(result, pairs[pairs.size - 1], after)
  claim result.left.start < result.left.end and result.right.start < result.right.end

  first = pairs[0]
  last = pairs[pairs.size - 1]
  left = Span { start: first.left - before.left, end: last.left + last.size + after.left }
  right = Span { start: first.right - before.right, end: last.right + last.size + after.right }
  own_steps =
    steps.list(pairs, Section { whole: left, moves: [] }, Section { whole: right, moves: [] })
  Move { left, right, steps: own_steps }
}

// The claims are written in terms of these definitions.

pub spec fn kept_inside(moves: [Move]) -> [Pair] {
  moves.flat_map(move => steps.kept_in(move.steps))
}
