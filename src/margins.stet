// The rule for margins: which unmatched tokens a move takes at its ends. They're handed out here,
// so that no two moves take the same ones.
import ../tiling { Move, Pair }
import ./groups { Run, are_runs, keep_their_runs, runs_lie_apart }
import ./layout { Layout }
import ./sides { Side, span_of }
import ./steps

part proofs/margins

// How many tokens a move takes at one of its ends, on each side.
pub data Edit { left: Size, right: Size }

// Marks the stretches of unmatched tokens that moves have taken, by their numbers in a layout.
pub data Taken { left: List<Bool>, right: List<Bool> }

pub fn Taken.new(layout: Layout) -> Taken {
  count = layout.pairs.size + 1
  Taken { left: List.filled(count, false), right: List.filled(count, false) }
}

// Takes both stretches if each is free and has from 1 to `margin` tokens, and otherwise neither.
pub fn Taken.take_both(
  edit self,
  on_left: Size,
  on_right: Size,
  layout: Layout,
  margin: Int,
) -> Edit {
  nothing = Edit { left: 0, right: 0 }

  // The left goes first, since its pairs are side by side in memory and the right's are scattered.
  left = layout.stretch_size(:left, on_left)
  if not (0 < left <= margin) or @left[on_left] { return nothing }
  right = layout.stretch_size(:right, on_right)
  if not (0 < right <= margin) or @right[on_right] { return nothing }

  @left[on_left] = true
  @right[on_right] = true
  Edit { left, right }
}

// The claims are written in terms of these definitions. They state the rule for tokens, and know
// nothing of the code above or of a layout.

pub spec type End = before | after

// The move with this number follows the rule at that end.
pub spec fn is_obeyed_at(
  end: End,
  number: Int,
  moves: [Move],
  margin: Int,
  pairs: [Pair],
  left_size: Int,
  right_size: Int,
) -> Bool {
  edge_at(end, :left, number, moves, pairs, left_size) is some(left)
    and edge_at(end, :right, number, moves, pairs, right_size) is some(right)
    and took_both_or_nothing(left, right, margin)
}

// At one end of a move, on one side: the size of the whole stretch of unmatched tokens beside its
// pairs, whether the moves with lower numbers left that alone, and how many tokens this move took.
spec data Edge { stretch: Int, is_free: Bool, taken: Int }

// The move took both stretches if it could, and otherwise nothing.
spec fn took_both_or_nothing(left: Edge, right: Edge, margin: Int) -> Bool {
  if 0 < left.stretch <= margin and 0 < right.stretch <= margin and left.is_free and right.is_free {
    left.taken == left.stretch and right.taken == right.stretch
  } else {
    left.taken == 0 and right.taken == 0
  }
}

spec fn edge_at(
  end: End,
  side: Side,
  number: Int,
  moves: [Move],
  pairs: [Pair],
  size: Int,
) -> Edge? {
  move = try moves.get(number)
  kept = steps.kept_in(move.steps)
  beside = if end == :before {
    side.start_of(try kept.first()) - 1
  } else {
    side.end_of(try kept.last())
  }

  Edge {
    stretch: unmatched_from(beside, end, side, pairs, size),
    is_free: every earlier in 0..number {
      not (span_of(moves[earlier], side).start <= beside < span_of(moves[earlier], side).end)
    },
    taken: if end == :before {
      beside + 1 - span_of(move, side).start
    } else {
      span_of(move, side).end - beside
    },
  }
}

// Counts the tokens from `at`, backward or forward, until one is paired or the sequence ends.
spec fn unmatched_from(at: Int, toward: End, side: Side, pairs: [Pair], size: Int) -> Int {
  decreases if toward == :before { at + 1 } else { size - at }

  if not (0 <= at < size) or is_paired(at, side, pairs) { return 0 }
  1 + unmatched_from(if toward == :before { at - 1 } else { at + 1 }, toward, side, pairs, size)
}

spec fn is_paired(at: Int, side: Side, pairs: [Pair]) -> Bool {
  any pair in pairs { side.start_of(pair) <= at < side.end_of(pair) }
}
