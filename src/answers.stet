// The records that callers get back. They're declared as part of the pub module, and not just given
// an alias there, since otherwise a caller's library couldn't return them to Python or Rust.
part of tiling

// Says that the `size` tokens from position `left` of one sequence equal those from position
// `right` of the other. Positions count tokens, from 0.
pub data Pair { left: Size, right: Size, size: Size }

// The tokens from position `start` up to, but not including, position `end`.
pub data Span { start: Size, end: Size }

// The moves are in left order. Unmatched tokens inside a move are in its steps, and not in these.
pub data Account { moves: List<Move>, steps: List<Step> }

// A passage that moved, perhaps with edits inside it or at its ends. Its steps are kept, deleted
// and inserted ones.
pub data Move { left: Span, right: Span, steps: List<Step> }

// A move's number is its position in the account's list of moves.
pub type Step =
  | kept(left: Span, right: Span)
  | deleted(left: Span)
  | inserted(right: Span)
  | moved_out(left: Span, number: Size)
  | moved_in(right: Span, number: Size)

// The claims are written in terms of these definitions.

pub spec fn Pair.has_left(self, at: Int) -> Bool { @left <= at < @left + @size }

pub spec fn Pair.has_right(self, at: Int) -> Bool { @right <= at < @right + @size }

pub spec fn Pair.fits(self, left_size: Int, right_size: Int) -> Bool {
  @size > 0 and @left + @size <= left_size and @right + @size <= right_size
}

pub spec fn Pair.is_match<T: Exact>(self, left: [T], right: [T], equal: fn(T, T) -> Bool) -> Bool {
  @fits(left.size, right.size)
    and every offset in 0..@size { equal(left[@left + offset], right[@right + offset]) }
}

// On each side, one of the two blocks ends before the other starts.
pub spec fn Pair.is_apart_from(self, other: Pair) -> Bool {
  (@left + @size <= other.left or other.left + other.size <= @left)
    and (@right + @size <= other.right or other.right + other.size <= @right)
}

// On both sides, the block ends before the other's starts.
pub spec fn Pair.precedes(self, other: Pair) -> Bool {
  @left + @size <= other.left and @right + @size <= other.right
}

// The steps give every token of each side once and in order, and each move's do so for its spans.
pub spec fn Account.reads_all(self, left_size: Size, right_size: Size) -> Bool {
  steps.read_all_of(@steps, :left, Span { start: 0, end: left_size })
    and steps.read_all_of(@steps, :right, Span { start: 0, end: right_size })
    and steps.are_well_formed(@steps)
    and every move in @moves { steps.reads_its_spans(move) }
}

// Each move goes out once, in the order of their numbers, and comes in once, with its whole spans.
pub spec fn Account.lists_each_move(self) -> Bool {
  moved_out = steps.moves_in(@steps, :left)
  moved_in = steps.moves_in(@steps, :right)
  moved_out.size == @moves.size and moved_in.size == @moves.size and every number, move in @moves {
    moved_out[number].number == number
      and moved_out[number].span == move.left
      and any place in moved_in { place.number == number and place.span == move.right }
  }
}

// At each of its ends, each move took just what the rule in src/margins.stet gives it.
pub spec fn Account.obeys_margin(
  self,
  margin: Int,
  pairs: [Pair],
  left_size: Int,
  right_size: Int,
) -> Bool {
  every number in 0..@moves.size {
    every end: margins.End {
      margins.is_obeyed_at(end, number, @moves, margin, pairs, left_size, right_size)
    }
  }
}

// The move spans from its first pair's start to its last pair's end.
pub spec fn Move.takes_nothing(self) -> Bool {
  kept = steps.kept_in(@steps)
  kept.size > 0 and every side: sides.Side {
    sides.span_of(self, side).start == side.start_of(kept[0])
      and sides.span_of(self, side).end == side.end_of(kept[kept.size - 1])
  }
}
