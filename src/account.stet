// Says which pairs stayed, groups the others into moves, and lists the steps of both.
import ./board { Pair }
import ./chain
import ./layout { Layout }
import ./spans { Span }
import ./steps { Place, Step, Stretch }

// The moves are in left order. Unmatched tokens inside a move are in its steps, and not in these.
pub data Account { moves: List<Move>, steps: List<Step> }

// A passage that moved, perhaps with edits inside. Its steps are kept, deleted and inserted ones.
pub data Move { left: Span, right: Span, steps: List<Step> }

pub fn of_pairs(pairs: [Pair], left_size: Size, right_size: Size, gap: Int) -> Account {
  proved require board.are_disjoint(pairs)
    and every pair in pairs { pair.fits(left_size, right_size) }

  ordered = Layout.new(pairs)
  (kept, moves) = group(ordered, chain.heaviest(ordered), gap)

  moved_out = List.filled_by(moves.size, number => Place { span: moves[number].left, number })
  var moved_in = List.filled_by(moves.size, number => Place { span: moves[number].right, number })
  moved_in.sort_by_int(place => place.span.start)

  main_steps = steps.list(
    kept,
    Stretch { whole: Span { start: 0, end: left_size }, moves: moved_out },
    Stretch { whole: Span { start: 0, end: right_size }, moves: moved_in },
  )

  Account { moves, steps: main_steps }
}

// Returns the pairs that stayed, and the moves that the others make up.
fn group(ordered: Layout, stayed: [Bool], gap: Int) -> (List<Pair>, List<Move>) {
  var kept = List<Pair>(), moves = List<Move>(), start = 0
  for at, pair in ordered.pairs {
    if stayed[at] {
      kept.push(pair)
    } else if joins_next(ordered, stayed, at, gap) {
      continue
    } else {
      moves.push(move_of(ordered.pairs[start..at + 1]))
    }

    start = at + 1
  }

  (kept, moves)
}

// Says whether the next pair on the left is in the same move as the moved pair at `at`.
fn joins_next(ordered: Layout, stayed: [Bool], at: Size, gap: Int) -> Bool {
  pair = ordered.pairs[at]
  next = ordered.pairs.get(at + 1) else return false
  not stayed[at + 1]
    and ordered.ranks[at + 1] == ordered.ranks[at] + 1
    and next.left - (pair.left + pair.size) <= gap
    and next.right - (pair.right + pair.size) <= gap
}

fn move_of(pairs: [Pair]) -> Move {
  require not pairs.is_empty()

  first = pairs[0]
  last = pairs[pairs.size - 1]
  left = Span { start: first.left, end: last.left + last.size }
  right = Span { start: first.right, end: last.right + last.size }
  own_steps =
    steps.list(pairs, Stretch { whole: left, moves: [] }, Stretch { whole: right, moves: [] })
  Move { left, right, steps: own_steps }
}
