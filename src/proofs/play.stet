// Why the board accepts the match that a sweep finds.
part of play

// While a match of the pair's size is available, no shorter pair has been taken. So none can lie
// between the pair's ends.
proof fn free_ends_are_enough<T: Exact>(
  pair: Pair,
  board: Board,
  left: [T],
  right: [T],
  equal: fn(T, T) -> Bool,
) {
  require are_best_first(board.pairs, left, right, equal)
  require pair.fits(board.left_paired.size, board.right_paired.size)
  require is_free(board.left_paired, pair.left, pair.size),
    is_free(board.right_paired, pair.right, pair.size)
  claim none_left(pair.size, board.pairs, left, right, equal) or every offset in 0..pair.size {
    not board.left_paired[pair.left + offset] and not board.right_paired[pair.right + offset]
  }
}
