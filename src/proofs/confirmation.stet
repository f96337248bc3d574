// Why confirming the windows of one size keeps the longer matches too.
part of confirmation

// Each window of a longer match is a match itself.
proof fn longer_matches_are_held<T: Exact>(
  before: Regions,
  kept: Regions,
  left_sequence: Sequence,
  right_sequence: Sequence,
  left: [T],
  right: [T],
  equal: fn(T, T) -> Bool,
) {
  spec size = kept.size

  require kept.right == before.right
  require every pair: Pair {
    if pair.size == size
        and is_true_candidate(pair, left_sequence, right_sequence, left, right, equal)
        and before.hold(pair) {
      encloses(kept.left, pair.left, size)
    }
  }

  claim every pair: Pair {
    if pair.size >= size
        and is_true_candidate(pair, left_sequence, right_sequence, left, right, equal)
        and before.hold(pair) {
      kept.hold(pair)
    }
  } by {
    prove every offset in 0..pair.size - size + 1 {
      encloses(kept.left, pair.left + offset, size)
    } by {
      window = Pair { left: pair.left + offset, right: pair.right + offset, size }
      prove is_true_candidate(window, left_sequence, right_sequence, left, right, equal)
        and before.hold(window)
    }

    windows_share_a_region(kept.left, size, pair.left, pair.size)
  }
}
