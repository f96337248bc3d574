// Why a sieve for one size keeps the longer matches too.
part of sieve

// Each window of a longer candidate is a candidate itself.
proof fn longer_candidates_are_held(
  before: Regions,
  kept: Regions,
  left: Sequence,
  right: Sequence,
) {
  spec size = kept.size

  require every pair: Pair {
    if pair.size == size and is_candidate(pair, left, right) and before.hold(pair) {
      kept.hold(pair)
    }
  }

  claim every pair: Pair {
    if pair.size >= size and is_candidate(pair, left, right) and before.hold(pair) {
      kept.hold(pair)
    }
  } by {
    prove every offset in 0..pair.size - size + 1 {
      encloses(kept.left, pair.left + offset, size)
        and encloses(kept.right, pair.right + offset, size)
    } by {
      window = Pair { left: pair.left + offset, right: pair.right + offset, size }
      prove is_candidate(window, left, right) and before.hold(window)
    }

    windows_share_a_region(kept.left, size, pair.left, pair.size)
    windows_share_a_region(kept.right, size, pair.right, pair.size)
  }
}
