// Why a sieve for one size keeps the longer matches too.
part of sieve

// Each window of a longer candidate is a candidate itself.
proof fn longer_candidates_are_held(
  before: Stretches,
  kept: Stretches,
  left: Sequence,
  right: Sequence,
) {
  spec size = kept.size

  require every pair: Pair {
    if pair.size == size and is_candidate(pair, left, right) and before.hold(pair) {
      kept.hold(pair)
    }
  }

  claim every pair: Pair {
    if pair.size >= size and is_candidate(pair, left, right) and before.hold(pair) {
      kept.hold(pair)
    }
  } by {
    prove every offset in 0..pair.size - size + 1 {
      encloses(kept.left, pair.left + offset, size)
        and encloses(kept.right, pair.right + offset, size)
    } by {
      window = Pair { left: pair.left + offset, right: pair.right + offset, size }
      prove is_candidate(window, left, right) and before.hold(window)
    }

    windows_share_a_stretch(kept.left, size, pair.left, pair.size)
    windows_share_a_stretch(kept.right, size, pair.right, pair.size)
  }
}

// Each window of a longer match is a match itself.
proof fn longer_matches_are_held<T: Exact>(
  before: Stretches,
  kept: Stretches,
  left_sequence: Sequence,
  right_sequence: Sequence,
  left: [T],
  right: [T],
  equal: fn(T, T) -> Bool,
) {
  spec size = kept.size

  require kept.right == before.right
  require every pair: Pair {
    if pair.size == size
        and is_open(pair, left_sequence, right_sequence, left, right, equal)
        and before.hold(pair) {
      encloses(kept.left, pair.left, size)
    }
  }

  claim every pair: Pair {
    if pair.size >= size
        and is_open(pair, left_sequence, right_sequence, left, right, equal)
        and before.hold(pair) {
      kept.hold(pair)
    }
  } by {
    prove every offset in 0..pair.size - size + 1 {
      encloses(kept.left, pair.left + offset, size)
    } by {
      window = Pair { left: pair.left + offset, right: pair.right + offset, size }
      prove is_open(window, left_sequence, right_sequence, left, right, equal)
        and before.hold(window)
    }

    windows_share_a_stretch(kept.left, size, pair.left, pair.size)
  }
}

// Windows that start a token apart are too close to be in different stretches.
proof fn windows_share_a_stretch(stretches: [Span], size: Int, start: Int, length: Int) {
  require are_staggered(stretches, size), length >= size
  require every offset in 0..length - size + 1 { encloses(stretches, start + offset, size) }
  decreases length - size
  claim encloses(stretches, start, length)

  if length > size { windows_share_a_stretch(stretches, size, start, length - 1) }
}

// No two stretches have a window at the same position.
proof fn windows_are_few(stretches: [Span], size: Int, limit: Int) {
  require are_staggered(stretches, size), limit >= 0
  require every stretch in stretches { stretch.end - size < limit }
  decreases stretches.size
  claim stretches.sum(stretch => max(stretch.end - stretch.start - size + 1, 0)) <= limit

  if stretches.last() is some(last) {
    windows_are_few(stretches[..stretches.size - 1], size, min(limit, last.start))
  }
}
