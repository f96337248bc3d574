// Why a sieve for one size keeps the longer matches too.
part of sieve

// Each window of a longer candidate is a candidate itself.
proof fn longer_candidates_are_held(
  before: Regions,
  kept: Regions,
  left: Sequence,
  right: Sequence,
) {
  spec size = kept.size

  require every pair: Pair {
    if pair.size == size and is_candidate(pair, left, right) and before.hold(pair) {
      kept.hold(pair)
    }
  }

  claim every pair: Pair {
    if pair.size >= size and is_candidate(pair, left, right) and before.hold(pair) {
      kept.hold(pair)
    }
  } by {
    prove every offset in 0..pair.size - size + 1 {
      encloses(kept.left, pair.left + offset, size)
        and encloses(kept.right, pair.right + offset, size)
    } by {
      window = Pair { left: pair.left + offset, right: pair.right + offset, size }
      prove is_candidate(window, left, right) and before.hold(window)
    }

    windows_share_a_region(kept.left, size, pair.left, pair.size)
    windows_share_a_region(kept.right, size, pair.right, pair.size)
  }
}

// Each window of a longer match is a match itself.
proof fn longer_matches_are_held<T: Exact>(
  before: Regions,
  kept: Regions,
  left_sequence: Sequence,
  right_sequence: Sequence,
  left: [T],
  right: [T],
  equal: fn(T, T) -> Bool,
) {
  spec size = kept.size

  require kept.right == before.right
  require every pair: Pair {
    if pair.size == size
        and is_true_candidate(pair, left_sequence, right_sequence, left, right, equal)
        and before.hold(pair) {
      encloses(kept.left, pair.left, size)
    }
  }

  claim every pair: Pair {
    if pair.size >= size
        and is_true_candidate(pair, left_sequence, right_sequence, left, right, equal)
        and before.hold(pair) {
      kept.hold(pair)
    }
  } by {
    prove every offset in 0..pair.size - size + 1 {
      encloses(kept.left, pair.left + offset, size)
    } by {
      window = Pair { left: pair.left + offset, right: pair.right + offset, size }
      prove is_true_candidate(window, left_sequence, right_sequence, left, right, equal)
        and before.hold(window)
    }

    windows_share_a_region(kept.left, size, pair.left, pair.size)
  }
}

// Windows that start a token apart are too close to be in different regions.
proof fn windows_share_a_region(regions: [Span], size: Int, start: Int, length: Int) {
  require are_staggered(regions, size), length >= size
  require every offset in 0..length - size + 1 { encloses(regions, start + offset, size) }
  decreases length - size
  claim encloses(regions, start, length)

  if length > size { windows_share_a_region(regions, size, start, length - 1) }
}

// No two regions have a window at the same position.
proof fn windows_are_few(regions: [Span], size: Int, limit: Int) {
  require are_staggered(regions, size), limit >= 0
  require every region in regions { region.end - size < limit }
  decreases regions.size
  claim regions.sum(region => max(region.end - region.start - size + 1, 0)) <= limit

  if regions.last() is some(last) {
    windows_are_few(regions[..regions.size - 1], size, min(limit, last.start))
  }
}
