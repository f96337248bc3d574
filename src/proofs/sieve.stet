// Why a sieve for one size keeps the longer matches too.
part of sieve

// Each window of a longer candidate is a candidate itself.
proof fn longer_candidates_are_held(kept: Stretches, left: Side, right: Side) {
  require every pair: Pair {
    if pair.size == kept.size and is_candidate(pair, left, right) { kept.hold(pair) }
  }

  claim kept.miss_nothing(left, right)

  prove every pair: Pair {
    if pair.size >= kept.size and is_candidate(pair, left, right) { kept.hold(pair) }
  } by {
    candidate_is_held(pair, kept, left, right)
  }
}

proof fn candidate_is_held(long: Pair, kept: Stretches, left: Side, right: Side) {
  require long.size >= kept.size, is_candidate(long, left, right)
  require every pair: Pair {
    if pair.size == kept.size and is_candidate(pair, left, right) { kept.hold(pair) }
  }

  decreases long.size
  claim kept.hold(long)

  if long.size > kept.size {
    head = Pair { ..long, size: long.size - 1 }
    tail = Pair { left: long.left + 1, right: long.right + 1, size: long.size - 1 }
    candidate_is_held(head, kept, left, right)
    candidate_is_held(tail, kept, left, right)

    // The head and the tail start a token apart, which is too close to be in different stretches.
    prove kept.hold(long) by {
      neighbors_share_a_stretch(kept.left, kept.size, long.left, long.size - 1)
      neighbors_share_a_stretch(kept.right, kept.size, long.right, long.size - 1)
    }
  }
}

proof fn neighbors_share_a_stretch(stretches: [Span], sifted_size: Int, start: Int, size: Int) {
  require are_staggered(stretches, sifted_size), size >= sifted_size
  require encloses(stretches, start, size), encloses(stretches, start + 1, size)
  claim encloses(stretches, start, size + 1)
}

// No two stretches have a window at the same position.
proof fn windows_are_few(stretches: [Span], size: Int, limit: Int) {
  require are_staggered(stretches, size), limit >= 0
  require every stretch in stretches { stretch.end - size < limit }
  decreases stretches.size
  claim stretches.sum(stretch => max(stretch.end - stretch.start - size + 1, 0)) <= limit

  if stretches.last() is some(last) {
    windows_are_few(stretches[..stretches.size - 1], size, min(limit, last.start))
  }
}
