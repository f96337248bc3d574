// Connects the search, which only knows hashes, to the caller's tokens.
part of tiling

proof fn matches_are_candidates<T: Exact>(
  search: Search,
  board: Board,
  left: [T],
  right: [T],
  equal: fn(T, T) -> Bool,
  hash: fn(T) -> u64,
) {
  require search.left.are_of(left, hash), search.right.are_of(right, hash)
  require board.left_paired.size == left.size, board.right_paired.size == right.size
  claim if is_valid_hash(left, right, equal, hash) {
    every pair: Pair {
      if greedy.is_available(pair, board.pairs, left, right, equal) {
        search.is_candidate(pair, board)
      }
    }
  }
}

// A common run in the unmatched spans would be a match that's still available.
proof fn leaves_no_run<T: Exact>(
  found: Tiling,
  left: [T],
  right: [T],
  size: Int,
  equal: fn(T, T) -> Bool,
) {
  require size >= 1, left.size <= 1 << 56, right.size <= 1 << 56
  require greedy.none_left(size, found.pairs, left, right, equal)
  require every pair in found.pairs { pair.size > 0 }
  require spans.are_separate(found.left_unmatched, left.size),
    spans.are_separate(found.right_unmatched, right.size)
  require every at in 0..left.size {
    spans.covers(found.left_unmatched, at) != any pair in found.pairs { pair.has_left(at) }
  }

  require every at in 0..right.size {
    spans.covers(found.right_unmatched, at) != any pair in found.pairs { pair.has_right(at) }
  }

  claim not found.leaves_a_run(left, right, size, equal)

  prove every left_span in found.left_unmatched {
    every right_span in found.right_unmatched {
      every i in left_span.start..left_span.end - size + 1 {
        every j in right_span.start..right_span.end - size + 1 {
          any offset in 0..size { not equal(left[i + offset], right[j + offset]) }
        }
      }
    }
  } by {
    run = Pair { left: i, right: j, size }
    prove every other in found.pairs { run.is_apart_from(other) } by {
      prove spans.covers(found.left_unmatched, max(i, other.left))
      prove spans.covers(found.right_unmatched, max(j, other.right))
    }
  }
}
