// What greedy tiling means, for the claims to use. Nothing here knows of hashes, or of the search.
import ./board { Pair }

// When each pair was taken, no match that was still available outranked it.
pub spec fn are_best_first<T: Exact>(
  pairs: [Pair],
  left: [T],
  right: [T],
  equal: fn(T, T) -> Bool,
) -> Bool {
  every turn, pair in pairs {
    every rival: Pair {
      if is_available(rival, pairs[..turn], left, right, equal) { not outranks(rival, pair) }
    }
  }
}

// No match of `size` tokens or more is still available.
pub spec fn none_left<T: Exact>(
  size: Int,
  taken: [Pair],
  left: [T],
  right: [T],
  equal: fn(T, T) -> Bool,
) -> Bool {
  every pair: Pair {
    if is_available(pair, taken, left, right, equal) { pair.size < size }
  }
}

// The pair's blocks are equal, and have no token of a pair that's been taken.
pub spec fn is_available<T: Exact>(
  pair: Pair,
  taken: [Pair],
  left: [T],
  right: [T],
  equal: fn(T, T) -> Bool,
) -> Bool {
  pair.is_match(left, right, equal) and every other in taken { pair.is_apart_from(other) }
}

// The longer match wins, then the first on the left, and then the first on the right.
pub spec fn outranks(a: Pair, b: Pair) -> Bool {
  if a.size != b.size { return a.size > b.size }
  if a.left != b.left { return a.left < b.left }
  a.right < b.right
}
