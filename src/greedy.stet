// What greedy tiling means, for the claims to use. Nothing here knows of hashes, or of the search.
import ../tiling { Pair }
import ./board

// When each pair was taken, no match that was still available outranked it.
pub spec fn are_best_first<T: Exact>(
  pairs: [Pair],
  left: [T],
  right: [T],
  equal: fn(T, T) -> Bool,
) -> Bool {
  every turn, pair in pairs {
    every rival: Pair {
      if is_available(rival, pairs[..turn], left, right, equal) { not outranks(rival, pair) }
    }
  }
}

// No match of `size` tokens or more is still available.
pub spec fn none_left<T: Exact>(
  size: Int,
  taken: [Pair],
  left: [T],
  right: [T],
  equal: fn(T, T) -> Bool,
) -> Bool {
  every pair: Pair {
    if is_available(pair, taken, left, right, equal) { pair.size < size }
  }
}

// The pair's blocks are equal, and have no token of a pair that's been taken.
pub spec fn is_available<T: Exact>(
  pair: Pair,
  taken: [Pair],
  left: [T],
  right: [T],
  equal: fn(T, T) -> Bool,
) -> Bool {
  pair.is_match(left, right, equal) and every other in taken { pair.is_apart_from(other) }
}

// The longer match wins, then the first on the left, and then the first on the right.
pub spec fn outranks(a: Pair, b: Pair) -> Bool {
  if a.size != b.size { return a.size > b.size }
  if a.left != b.left { return a.left < b.left }
  a.right < b.right
}

// These rules leave no choice, so whatever meets them has the pairs of brute force, in its order.
pub proof fn has_one_answer<T: Exact>(
  a: [Pair],
  b: [Pair],
  left: [T],
  right: [T],
  min_length: Int,
  equal: fn(T, T) -> Bool,
) {
  require is_answer(a, left, right, min_length, equal), is_answer(b, left, right, min_length, equal)
  claim a == b

  turns = min(a.size, b.size)
  start_alike(turns, a, b, left, right, min_length, equal)
}

proof fn start_alike<T: Exact>(
  turns: Int,
  a: [Pair],
  b: [Pair],
  left: [T],
  right: [T],
  min_length: Int,
  equal: fn(T, T) -> Bool,
) {
  require is_answer(a, left, right, min_length, equal), is_answer(b, left, right, min_length, equal)
  require 0 <= turns <= min(a.size, b.size)
  decreases turns
  claim a[..turns] == b[..turns]

  // Each answer's latest pair was available to the other, so neither outranks the other.
  if turns > 0 {
    turn = turns - 1
    start_alike(turn, a, b, left, right, min_length, equal)
    prove is_available(a[turn], b[..turn], left, right, equal)
    prove is_available(b[turn], a[..turn], left, right, equal)
    prove a[turn] == b[turn]
  }
}

pub spec fn is_answer<T: Exact>(
  pairs: [Pair],
  left: [T],
  right: [T],
  min_length: Int,
  equal: fn(T, T) -> Bool,
) -> Bool {
  (every pair in pairs {
    pair.size >= min_length and pair.is_match(left, right, equal)
  })
    and board.are_disjoint(pairs)
    and are_best_first(pairs, left, right, equal)
    and none_left(min_length, pairs, left, right, equal)
}
