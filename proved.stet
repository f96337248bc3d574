// Rules that compare two calls of tile, or are about how it calls the functions that it's given.
import ./src/greedy
import ./src/spans
import ./tiling { MinLength, Tiling, is_valid_hash, tile }

// Any two hashes give the same answer, however often they collide.
pub fn hash_changes_no_answer<T>(
  left: [T],
  right: [T],
  min_length: MinLength,
  equal: pure fn(T, T) -> Bool,
  one_hash: pure fn(T) -> u64,
  other_hash: pure fn(T) -> u64,
) -> Bool {
  claim if is_valid_hash(left, right, equal, one_hash)
      and is_valid_hash(left, right, equal, other_hash) {
    result
  }

  one = tile(left, right, min_length, equal, one_hash)
  other = tile(left, right, min_length, equal, other_hash)
  proof if is_valid_hash(left, right, equal, one_hash)
      and is_valid_hash(left, right, equal, other_hash) {
    greedy.has_one_answer(one.pairs, other.pairs, left, right, min_length, equal)
    spans.same_if_same_tokens(one.left_unmatched, other.left_unmatched, left.size)
    spans.same_if_same_tokens(one.right_unmatched, other.right_unmatched, right.size)
  }

  one == other
}

// A claim can't name the calls of a parameter, so this passes them through functions that it can.
pub fn watch_calls(
  left: [Int],
  right: [Int],
  min_length: MinLength,
  equal: pure fn(Int, Int) -> Bool,
  hash: pure fn(Int) -> u64,
) -> Tiling {
  // Each token is hashed once.
  claim call_hash.calls.size == left.size + right.size
  claim before call_hash(token, _) { (left + right).get(call_hash.calls.size) == token }

  // The left token is always the first argument of equal.
  claim before call_equal(a, b, _) { left.has(a) and right.has(b) }

  tile(left, right, min_length, (a, b) => call_equal(a, b, equal), token => call_hash(token, hash))
}

fn call_equal(a: Int, b: Int, equal: pure fn(Int, Int) -> Bool) -> Bool { equal(a, b) }

fn call_hash(token: Int, hash: pure fn(Int) -> u64) -> u64 { hash(token) }
