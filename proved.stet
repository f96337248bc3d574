// Rules that take more than one call to state, or are about how tile calls equal and hash.
import ./src/greedy
import ./src/spans
import ./src/steps
import ./tiling { Gap, Margin, MinLength, Tiling, is_valid_hash, tile }

// Any two hashes give the same answer, however often they collide.
pub fn hash_changes_no_answer<T>(
  left: [T],
  right: [T],
  min_length: MinLength,
  equal: pure fn(T, T) -> Bool,
  one_hash: pure fn(T) -> u64,
  other_hash: pure fn(T) -> u64,
) -> Bool {
  claim if is_valid_hash(left, right, equal, one_hash)
      and is_valid_hash(left, right, equal, other_hash) {
    result
  }

  one = tile(left, right, min_length, equal, one_hash)
  other = tile(left, right, min_length, equal, other_hash)
  proof if is_valid_hash(left, right, equal, one_hash)
      and is_valid_hash(left, right, equal, other_hash) {
    greedy.has_one_answer(one.pairs, other.pairs, left, right, min_length, equal)
    spans.same_if_same_tokens(one.left_unmatched, other.left_unmatched, left.size)
    spans.same_if_same_tokens(one.right_unmatched, other.right_unmatched, right.size)
  }

  one == other
}

// With any two margins, the same pairs stay, and the move with each number has the same pairs.
pub proof fn margin_changes_no_pairs(
  found: Tiling,
  gap: Gap,
  one_margin: Margin,
  other_margin: Margin,
) {
  spec one = found.account(gap, one_margin)
  spec other = found.account(gap, other_margin)

  claim steps.kept_in(one.steps) == steps.kept_in(other.steps)
  claim one.moves.size == other.moves.size and every number, move in one.moves {
    steps.kept_in(move.steps) == steps.kept_in(other.moves[number].steps)
  }
}

pub data Scored { found: Tiling, score: F64 }

// The rules for the score speak of tile's inputs, which a Tiling doesn't keep.
pub fn similarity_of<T>(
  left: [T],
  right: [T],
  min_length: MinLength,
  equal: pure fn(T, T) -> Bool,
  hash: pure fn(T) -> u64,
) -> Scored {
  spec found = result.found
  spec total = left.size + right.size

  // The score is the share of both sides' tokens that are paired.
  claim if total > 0 {
    result.score == F64(2 * found.pairs.sum(pair => pair.size)) / F64(total)
  }

  // It's never out of range or a NaN, and rounding never hides a difference or a shared passage.
  claim 0.0 <= result.score <= 1.0
  claim (result.score == 1.0)
    == (found.left_unmatched.is_empty() and found.right_unmatched.is_empty())
  claim (result.score == 0.0) == (found.pairs.is_empty() and total > 0)

  tiled = tile(left, right, min_length, equal, hash)
  spec paired = 2 * tiled.pairs.sum(pair => pair.size)
  proof if total > 0 { ends_are_exact(paired, total) }
  Scored { found: tiled, score: tiled.similarity() }
}

// A list has at most 2^48 items, which is too few for a share of two lists to round to 0 or 1.
proof fn ends_are_exact(part: Int, whole: Int) {
  require 0 <= part <= whole, 0 < whole <= 1 << 49

  spec share = F64(part) / F64(whole)
  claim if part == 0 { share == 0.0 }
  claim if part > 0 { share > 0.0 }
  claim if part < whole { share < 1.0 }
  claim if part == whole { share == 1.0 }
}

// A claim can't name the calls of a parameter, so this passes them through functions that it can.
pub fn watch_calls(
  left: [Int],
  right: [Int],
  min_length: MinLength,
  equal: pure fn(Int, Int) -> Bool,
  hash: pure fn(Int) -> u64,
) -> Tiling {
  // Each token is hashed once.
  claim call_hash.calls.size == left.size + right.size
  claim before call_hash(token, _) { (left + right).get(call_hash.calls.size) == token }

  // The left token is always the first argument of equal.
  claim before call_equal(a, b, _) { left.has(a) and right.has(b) }

  tile(left, right, min_length, (a, b) => call_equal(a, b, equal), token => call_hash(token, hash))
}

fn call_equal(a: Int, b: Int, equal: pure fn(Int, Int) -> Bool) -> Bool { equal(a, b) }

fn call_hash(token: Int, hash: pure fn(Int) -> u64) -> u64 { hash(token) }

// The other claims are about calls that return, and this says that they all do. The limit is how
// many entries a Map can hold. The package's `inline` functions are marked so for this proof, since
// their indexes and sums are only safe for what their callers pass.
pub fn always_answers(
  left: [Int],
  right: [Int],
  min_length: MinLength,
  equal: pure fn(Int, Int) -> Bool,
  hash: pure fn(Int) -> u64,
) -> F64 {
  require right.size < 1 << 32
  claim never panics
  claim terminates

  tile(left, right, min_length, equal, hash).similarity()
}
