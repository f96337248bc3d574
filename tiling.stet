// Pairs the passages that two token sequences share, wherever they have moved.

pub module

import ./src/board { Board }
import ./src/search { Search }
import ./src/spans

pub type Pair = board.Pair
pub type Span = spans.Span

// The fewest tokens that count as a shared passage.
pub type MinLength = Int where it >= 1

// The pairs are in the order that they were taken, so the longest is first. The unmatched spans are
// in order of position, and each is as long as it can be.
pub data Tiling { pairs: List<Pair>, left_unmatched: List<Span>, right_unmatched: List<Span> }

// Takes the longest run of unpaired tokens that the two sequences share, again and again, until
// none reaches min_length. A tie goes to the run that starts first in left, and then to the one
// that starts first in right.
//
// Tokens that are equal must have the same hash, or their matches can be missed. Tokens that differ
// may share a hash, which only costs time.
pub fn tile<T>(
  left: [T],
  right: [T],
  min_length: MinLength,
  equal: pure fn(T, T) -> Bool,
  hash: pure fn(T) -> u64,
) -> Tiling {
  // Paired blocks are equal token for token, and long enough.
  claim every pair in result.pairs {
    pair.size >= min_length and pair.is_match(left, right, equal)
  }

  // No token belongs to two pairs.
  claim board.are_disjoint(result.pairs)

  // A token is reported as unmatched exactly when it's in no pair.
  claim spans.are_separate(result.left_unmatched, left.size)
  claim spans.are_separate(result.right_unmatched, right.size)
  claim every at in 0..left.size {
    spans.covers(result.left_unmatched, at) != any pair in result.pairs { pair.has_left(at) }
  }

  claim every at in 0..right.size {
    spans.covers(result.right_unmatched, at) != any pair in result.pairs { pair.has_right(at) }
  }

  // The unpaired tokens hold no common run that reaches the minimum.
  tested claim if every a in left {
    every b in right {
      if equal(a, b) { hash(a) == hash(b) }
    }
  } {
    not result.leaves_a_run(left, right, min_length, equal)
  }

  claim terminates

  var paired = Board.new(left.size, right.size)
  var sizes = Search.new(left, right, min_length, hash)
  while sizes.next_round(paired) is some(round) {
    decreases sizes.longest

    round.play(edit paired, left, right, equal)
  }

  Tiling {
    pairs: paired.pairs,
    left_unmatched: spans.unpaired(paired.left_paired),
    right_unmatched: spans.unpaired(paired.right_paired),
  }
}

// Returns the share of both sequences' tokens that are paired, from 0 to 1. Two empty sequences
// score 1, since neither has anything that the other lacks.
pub fn Tiling.similarity(self) -> F64 {
  paired = 2 * @pairs.sum(pair => pair.size)
  total = paired + token_count(@left_unmatched) + token_count(@right_unmatched)
  if total == 0 { 1.0 } else { F64(paired) / F64(total) }
}

fn token_count(unmatched: [Span]) -> Int { unmatched.sum(span => span.end - span.start) }

spec fn Tiling.leaves_a_run<T: Exact>(
  self,
  left: [T],
  right: [T],
  size: Int,
  equal: fn(T, T) -> Bool,
) -> Bool {
  any left_span in @left_unmatched {
    any right_span in @right_unmatched {
      any i in left_span.start..left_span.end - size + 1 {
        any j in right_span.start..right_span.end - size + 1 {
          every offset in 0..size { equal(left[i + offset], right[j + offset]) }
        }
      }
    }
  }
}
