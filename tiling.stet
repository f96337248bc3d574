// Pairs the passages that two token sequences share, wherever they have moved.

pub module

import ./src/account
import ./src/board { Board }
import ./src/chain
import ./src/greedy
import ./src/margins
import ./src/mismatches { Mismatches }
import ./src/play
import ./src/search { Search }
import ./src/sides
import ./src/spans
import ./src/steps

part src/answers, src/proofs/tiling

// The fewest tokens that count as a shared passage.
pub type MinLength = Int where it >= 1

// The most unmatched tokens that an edit inside a move may span, on each side.
pub type Gap = Int where it >= 0

// The most unmatched tokens that an edit at a move's end may span, on each side.
pub type Margin = Int where it >= 0

// The pairs are in the order that they were taken, so the longest is first. The unmatched spans are
// in order of position, and each is as long as it can be. Only `tile` can make one.
pub type Tiling {
  pub readonly pairs: List<Pair>,
  pub readonly left_unmatched: List<Span>,
  pub readonly right_unmatched: List<Span>,
}
  claim board.are_disjoint(@pairs)  // No token belongs to two pairs.
  claim every pair in @pairs { pair.fits(@left_size(), @right_size()) }
  claim spans.are_separate(@left_unmatched, @left_size()) and @left_size() <= 1 << 48
  claim spans.are_separate(@right_unmatched, @right_size()) and @right_size() <= 1 << 48

// Takes the longest run of unpaired tokens that the two sequences share, again and again, until
// none reaches min_length. A tie goes to the run that starts first in left, and then to the one
// that starts first in right.
//
// Tokens that are equal must have the same hash, or their matches can be missed. Tokens that differ
// may share a hash, which only costs time.
pub fn tile<T>(
  left: [T],
  right: [T],
  min_length: MinLength,
  equal: pure fn(T, T) -> Bool,
  hash: pure fn(T) -> u64,
) -> Tiling {
  spec is_hash_valid = is_valid_hash(left, right, equal, hash)

  // Paired blocks are equal token for token, and long enough.
  claim every pair in result.pairs {
    pair.size >= min_length and pair.is_match(left, right, equal)
  }

  // A token is reported as unmatched exactly when it's in no pair.
  claim spans.are_separate(result.left_unmatched, left.size)
  claim spans.are_separate(result.right_unmatched, right.size)
  claim every at in 0..left.size {
    spans.covers(result.left_unmatched, at) != any pair in result.pairs { pair.has_left(at) }
  }

  claim every at in 0..right.size {
    spans.covers(result.right_unmatched, at) != any pair in result.pairs { pair.has_right(at) }
  }

  // On each side, the paired and the unmatched tokens add up to all of them.
  claim result.left_size() == left.size and result.right_size() == right.size

  // The unpaired tokens hold no common run that reaches the minimum.
  claim if is_hash_valid { not result.leaves_a_run(left, right, min_length, equal) }

  // Each pair was the longest match that was left, with ties going to the first on the left and
  // then on the right. It only stops when none reaches the minimum.
  claim if is_hash_valid { greedy.are_best_first(result.pairs, left, right, equal) }
  claim if is_hash_valid {
    greedy.none_left(min_length, result.pairs, left, right, equal)
  }

  claim terminates

  // The top of src/search.stet shows how these fit together.
  var board = Board.new(left.size, right.size), mismatches = Mismatches.new()
  var search = Search.new(left, right, min_length, equal, hash)
  proof matches_are_candidates(search, board, left, right, equal, hash)
  while search.next_round(board, edit mismatches, left, right, equal) is some(round) {
    decreases search.longest
    invariant search.left.are_of(left, hash) and search.right.are_of(right, hash)
    invariant search.misses_nothing(board, left, right, equal)
    invariant if is_hash_valid {
      greedy.are_best_first(board.pairs, left, right, equal)
        and greedy.none_left(search.longest + 1, board.pairs, left, right, equal)
        and every pair: Pair {
          if greedy.is_available(pair, board.pairs, left, right, equal) {
            search.is_candidate(pair, board)
          }
        }
    }

    spec before = board
    play.take_matches(round, edit board, edit mismatches, left, right, equal)
    proof search.still_misses_nothing(before, board, left, right, equal)
    proof matches_are_candidates(search, board, left, right, equal, hash)
  }

  found = Tiling {
    pairs: board.pairs,
    left_unmatched: spans.unpaired(board.left_paired),
    right_unmatched: spans.unpaired(board.right_paired),
  }

  proof if is_hash_valid { leaves_no_run(found, left, right, min_length, equal) }
  found
}

// Returns the share of both sequences' tokens that are paired, from 0 to 1. Two empty sequences
// score 1, since neither has anything that the other lacks.
pub inline fn Tiling.similarity(self) -> F64 {
  paired = 2 * @pairs.sum(pair => pair.size)
  total = paired + token_count(@left_unmatched) + token_count(@right_unmatched)
  if total == 0 { 1.0 } else { F64(paired) / F64(total) }
}

// Says what stayed, what moved and what was edited.
//
// Of all sets of pairs that come in the same order on both sides, the one with the most tokens
// stayed. If sets tie, the first pair on the left that only one of them has decides for that set.
// Two of the other pairs are in one move when the second is the next pair after the first on both
// sides, with at most `gap` tokens between them on each.
//
// A move takes the whole stretch of unmatched tokens before its first pair, on both sides, if each
// side has one of at most `margin` tokens, and likewise after its last pair. It takes nothing at an
// end where a move with a lower number has taken either stretch.
pub fn Tiling.account(self, gap: Gap, margin: Margin = 0) -> Account {
  // The steps give every token once and in order, on each side. So do a move's, for its spans.
  claim result.reads_all(@left_size(), @right_size())
  claim result.lists_each_move()

  // The kept pairs are in the same order on both sides, and no such set has more tokens.
  claim chain.is_heaviest(steps.kept_in(result.steps), @pairs)
  claim chain.wins_ties(steps.kept_in(result.steps), @pairs)

  // Every pair is kept once, in the main list or in a move, and nothing else is kept.
  claim is_permutation(steps.kept_in(result.steps) + account.kept_inside(result.moves), @pairs)

  // A move spans its pairs and just what the rule for margins gives it, which at 0 is nothing.
  claim result.obeys_margin(margin, @pairs, @left_size(), @right_size())
  claim if margin == 0 {
    every move in result.moves { move.takes_nothing() }
  }

  claim never panics
  claim terminates

  paired = @pairs.sum(pair => pair.size)
  left_size = paired + token_count(@left_unmatched)
  right_size = paired + token_count(@right_unmatched)
  account.of_pairs(@pairs, left_size, right_size, gap, margin)
}

inline fn token_count(unmatched: [Span]) -> Int { unmatched.sum(span => span.end - span.start) }

// How many tokens each sequence had.
pub spec fn Tiling.left_size(self) -> Int {
  @pairs.sum(pair => pair.size) + spans.total_size(@left_unmatched)
}

pub spec fn Tiling.right_size(self) -> Int {
  @pairs.sum(pair => pair.size) + spans.total_size(@right_unmatched)
}

// Tokens that are equal have the same hash.
pub spec fn is_valid_hash<T: Exact>(
  left: [T],
  right: [T],
  equal: fn(T, T) -> Bool,
  hash: fn(T) -> u64,
) -> Bool {
  every a in left {
    every b in right {
      if equal(a, b) { hash(a) == hash(b) }
    }
  }
}

spec fn Tiling.leaves_a_run<T: Exact>(
  self,
  left: [T],
  right: [T],
  size: Int,
  equal: fn(T, T) -> Bool,
) -> Bool {
  any left_span in @left_unmatched {
    any right_span in @right_unmatched {
      any i in left_span.start..left_span.end - size + 1 {
        any j in right_span.start..right_span.end - size + 1 {
          every offset in 0..size { equal(left[i + offset], right[j + offset]) }
        }
      }
    }
  }
}
