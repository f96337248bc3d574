// Finds the sizes at which there are matches, from the longest down.
//
// It's a binary search on the size that keeps what it learns. Each level of a stack holds the
// regions that survived a sieve at some size, and the next level sifts only those, at a larger
// one. So a passage is looked at only a few times, however many other sizes get a round. Once
// fingerprints have collided, each level is also confirmed with `equal`.
//
// This is how the modules fit together. `tile` asks the search for a round, plays it, and repeats.
//
//   search          picks the sizes to try, and makes a round at the largest that may have a match
//     sieve         drops the windows whose fingerprint only one side has
//     confirmation  drops left windows that match in fingerprint only, by using a sweep
//   play            goes down a round's rows, and puts each one's first match on the board
//     sweep         finds a row's first match, among the columns with its fingerprint
//       mismatches  compares two blocks, and looks first at tokens that have differed before
//       diagonals   uses those mismatches to skip the later rows that can't match either
//
// A window is a block of tokens with its fingerprint (windows, rolling). A sequence gives its
// unpaired windows (sequences), inside the regions where a match could still be (regions). A round
// has the left ones as its rows, and the right ones as its columns (rounds). Until fingerprints
// collide, the first free column that a sweep tries is a match, and nothing needs confirming.
import ../tiling { Pair }
import ./board { Board }
import ./confirmation { confirm }
import ./mismatches { Mismatches }
import ./regions { Regions }
import ./rolling { Prefixes }
import ./rounds { Round }
import ./sequences { Sequence }
import ./sieve { sift }

// No match that's left is longer than `longest`.
pub type Search {
  pub readonly left: Prefixes,
  pub readonly right: Prefixes,
  levels: List<Level>,
  pub readonly min_length: Int,
  pub readonly longest: Size,
}
  claim every level in @levels { @min_length <= level.regions.size <= @longest }
  claim are_rising(@levels)
  claim every level in @levels { level.regions.fit(@left.hashes.size, @right.hashes.size) }
  claim every depth, level in @levels { depth < level.regions.size }
  claim if @levels.first() is some(level) {
    level.regions.size == @min_length
  } else {
    @longest < @min_length
  }

// `stage` is how far the regions had been narrowed when the board had `pair_count` pairs.
type Level { regions: Regions, stage: Stage, pair_count: Size }

type Stage = stale | sifted | confirmed

// Only the claim uses `equal`.
pub fn Search.new<T>(
  left: [T],
  right: [T],
  min_length: Int,
  equal: pure fn(T, T) -> Bool,
  hash: pure fn(T) -> u64,
) -> Search {
  require min_length >= 1
  claim result.min_length == min_length and result.longest == min(left.size, right.size)
  claim result.left.are_of(left, hash) and result.right.are_of(right, hash)
  claim every board: Board { result.misses_nothing(board, left, right, equal) }

  longest = min(left.size, right.size)
  var levels = List<Level>()
  if min_length <= longest {
    whole = Regions.whole(min_length, left.size, right.size)
    levels.push(Level { regions: whole, stage: :stale, pair_count: 0 })
  }

  Search {
    left: Prefixes.of(left, hash),
    right: Prefixes.of(right, hash),
    levels,
    min_length,
    longest,
  }
}

// Returns the round for the largest size that may have a match, or none if no size does. Each round
// has to be played on the board before the next one is asked for.
pub fn Search.next_round<T>(
  edit self,
  board: Board,
  edit mismatches: Mismatches,
  left: [T],
  right: [T],
  equal: pure fn(T, T) -> Bool,
) -> Round? {
  spec missed_nothing = (old self).misses_nothing(board, left, right, equal)

  require board.left_paired.size == left.size, board.right_paired.size == right.size
  require @left.size() == left.size, @right.size() == right.size
  claim @min_length == old @min_length
    and identical(@left, old @left)
    and identical(@right, old @right)
  claim if result is some(round) { round.size >= @min_length and @longest < old @longest }
  claim if result is some(round) {
    round.is_in_order() and round.fits(left.size, right.size) and @longest == round.size - 1
  } else {
    @longest < @min_length
  }

  // It only passes over sizes that have no match, and a round has all of those of its size.
  claim if missed_nothing {
    @misses_nothing(board, left, right, equal) and every pair: Pair {
      if @longest < pair.size <= old @longest
          and @is_true_candidate(pair, board, left, right, equal) {
        result is some(round) and round.proposes(pair)
      }
    }
  }

  left_sequence = Sequence { prefixes: @left, is_paired: board.left_paired }
  right_sequence = Sequence { prefixes: @right, is_paired: board.right_paired }
  pair_count = board.pairs.size
  while @levels.pop() is some(popped) {
    // Each pass either lowers the limit or adds a level that's closer to it.
    decreases (@longest, @longest - (@levels.last()?.regions.size else 0))
    invariant @longest <= old @longest
    invariant if missed_nothing {
      all_miss_nothing(@levels, left_sequence, right_sequence, left, right, equal)
        and every pair: Pair {
          if @longest < pair.size <= old @longest {
            not sequences.is_true_candidate(pair, left_sequence, right_sequence, left, right, equal)
          }
        }
    }

    level = popped.refreshed(
      pair_count,
      left_sequence,
      right_sequence,
      edit mismatches,
      left,
      right,
      equal,
    )
    size = level.regions.size
    @longest = min(@longest, level.regions.longest_possible())
    if @longest == size {
      @longest -= 1
      return Round.of(level.regions, left_sequence, right_sequence)
    }

    if @longest > size {
      longer = sift(level.regions, size_between(size, @longest), left_sequence, right_sequence)
      @levels.push(level)
      @levels.push(Level { regions: longer, stage: :sifted, pair_count })
    }
  }

  none
}

// Narrows the level for a board that has `pair_count` pairs, without repeating what's been done.
inline fn Level.refreshed<T>(
  take self,
  pair_count: Size,
  left_sequence: Sequence,
  right_sequence: Sequence,
  edit mismatches: Mismatches,
  left: [T],
  right: [T],
  equal: pure fn(T, T) -> Bool,
) -> Level {
  // A new pair may have taken the only real match, so it undoes confirming as well as sifting.
  var stage = if @pair_count == pair_count { @stage } else { Stage.stale }
  var regions = take @regions
  if stage == :stale {
    regions = sift(regions, regions.size, left_sequence, right_sequence)
    stage = :sifted
  }

  // Confirming is much slower than sifting, so it waits until the fingerprints have been wrong.
  if stage == :sifted and mismatches.any_found {
    // allow(slow-guard): Checking that the regions fit is far quicker than confirming them.
    regions = confirm(regions, left_sequence, right_sequence, edit mismatches, left, right, equal)
    stage = :confirmed
  }

  Level { regions, stage, pair_count }
}

// Returns the geometric mean, rounded up, which finds a match's order of magnitude in fewer steps
// than the midpoint would.
fn size_between(low: Size, high: Size) -> Size {
  require 0 < low < high
  claim low < result <= high

  mean = (F64(low) * F64(high)).sqrt()
  mean.ceil().to_int_clamped(low + 1, high)
}

// The claims are written in terms of these definitions.

pub spec fn Search.is_candidate(self, pair: Pair, board: Board) -> Bool {
  sequences.is_candidate(pair, @left_sequence(board), @right_sequence(board))
}

pub spec fn Search.is_true_candidate<T: Exact>(
  self,
  pair: Pair,
  board: Board,
  left: [T],
  right: [T],
  equal: fn(T, T) -> Bool,
) -> Bool {
  sequences.is_true_candidate(
    pair,
    @left_sequence(board),
    @right_sequence(board),
    left,
    right,
    equal,
  )
}

pub spec fn Search.misses_nothing<T: Exact>(
  self,
  board: Board,
  left: [T],
  right: [T],
  equal: fn(T, T) -> Bool,
) -> Bool {
  all_miss_nothing(@levels, @left_sequence(board), @right_sequence(board), left, right, equal)
}

// Pairing more tokens makes no new candidates.
pub proof fn Search.still_misses_nothing<T: Exact>(
  self,
  before: Board,
  after: Board,
  left: [T],
  right: [T],
  equal: fn(T, T) -> Bool,
) {
  require @misses_nothing(before, left, right, equal), after.extends(before)
  claim @misses_nothing(after, left, right, equal)

  prove every pair: Pair {
    if @is_candidate(pair, after) { @is_candidate(pair, before) }
  }
}

spec fn Search.left_sequence(self, board: Board) -> Sequence {
  Sequence { prefixes: @left, is_paired: board.left_paired }
}

spec fn Search.right_sequence(self, board: Board) -> Sequence {
  Sequence { prefixes: @right, is_paired: board.right_paired }
}

// Each level holds all of the true candidates that reach its size.
spec fn all_miss_nothing<T: Exact>(
  levels: [Level],
  left_sequence: Sequence,
  right_sequence: Sequence,
  left: [T],
  right: [T],
  equal: fn(T, T) -> Bool,
) -> Bool {
  every level in levels {
    every pair: Pair {
      if pair.size >= level.regions.size
          and sequences.is_true_candidate(pair, left_sequence, right_sequence, left, right, equal) {
        level.regions.hold(pair)
      }
    }
  }
}

spec fn are_rising(levels: [Level]) -> Bool {
  every upper in 0..levels.size {
    every lower in 0..upper { levels[lower].regions.size < levels[upper].regions.size }
  }
}
