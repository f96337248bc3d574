// Pairs the passages that two token sequences share, wherever they have moved.

pub module

import ./src/board { Board }

pub type Pair = board.Pair

// The fewest tokens that count as a shared passage.
pub type MinLength = Int where it >= 1

// Takes the longest run of unpaired tokens that the two sequences share, again and again, until
// none reaches min_length. A tie goes to the run that starts first in left, and then to the one
// that starts first in right.
pub fn tile<T>(
  left: [T],
  right: [T],
  min_length: MinLength,
  equal: pure fn(T, T) -> Bool,
) -> List<Pair> {
  var paired = Board.new(left.size, right.size)
  for size in reverse min_length..min(left.size, right.size) + 1 {
    for left_start in 0..=left.size - size {
      for right_start in 0..=right.size - size {
        _ = paired.try_add(Pair { left: left_start, right: right_start, size }, left, right, equal)
      }
    }
  }

  paired.pairs
}
