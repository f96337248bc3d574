// The record of what has been paired so far. A search only proposes pairs. This module decides
// whether they're sound, so no slip in a search can pair tokens that differ, or pair one twice.
import ../tiling { Pair }

pub type Board {
  pub readonly pairs: List<Pair>,
  pub readonly left_paired: List<Bool>,
  pub readonly right_paired: List<Bool>,
}
  claim every pair in @pairs { pair.fits(@left_paired.size, @right_paired.size) }
  claim are_disjoint(@pairs)
  claim every at, is_paired in @left_paired {
    is_paired == any pair in @pairs { pair.has_left(at) }
  }
  claim every at, is_paired in @right_paired {
    is_paired == any pair in @pairs { pair.has_right(at) }
  }
  claim @left_paired.count(is_paired => is_paired) == @pairs.sum(pair => pair.size)
  claim @right_paired.count(is_paired => is_paired) == @pairs.sum(pair => pair.size)

pub fn Board.new(left_size: Size, right_size: Size) -> Board {
  claim result.pairs.is_empty()
  claim result.left_paired.size == left_size and result.right_paired.size == right_size

  Board {
    pairs: [],
    left_paired: List.filled(left_size, false),
    right_paired: List.filled(right_size, false),
  }
}

// Adds the pair if all of its tokens are unpaired and its blocks are equal, and says whether it
// did.
pub fn Board.try_add<T>(
  edit self,
  pair: Pair,
  left: [T],
  right: [T],
  equal: pure fn(T, T) -> Bool,
) -> Bool {
  require left.size == @left_paired.size, right.size == @right_paired.size
  require pair.left + pair.size <= left.size, pair.right + pair.size <= right.size
  require pair.size > 0
  claim @pairs == if result { old @pairs + [pair] } else { old @pairs }
  claim @left_paired.size == left.size and @right_paired.size == right.size
  claim result == every offset in 0..pair.size {
    not (old @left_paired)[pair.left + offset]
      and not (old @right_paired)[pair.right + offset]
      and equal(left[pair.left + offset], right[pair.right + offset])
  }

  for offset in 0..pair.size {
    if @left_paired[pair.left + offset] or @right_paired[pair.right + offset] { return false }
    if not equal(left[pair.left + offset], right[pair.right + offset]) { return false }
  }

  // Two blocks that overlap share the first token of the one that starts later.
  prove every other in @pairs { pair.is_apart_from(other) } by {
    prove @left_paired[other.left] and not @left_paired[pair.left]
    prove @right_paired[other.right] and not @right_paired[pair.right]
  }

  @left_paired[pair.left..pair.left + pair.size].fill(true)
  @right_paired[pair.right..pair.right + pair.size].fill(true)
  @pairs.push(pair)
  true
}

// The claims are written in terms of these definitions.

pub spec fn are_disjoint(pairs: [Pair]) -> Bool {
  every later in 0..pairs.size {
    every earlier in 0..later { pairs[later].is_apart_from(pairs[earlier]) }
  }
}

// The board is for the same sequences as the earlier one, and has only had pairs added since.
pub spec fn Board.extends(self, earlier: Board) -> Bool {
  @left_paired.size == earlier.left_paired.size
    and @right_paired.size == earlier.right_paired.size
    and earlier.pairs.is_prefix_of(@pairs)
}
