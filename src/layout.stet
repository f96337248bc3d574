// Puts the pairs in order of position.
import ../tiling { Pair }
import ./board
import ./sides { Side }

part proofs/layout

// The pairs are in left order, and ranks[at] is how many come before pairs[at] on the right.
// by_right[rank] gives that `at` back. The sizes are those of the two sequences.
pub type Layout {
  pub readonly pairs: List<Pair>,
  pub readonly ranks: List<Size>,
  pub readonly by_right: List<Size>,
  pub readonly left_size: Size,
  pub readonly right_size: Size,
}
  claim @ranks.size == @pairs.size and every rank in @ranks { rank < @pairs.size }
  claim @by_right.size == @pairs.size
    and every rank, at in @by_right { at < @pairs.size and @ranks[at] == rank }
  claim every at, rank in @ranks { @by_right[rank] == at }
  claim every pair in @pairs { pair.fits(@left_size, @right_size) }
  claim every later, pair in @pairs {
    every earlier in 0..later { @pairs[earlier].left + @pairs[earlier].size <= pair.left }
  }
  claim every i, one in @pairs {
    every j, other in @pairs {
      (i == j or @ranks[i] != @ranks[j])
        and (@ranks[i] < @ranks[j]) == (one.right + one.size <= other.right)
    }
  }

pub fn Layout.new(unordered: [Pair], left_size: Size, right_size: Size) -> Layout {
  proved require board.are_disjoint(unordered)
    and every pair in unordered { pair.fits(left_size, right_size) }
  claim is_permutation(result.pairs, unordered)
  claim result.left_size == left_size and result.right_size == right_size

  var pairs = copy unordered
  pairs.sort_by_int(pair => pair.left)

  var by_right: List<Size> = List.filled_by(pairs.size, at => at)
  by_right.sort_by_int(at => pairs[at].right)

  var ranks = List<Size>.filled(pairs.size, 0)
  for rank, at in by_right {
    invariant ranks.size == pairs.size and every done in 0..rank { ranks[by_right[done]] == done }

    ranks[at] = rank
  }

  prove every at in 0..pairs.size { ranks[at] < pairs.size and by_right[ranks[at]] == at }
  Layout { pairs, ranks, by_right, left_size, right_size }
}

// Returns how many unmatched tokens have exactly `number` pairs before them on that side.
pub inline fn Layout.stretch_size(self, side: Side, number: Size) -> Size {
  require number <= @pairs.size
  claim result == @stretch_end(side, number) - @stretch_start(side, number)

  side_size = if side == :left { @left_size } else { @right_size }
  end = if number < @pairs.size { @block_start(side, number) } else { side_size }
  if number == 0 { return end }
  end - (@block_start(side, number - 1) + @pairs[@index_of(side, number - 1)].size)
}

inline fn Layout.block_start(self, side: Side, rank: Size) -> Size {
  pair = @pairs[@index_of(side, rank)]
  if side == :left { pair.left } else { pair.right }
}

// Returns where in `pairs` the pair is that has this rank on that side.
inline fn Layout.index_of(self, side: Side, rank: Size) -> Size {
  if side == :left { rank } else { @by_right[rank] }
}

// The claims are written in terms of these definitions.

// On each side, stretch number n lies just before the pair whose rank is n. It may be empty.
pub spec fn Layout.stretch_start(self, side: Side, number: Int) -> Int {
  if @pair_ranked(side, number - 1) is some(pair) { side.end_of(pair) } else { 0 }
}

pub spec fn Layout.stretch_end(self, side: Side, number: Int) -> Int {
  if @pair_ranked(side, number) is some(pair) { side.start_of(pair) } else { @size_of(side) }
}

spec fn Layout.pair_ranked(self, side: Side, rank: Int) -> Pair? {
  @pairs.get(if side == :left { rank } else { try @by_right.get(rank) })
}

pub spec fn Layout.rank(self, side: Side, at: Int) -> Int {
  if side == :right and 0 <= at < @ranks.size { @ranks[at] } else { at }
}

pub spec fn Layout.size_of(self, side: Side) -> Int {
  if side == :left { @left_size } else { @right_size }
}
