// Puts the pairs in order of position.
import ./board { Pair }

// The pairs are in left order, and ranks[at] is how many come before pairs[at] on the right.
pub type Layout { pub readonly pairs: List<Pair>, pub readonly ranks: List<Size> }
  claim @ranks.size == @pairs.size and every rank in @ranks { rank < @pairs.size }
  claim every pair in @pairs { pair.size > 0 }
  claim every later, pair in @pairs {
    every earlier in 0..later { @pairs[earlier].left + @pairs[earlier].size <= pair.left }
  }
  claim every i, one in @pairs {
    every j, other in @pairs {
      (i == j or @ranks[i] != @ranks[j])
        and (@ranks[i] < @ranks[j]) == (one.right + one.size <= other.right)
    }
  }

pub fn Layout.new(unordered: [Pair]) -> Layout {
  proved require board.are_disjoint(unordered) and every pair in unordered { pair.size > 0 }
  claim is_permutation(result.pairs, unordered)

  var pairs = copy unordered
  pairs.sort_by_int(pair => pair.left)

  var by_right = List.filled_by(pairs.size, at => at)
  by_right.sort_by_int(at => pairs[at].right)

  var ranks = List<Size>.filled(pairs.size, 0)
  for rank, at in by_right {
    invariant ranks.size == pairs.size and every done in 0..rank { ranks[by_right[done]] == done }

    ranks[at] = rank
  }

  prove every at in 0..pairs.size { ranks[at] < pairs.size and by_right[ranks[at]] == at }
  Layout { pairs, ranks }
}
