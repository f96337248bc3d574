// Puts the pairs in order of position.
import ./board { Pair }

// The pairs are in left order, and ranks[at] is how many come before pairs[at] on the right.
pub type Layout { pub readonly pairs: List<Pair>, pub readonly ranks: List<Size> }

pub fn Layout.new(unordered: [Pair]) -> Layout {
  var pairs = copy unordered
  pairs.sort_by_int(pair => pair.left)

  var by_right = List.filled_by(pairs.size, at => at)
  by_right.sort_by_int(at => pairs[at].right)

  var ranks = List<Size>.filled(pairs.size, 0)
  for rank, at in by_right { ranks[at] = rank }
  Layout { pairs, ranks }
}
