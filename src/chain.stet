// Finds the pairs that stayed. A chain is a set of pairs that come in the same order on both sides,
// and its weight is the number of tokens that it has on a side.
import ./layout { Layout }
import ./peaks { Peaks }

// Says for each pair whether it's in the heaviest chain. Of chains that tie, the winner is the one
// that has the first pair on the left where they differ.
pub fn heaviest(layout: Layout) -> List<Bool> {
  weights = weights_from(layout)

  // Taking the first pair that makes up the weight is what breaks ties. That pair can't cross the
  // last one taken: it would come before the rest of the chain on both sides, and so weigh more.
  var is_taken = List<Bool>(), missing = weights.max() else 0
  for at, pair in layout.pairs {
    is_next = weights[at] == missing
    is_taken.push(is_next)
    if is_next { missing -= pair.size }
  }

  is_taken
}

// Returns, for each pair, the weight of the heaviest chain that starts with it.
fn weights_from(layout: Layout) -> List<Int> {
  var weights = List.filled(layout.pairs.size, 0), by_rank = Peaks.new(layout.pairs.size)
  for at, pair in reverse layout.pairs {
    rank = layout.ranks[at]
    weights[at] = pair.size + by_rank.highest_from(rank + 1)
    by_rank.raise(rank, weights[at])
  }

  weights
}
