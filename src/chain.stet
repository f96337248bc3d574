// Finds the pairs that stayed. A chain is a set of pairs that come in the same order on both sides,
// and its weight is the number of tokens that it has on a side.
import ../tiling { Pair }
import ./layout { Layout }
import ./peaks { Peaks }

part proofs/chain

// Says for each pair whether it's in the heaviest chain. Of chains that tie, the winner is the one
// that has the first pair on the left where they differ.
pub fn heaviest(layout: Layout) -> List<Bool> {
  claim result.size == layout.pairs.size
  claim is_heaviest(marked(layout.pairs, result), layout.pairs)
  claim wins_ties(marked(layout.pairs, result), layout.pairs)

  weights = weights_from(layout)
  spec pairs = layout.pairs

  // Taking the first pair that makes up the weight is what breaks ties. That pair can't cross the
  // last one taken: it would come before the rest of the chain on both sides, and so weigh more.
  var is_taken = List<Bool>(), missing = weights.max() else 0
  spec most = missing
  for at, pair in layout.pairs {
    invariant is_taken.size == at
    invariant every done in 0..at {
      is_taken[done] == (weights[done] == most - weight(marked(pairs, is_taken[..done])))
    }

    invariant every done in 0..pairs.size {
      marked(pairs, is_taken).has(pairs[done]) == (done < at and is_taken[done])
    }

    invariant is_chain_of(marked(pairs, is_taken), pairs)
      and weight(marked(pairs, is_taken)) + missing == most
    invariant every one in marked(pairs, is_taken) {
      every later in at..pairs.size { one.left + one.size <= pairs[later].left }
    }

    invariant missing == 0 or any next in at..pairs.size {
      weights[next] == missing
        and every one in marked(pairs, is_taken) { one.precedes(pairs[next]) }
    }

    spec taken = marked(pairs, is_taken)
    is_next = weights[at] == missing
    prove if is_next {
      every one in taken { one.precedes(pair) }
    }

    is_taken.push(is_next)
    prove marked(pairs, is_taken) == if is_next { taken + [pair] } else { taken }
    if is_next { missing -= pair.size }
  }

  prove every rival: List<Pair> {
    if is_chain_of(rival, pairs) { weight(rival) <= most }
  } by {
    if not rival.is_empty() and pairs.find_where(pair => pair == rival[0]) is some(first) {
      weighs_at_most(rival, first, layout, weights)
    }
  }

  prove every rival: List<Pair> {
    if is_chain_of(rival, pairs) and weight(rival) == most { beats(marked(pairs, is_taken), rival) }
  } by {
    differs_first_at_taken(rival, 0, most, layout, weights, is_taken)
  }

  is_taken
}

// Returns, for each pair, the weight of the heaviest chain that starts with it.
fn weights_from(layout: Layout) -> List<Int> {
  claim result.size == layout.pairs.size
  claim every at in 0..result.size { is_weighed(at, layout.pairs, result) }

  spec pairs = layout.pairs
  var weights = List.filled(layout.pairs.size, 0), by_rank = Peaks.new(layout.pairs.size)
  for at, pair in reverse layout.pairs {
    // The pairs after this one have their weights, and by_rank has those and no others.
    invariant every done in at..pairs.size { is_weighed(done, pairs, weights) }
    invariant every done in at..pairs.size { pairs[done].left + weights[done] <= 1 << 57 }
    invariant every done in at..pairs.size { by_rank.heights[layout.ranks[done]] == weights[done] }
    invariant every rank in 0..pairs.size {
      by_rank.heights[rank] == 0 or any done in at..pairs.size { layout.ranks[done] == rank }
    }

    rank = layout.ranks[at]
    weights[at] = pair.size + by_rank.highest_from(rank + 1)
    by_rank.raise(rank, weights[at])
  }

  weights
}

// The claims are written in terms of these definitions.

// Returns the pairs whose mark is true.
pub spec fn marked(pairs: [Pair], marks: [Bool]) -> [Pair] {
  is_marked = marks.last() else return []
  at = marks.size - 1
  marked(pairs, marks[..at]) + if is_marked and at < pairs.size { [pairs[at]] } else { [] }
}

pub spec fn weight(chain: [Pair]) -> Int { chain.sum(pair => pair.size) }

pub spec fn is_in_order(chain: [Pair]) -> Bool {
  every later in 0..chain.size {
    every earlier in 0..later { chain[earlier].precedes(chain[later]) }
  }
}

pub spec fn is_chain_of(chain: [Pair], pairs: [Pair]) -> Bool {
  is_in_order(chain) and every pair in chain { pairs.has(pair) }
}

pub spec fn is_heaviest(chain: [Pair], pairs: [Pair]) -> Bool {
  is_chain_of(chain, pairs) and every rival: List<Pair> {
    if is_chain_of(rival, pairs) { weight(rival) <= weight(chain) }
  }
}

pub spec fn wins_ties(chain: [Pair], pairs: [Pair]) -> Bool {
  every rival: List<Pair> {
    if is_chain_of(rival, pairs) and weight(rival) == weight(chain) { beats(chain, rival) }
  }
}

// The first pair on the left that only one of the two has isn't the rival's.
spec fn beats(chain: [Pair], rival: [Pair]) -> Bool {
  every theirs in rival {
    chain.has(theirs) or any ours in chain { ours.left < theirs.left and not rival.has(ours) }
  }
}
