// Why the weights are those of the heaviest chains.
part of chain

// The pair's weight is its size, plus the greatest weight of a pair that it precedes.
spec fn is_weighed(at: Int, pairs: [Pair], weights: [Int]) -> Bool {
  if not (0 <= at < pairs.size and weights.size == pairs.size) { return false }
  rest = weights[at] - pairs[at].size
  rest >= 0
    and (every next in at + 1..pairs.size {
      if pairs[at].precedes(pairs[next]) { weights[next] <= rest }
    })
    and (rest == 0 or any next in at + 1..pairs.size {
      pairs[at].precedes(pairs[next]) and weights[next] == rest
    })
}

proof fn weighs_at_most(chain: [Pair], first: Int, layout: Layout, weights: [Int]) {
  require every at in 0..layout.pairs.size { is_weighed(at, layout.pairs, weights) }
  require is_chain_of(chain, layout.pairs), chain.size > 0
  require 0 <= first < layout.pairs.size, layout.pairs[first] == chain[0]
  decreases chain.size
  claim weight(chain) <= weights[first]

  if chain.size > 1 and layout.pairs.find_where(pair => pair == chain[1]) is some(second) {
    weighs_at_most(chain[1..], second, layout, weights)
  }
}

// A rival has agreed with the pairs taken before `at`, and `rest` is what's left of it. Its next
// pair makes up the missing weight, so that pair is taken unless an earlier one is.
proof fn differs_first_at_taken(
  rest: [Pair],
  at: Int,
  most: Int,
  layout: Layout,
  weights: [Int],
  is_taken: [Bool],
) {
  spec pairs = layout.pairs

  require 0 <= at <= pairs.size, is_taken.size == pairs.size, weights.size == pairs.size
  require every i in 0..pairs.size { is_weighed(i, pairs, weights) }
  require every i in 0..pairs.size {
    is_taken[i] == (weights[i] == most - weight(marked(pairs, is_taken[..i])))
  }

  require is_chain_of(rest, pairs), weight(rest) == most - weight(marked(pairs, is_taken[..at]))
  require every i, pair in pairs {
    if rest.has(pair) { i >= at and weights[i] <= weight(rest) }
  }

  decreases pairs.size - at

  claim every i, theirs in pairs {
    if rest.has(theirs) and not is_taken[i] {
      any ours in at..i { is_taken[ours] and not rest.has(pairs[ours]) }
    }
  }

  if at < pairs.size {
    if rest.has(pairs[at]) {
      weighs_at_most(rest, at, layout, weights)

      differs_first_at_taken(rest[1..], at + 1, most, layout, weights, is_taken)
    } else if not is_taken[at] {
      differs_first_at_taken(rest, at + 1, most, layout, weights, is_taken)
    }
  }
}
