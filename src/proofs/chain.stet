// Why the weights are those of the heaviest chains.
part of chain

// The pair's weight is its size, plus the greatest weight of a pair that it precedes.
spec fn is_weighed(at: Int, pairs: [Pair], weights: [Int]) -> Bool {
  if not (0 <= at < pairs.size and weights.size == pairs.size) { return false }
  rest = weights[at] - pairs[at].size
  rest >= 0
    and (every next in at + 1..pairs.size {
      if pairs[at].precedes(pairs[next]) { weights[next] <= rest }
    })
    and (rest == 0 or any next in at + 1..pairs.size {
      pairs[at].precedes(pairs[next]) and weights[next] == rest
    })
}

proof fn weighs_at_most(chain: [Pair], first: Int, layout: Layout, weights: [Int]) {
  require every at in 0..layout.pairs.size { is_weighed(at, layout.pairs, weights) }
  require is_chain_of(chain, layout.pairs), chain.size > 0
  require 0 <= first < layout.pairs.size, layout.pairs[first] == chain[0]
  decreases chain.size
  claim weight(chain) <= weights[first]

  prove is_weighed(first, layout.pairs, weights)
  prove weight(chain) == chain[0].size + weight(chain[1..])

  if chain.size > 1 and layout.pairs.find_where(pair => pair == chain[1]) is some(second) {
    prove chain[0].precedes(chain[1]) and first < second
    weighs_at_most(chain[1..], second, layout, weights)
  }
}
