// Compares the package with brute force on thousands of tokens, which takes an optimized build.
import random
import tiling { Pair }

data WrongPairs { seed: Int, hash_mask: u64 }
data TooFewPairs { seed: Int }

const kinds_of_token = [2, 4, 1000]
const minimums = [1, 5, 8, 20, 65, 150]

fn main() {
  for seed in 0..kinds_of_token.size * minimums.size {
    check(seed, 3000, [u64.max_value(), 3, 1])
    check(seed, 600, [0])  // A constant hash is far slower.
  }
}

// Each mask keeps some of a token's bits as its hash.
fn check(seed: Int, size: Int, hash_masks: [u64]) {
  var rng = random.new(u64(seed))
  kinds = kinds_of_token[seed % kinds_of_token.size]
  min_length = minimums[seed / kinds_of_token.size]
  left = with_repeats(size, kinds, edit rng)
  right = rearranged(left, min_length, edit rng)
  expected = brute_force(left, right, min_length)
  if expected.size < 2 { fail TooFewPairs { seed } }

  for hash_mask in hash_masks {
    found = tiling.tile(left, right, min_length, (a, b) => a == b, token => u64(token) & hash_mask)
    if found.pairs != expected { fail WrongPairs { seed, hash_mask } }
  }
}

// Returns random tokens with some stretches that repeat earlier ones, so that long matches tie. A
// stretch that starts just after its original repeats itself, as a loop does.
fn with_repeats(size: Int, kinds: Int, edit rng: random.Rng) -> List<Int> {
  var tokens = List<Int>()
  while tokens.size < size {
    for _ in 0..rng.between(1, 200) { tokens.push(rng.below(kinds)) }
    distance = 1 + rng.below(min(tokens.size, 1 << rng.below(13)))
    for _ in 0..rng.below(1 << rng.below(9)) { tokens.push(tokens[tokens.size - distance]) }
  }

  tokens
}

// Returns passages of the source. Half of them are within a token of the minimum length.
fn rearranged(source: [Int], min_length: Int, edit rng: random.Rng) -> List<Int> {
  var copied = List<Int>()
  while copied.size < source.size {
    for size in [
      min_length + rng.between(-1, 1),
      rng.below(1 + (source.size >> rng.between(3, 10))),
    ] {
      copied.extend(source[rng.below(source.size)..].first_items(size))
    }
  }

  copied
}

// Takes the longest match again and again. Like tests/model.tests, it calls nothing in the package,
// and has to stay that way. It's quicker, since it only measures each run once for each pair.
fn brute_force(left: [Int], right: [Int], min_length: Int) -> List<Pair> {
  var left_used = List.filled(left.size, false), right_used = List.filled(right.size, false)
  var pairs = List<Pair>()
  loop {
    // While i is being looked at, runs[j] becomes the length of the match that starts at i and j.
    var best = Pair { left: 0, right: 0, size: 0 }, runs = List.filled(right.size + 1, 0)
    for i in reverse 0..left.size {
      if left_used[i] {
        runs.fill(0)
        continue
      }

      for j in 0..right.size {
        size = if left[i] == right[j] and not right_used[j] { runs[j + 1] + 1 } else { 0 }
        runs[j] = size
        if size > best.size or (size == best.size and (i, j) < (best.left, best.right)) {
          best = Pair { left: i, right: j, size }
        }
      }
    }

    if best.size < min_length { return pairs }
    left_used[best.left..best.left + best.size].fill(true)
    right_used[best.right..best.right + best.size].fill(true)
    pairs.push(best)
  }
}
