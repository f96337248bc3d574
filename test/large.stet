// Runs inputs that are too large for brute force, and are built so that their answers are known.
import splitmix
import tiling { Pair }

data WrongPairs { input: Text, hash: Hash }

fn main() {
  check_reversed_passages(1_000_000)
  check_repeated_phrase(300_000)
  check_runs_of_every_length(400)
}

fn check(input: Str, left: [Int], right: [Int], min_length: Int, expected: [Pair], hash: Hash) {
  found = tiling.tile(left, right, min_length, (a, b) => a == b, token => hash.of(u64.wrap(token)))
  if found.pairs != expected { fail WrongPairs { input, hash } }
}

type Hash = perfect | four_bits | one_bit | repeating | zero_as_one

fn Hash.of(self, token: u64) -> u64 {
  match self {
    :perfect => token
    :four_bits => splitmix.mix(token) % 16
    :one_bit => splitmix.mix(token) % 2
    :repeating => token % 250_000  // Among a million tokens, each passage has three false matches.
    :zero_as_one => max(token, 1)
  }
}

// Distinct tokens are cut into passages of 1 to 500, which the right has in the opposite order.
fn check_reversed_passages(total: Size) {
  var passages = List<Pair>(), at = 0
  while at < total {
    size = min(passages.size % 500 + 1, total - at)
    passages.push(Pair { left: at, right: total - at - size, size })
    at += size
  }

  left = List.filled_by(total, position => position)
  var right = List<Int>()
  for passage in reverse passages {
    right.extend(left[passage.left..passage.left + passage.size])
  }

  expected = passages.filter(pair => pair.size >= 5).sorted_by(pair => (-pair.size, pair.left))
  for hash in [Hash.perfect, :four_bits, :repeating] {
    check("reversed passages", left, right, 5, expected, hash)
  }

  long_pairs = expected.filter(pair => pair.size >= 300)
  check("long reversed passages", left, right, 300, long_pairs, :one_bit)
}

// Each copy of the phrase matches every copy on the other side, so there's neither the time nor the
// memory to list all of the matches.
fn check_repeated_phrase(copies: Size) {
  left = List.filled_by(3 * copies, at => [0, 1, 2][at % 3])
  right = List.filled_by(3 * copies, at => [0, 1, 3][at % 3])
  expected = List.filled_by(copies, index => Pair { left: 3 * index, right: 3 * index, size: 2 })
  for hash in [Hash.perfect, :zero_as_one] {
    check("a repeated phrase", left, right, 2, expected, hash)
  }
}

// The right has a run of zeros of each length. The left is all zeros, and is used up from its
// start.
fn check_runs_of_every_length(longest: Size) {
  var right = List<Int>(), starts = List<Int>()
  for size in 1..=longest {
    starts.push(right.size)
    right.grow_by(size, 0)
    right.push(1)
  }

  var expected = List<Pair>(), used = 0
  for size in reverse 1..longest + 1 {
    expected.push(Pair { left: used, right: starts[size - 1], size })
    used += size
  }

  check("runs of every length", List.filled(used, 0), right, 1, expected, :perfect)
}
