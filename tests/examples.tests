// Cases that were worked out by hand.
import tiling { MinLength }

// Each pair is given as (left, right, size).
fn pairs_of(left: Str, right: Str, min_length: MinLength) -> List<(Int, Int, Int)> {
  pairs = tiling.tile(left.bytes, right.bytes, min_length, (a, b) => a == b)
  pairs.map(pair => (pair.left, pair.right, pair.size))
}

test "blocks are paired wherever they have moved, longest first" {
  expect pairs_of("abc-defgh-ij", "ij+defgh+abc", 2) == [(4, 3, 5), (0, 9, 3), (10, 0, 2)]
}

test "a match of exactly the minimum length counts, and a shorter one doesn't" {
  expect pairs_of("xabcx", "abcyy", 3) == [(1, 0, 3)]
  expect pairs_of("xabcx", "abcyy", 4) == []
}

test "nothing is paired if a side is empty or shorter than the minimum" {
  expect pairs_of("", "", 1) == []
  expect pairs_of("abc", "", 1) == []
  expect pairs_of("", "abc", 1) == []
  expect pairs_of("abc", "abc", each(4, Int.max_value())) == []
}

test "a tie goes to the first on the left, and then the first on the right" {
  expect pairs_of("ab-ab", "ab", 2) == [(0, 0, 2)]
  expect pairs_of("ab", "ab+ab", 2) == [(0, 0, 2)]
  expect pairs_of("ab-ab", "ab+ab", 2) == [(0, 0, 2), (3, 3, 2)]
}

test "swapping the inputs can change how a tie falls" {
  expect pairs_of("aba", "bab", 2) == [(0, 1, 2)]  // ab
  expect pairs_of("bab", "aba", 2) == [(0, 1, 2)]  // ba
}

test "what's left of a match that a longer one cut into is still paired" {
  expect pairs_of("abcdefgh", "abcd+cdefgh", 2) == [(2, 5, 6), (0, 0, 2)]
}

test "the longest match wins, even if two shorter ones would cover more" {
  expect pairs_of("abcdef", "abc+bcde+def", 3) == [(1, 4, 4)]
}
