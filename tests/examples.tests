// Cases that were worked out by hand.
import fnv
import tiling { MinLength, Pair, Span, Tiling }

fn tile_letters(left: Str, right: Str, min_length: MinLength) -> Tiling {
  tiling.tile(left.bytes, right.bytes, min_length, (a, b) => a == b, letter => u64(letter))
}

// Each pair is given as (left, right, size).
fn pairs_of(left: Str, right: Str, min_length: MinLength) -> List<(Int, Int, Int)> {
  tile_letters(left, right, min_length).pairs.map(pair => (pair.left, pair.right, pair.size))
}

test "blocks are paired wherever they have moved, longest first" {
  expect pairs_of("abc-defgh-ij", "ij+defgh+abc", 2) == [(4, 3, 5), (0, 9, 3), (10, 0, 2)]
}

test "a match of exactly the minimum length counts, and a shorter one doesn't" {
  expect pairs_of("xabcx", "abcyy", 3) == [(1, 0, 3)]
  expect pairs_of("xabcx", "abcyy", 4) == []
}

test "nothing is paired if a side is empty or shorter than the minimum" {
  expect pairs_of("", "", 1) == []
  expect pairs_of("abc", "", 1) == []
  expect pairs_of("", "abc", 1) == []
  expect pairs_of("abc", "abc", each(4, Int.max_value())) == []
}

test "a tie goes to the first on the left, and then the first on the right" {
  expect pairs_of("ab-ab", "ab", 2) == [(0, 0, 2)]
  expect pairs_of("ab", "ab+ab", 2) == [(0, 0, 2)]
  expect pairs_of("ab-ab", "ab+ab", 2) == [(0, 0, 2), (3, 3, 2)]
}

test "swapping the inputs can change how a tie falls" {
  expect pairs_of("aba", "bab", 2) == [(0, 1, 2)]  // ab
  expect pairs_of("bab", "aba", 2) == [(0, 1, 2)]  // ba
}

test "what's left of a match that a longer one cut into is still paired" {
  expect pairs_of("abcdefgh", "abcd+cdefgh", 2) == [(2, 5, 6), (0, 0, 2)]
}

test "the longest match wins, even if two shorter ones would cover more" {
  expect pairs_of("abcdef", "abc+bcde+def", 3) == [(1, 4, 4)]
}

test "what's unmatched is reported in order, with neighbors joined" {
  found = tile_letters("--abc-de--", "deabc+", 2)
  expect found.left_unmatched
    == [Span { start: 0, end: 2 }, Span { start: 5, end: 6 }, Span { start: 8, end: 10 }]
  expect found.right_unmatched == [Span { start: 5, end: 6 }]
}

test "an empty side has no unmatched span, and the other side is one" {
  found = tile_letters("", "abc", 1)
  expect found.left_unmatched == [] and found.right_unmatched == [Span { start: 0, end: 3 }]
}

fn similarity_of(left: Str, right: Str) -> F64 { tile_letters(left, right, 2).similarity() }

test "similarity is the share of all tokens that are paired" {
  expect similarity_of("abcd", "cdab") == 1.0
  expect similarity_of("abc", "-abc-") == 0.75
  expect similarity_of("ab--", "++ab") == 0.5
  expect similarity_of("abc", each("xyz", "")) == 0.0
  expect similarity_of("a", "a") == 0.0  // They're equal, but too short to pair.
  expect similarity_of("", "") == 1.0
}

test "the caller decides which tokens are equal" {
  found = tiling.tile(
    "The quick fox jumps".words().list(),
    "JUMPS the QUICK Fox".words().list(),
    2,
    (a, b) => a.equals_no_case_ascii(b),
    word => fnv.hash_64(word.lower_ascii()),
  )

  expect found.pairs == [Pair { left: 0, right: 1, size: 3 }]
}

// A question mark stands for any letter, but only on the left.
fn pairs_with_wildcards(left: Str, right: Str) -> List<Pair> {
  tiling.tile(left.bytes, right.bytes, 3, (a, b) => a == '?' or a == b, _ => 0).pairs
}

test "equal gets the left token first" {
  expect pairs_with_wildcards("a?c", "-abc") == [Pair { left: 0, right: 1, size: 3 }]
  expect pairs_with_wildcards("-abc", "a?c") == []
}

test "a token that doesn't equal itself is never paired" {
  readings = [1.0, 2.0, 0.0 / 0.0, 3.0]
  found = tiling.tile(readings, readings, 1, (a, b) => a == b, reading => reading.bits())
  expect found.pairs == [Pair { left: 0, right: 0, size: 2 }, Pair { left: 3, right: 3, size: 1 }]
}

test "the README's hash for floats pairs the two zeros" {
  found = tiling.tile([0.0, 1.0], [-0.0, 1.0], 1, (a, b) => a == b, x => (x + 0.0).bits())
  expect found.pairs == [Pair { left: 0, right: 0, size: 2 }]
}

// Adds 256 to some tokens of the right side, which the hash doesn't see.
fn tile_with_collisions(tokens: [Int], changed: [Int], min_length: MinLength) -> Tiling {
  right = List.filled_by(tokens.size, at => tokens[at] + if changed.has(at) { 256 } else { 0 })
  tiling.tile(tokens, right, min_length, (a, b) => a == b, token => u64.wrap(token % 256))
}

test "a collision cuts a run of one token in two" {
  found = tile_with_collisions(List.filled(1000, 1), changed: [500], min_length: 5)
  expect found.pairs
    == [Pair { left: 0, right: 0, size: 500 }, Pair { left: 500, right: 501, size: 499 }]
  expect found.left_unmatched == [Span { start: 999, end: 1000 }]
  expect found.right_unmatched == [Span { start: 500, end: 501 }]
}

test "collisions cut a loop into long and short blocks" {
  found =
    tile_with_collisions(List.filled_by(20, at => at % 2 + 1), changed: [8, 18], min_length: 1)
  expect found.pairs == [
    Pair { left: 1, right: 9, size: 9 },
    Pair { left: 10, right: 0, size: 8 },
    Pair { left: 19, right: 19, size: 1 },
  ]
  expect found.left_unmatched == [Span { start: 0, end: 1 }, Span { start: 18, end: 19 }]
  expect found.right_unmatched == [Span { start: 8, end: 9 }, Span { start: 18, end: 19 }]
}

unique type Event { name: Text }

test "tokens needn't be copyable or have an == of their own" {
  before = [Event { name: "open" }, Event { name: "read" }, Event { name: "log" }]
  after = [Event { name: "log" }, Event { name: "open" }, Event { name: "read" }]
  found =
    tiling.tile(before, after, 2, (a, b) => a.name == b.name, event => fnv.hash_64(event.name))
  expect found.pairs == [Pair { left: 0, right: 1, size: 2 }]
}
