// Compares the package with brute force.
import random
import tiling { MinLength, Pair }
import ./model

// With so few letters, matches often tie and overlap.
type Letter = u8 where it < 3
type Letters = List<Letter> where it.size <= 100  // Brute force takes cubic time or more.
type SmallMinimum = Int where 1 <= it <= 4
type LargerMinimum = Int where 5 <= it <= 64

// Tries a perfect hash, one that often collides, and one that always does.
fn agrees(left: [u8], right: [u8], min_length: MinLength) -> Bool {
  expected = model.brute_force(left, right, min_length, (a, b) => a == b)
  masks: [u8; 3] = [0xff, 1, 0]
  masks.all(mask => {
    found = tiling.tile(left, right, min_length, (a, b) => a == b, token => u64(token & mask))
    found.pairs == expected
  })
}

test "generated sequences" (left: Letters, right: Letters, min_length: SmallMinimum) {
  expect agrees(left.map(letter => u8(letter)), right.map(letter => u8(letter)), min_length)
}

test "the score is the share of tokens that brute force pairs" (
  left: Letters,
  right: Letters,
  min_length: SmallMinimum,
) {
  found = tiling.tile(left, right, min_length, (a, b) => a == b, letter => u64(letter))
  paired = model.brute_force(left, right, min_length, (a, b) => a == b).sum(pair => pair.size)
  mean_size = F64(left.size + right.size) / 2.0
  expect found.similarity() == if mean_size == 0.0 { 1.0 } else { F64(paired) / mean_size }
}

// Returns the number's binary digits, apart from its leading 1.
fn digits_of(number: Int) -> List<u8> { copy number.to_radix(2).bytes[1..] }

test "every two sequences of up to six tokens of two kinds" {
  for left in 1..128 {
    for right in 1..128 {
      for min_length in 1..=3 { expect agrees(digits_of(left), digits_of(right), min_length) }
    }
  }
}

fn is_close(a: Letter, b: Letter) -> Bool { (Int(a) - Int(b)).abs() <= 1 }

test "an equality that isn't transitive" (left: Letters, right: Letters, min_length: SmallMinimum) {
  expect tiling.tile(left, right, min_length, is_close, _ => 0).pairs
    == model.brute_force(left, right, min_length, is_close)
}

// A 1 on the left stands for a 0 or a 1, but a 1 on the right only stands for itself.
fn stands_for(a: Letter, b: Letter) -> Bool { a == b or (a == 1 and b == 0) }

test "an equality that isn't symmetric" (left: Letters, right: Letters, min_length: SmallMinimum) {
  expect tiling.tile(left, right, min_length, stands_for, letter => u64(letter / 2)).pairs
    == model.brute_force(left, right, min_length, stands_for)
}

// Returns passages of many lengths that are copied from the source, some of them more than once or
// overlapping, with a stray token between some.
fn rearranged(source: [u8], edit rng: random.Rng) -> List<u8> {
  var copied = List<u8>()
  while copied.size < source.size {
    start = rng.below(source.size)
    copied.extend(source[start..].first_items(1 + rng.below(1 << rng.below(8))))
    if rng.chance(0.3) { copied.push(u8(rng.below(256))) }
  }

  copied
}

// Unrelated sequences share only short runs, which never take the search more than a level deep.
fn rearrangements_agree(seed: u64, min_length: MinLength) -> Bool {
  var rng = random.new(seed)
  kinds = [1, 2, 4, 256][rng.below(4)]
  source = List.filled_by(1 + rng.below(160), _ => u8(rng.below(kinds)))
  agrees(rearranged(source, edit rng), rearranged(source, edit rng), min_length)
}

test "two rearrangements of one source" (seed: u64, min_length: SmallMinimum) {
  expect rearrangements_agree(seed, min_length)
}

test "two rearrangements, with a larger minimum" (seed: u64, min_length: LargerMinimum) {
  expect rearrangements_agree(seed, min_length)
}

// Returns pieces of a loop, with a few odd tokens. A token's last two bits are all that's odd.
fn odd_loop(body: [u8], edit rng: random.Rng) -> List<u8> {
  var tokens = List<u8>()
  for _ in 0..rng.between(1, 3) {
    start = rng.below(body.size)
    for step in start..start + rng.between(1, 70) { tokens.push(body[step % body.size]) }
    if rng.chance(0.3) { tokens.push(4 * u8(rng.below(4))) }
  }

  for _ in 0..rng.below(5) { tokens[rng.below(tokens.size)] |= u8(rng.below(4)) }
  tokens
}

// The bits of `equals` say which oddities equal which, so it needn't be reflexive, symmetric or
// transitive.
fn is_alike(a: u8, b: u8, equals: u16) -> Bool {
  a / 4 == b / 4 and (equals >> (a % 4 * 4 + b % 4)) % 2 == 1
}

// Only long windows with many copies get their rows ruled out ahead of time.
test "loops with a few collisions, under any equality" (seed: u64) {
  var rng = random.new(seed)
  for _ in 0..10 {
    body = List.filled_by(rng.between(1, 5), _ => 4 * u8(rng.below(3)))
    left = odd_loop(body, edit rng)
    right = odd_loop(body, edit rng)
    equals = u16(rng.below(1 << 16) & rng.below(1 << 16)) | 1
    min_length = rng.between(1, 12)
    expect tiling.tile(
      left,
      right,
      min_length,
      (a, b) => is_alike(a, b, equals),
      a => u64(a / 4),
    ).pairs == model.brute_force(left, right, min_length, (a, b) => is_alike(a, b, equals))
  }
}

test "a token that differs from one may still equal another" {
  found = tiling.tile([1, 3], [4, 2], 1, (a, b) => (a - b).abs() <= 1, _ => 0)
  expect found.pairs == [Pair { left: 0, right: 1, size: 1 }, Pair { left: 1, right: 0, size: 1 }]
}
