// Compares accounts with brute force.
import random
import tiling { MinLength }
import ./account_model

// Brute force tries every set of pairs that's in order, so there can't be many.
type Letter = u8 where it < 4
type Letters = List<Letter> where it.size <= 20
type SmallMinimum = Int where 1 <= it <= 3

fn agrees(left: [Int], right: [Int], min_length: MinLength) -> Bool {
  found = tiling.tile(left, right, min_length, (a, b) => a == b, token => u64.wrap(token))
  [0, 1, 2, 100].all(gap => {
    found.account(gap) == found.account(gap, margin: 0) and [0, 1, 2, 100].all(margin => {
      expected = account_model.account(found.pairs, left.size, right.size, gap, margin)
      found.account(gap, margin) == expected
    })
  })
}

test "generated sequences" (left: Letters, right: Letters, min_length: SmallMinimum) {
  expect agrees(left.map(letter => Int(letter)), right.map(letter => Int(letter)), min_length)
}

fn orders_of(count: Size) -> List<List<Int>> {
  var orders: List<List<Int>> = [[]]
  for token in 0..count {
    orders =
      orders.flat_map(order => List.filled_by(token + 1, at => order[..at] + [token] + order[at..]))
  }

  orders
}

// A deleted token after each keeps them from being paired together, so that many sets tie.
test "every order of up to six tokens" {
  for count in 0..=6 {
    left = List.filled_by(2 * count, at => if at % 2 == 0 { at / 2 } else { -1 })
    for right in orders_of(count) { expect agrees(left, right, 1) }
  }
}

// Every end of every move has a stretch on both sides, so neighbors compete for all of them.
test "every order of up to six tokens, with an edit beside each" {
  for count in 0..=6 {
    left = [-1] + List.filled_by(count, at => at).flat_map(token => [token, -1])
    for order in orders_of(count) {
      expect agrees(left, [-2] + order.flat_map(token => [token, -2]), 1)
    }
  }
}

// Each paragraph has a few phrases, with up to three unmatched tokens before each on either side.
test "paragraphs that were shuffled and edited" (seed: u64) {
  var rng = random.new(seed), left = List<Int>(), paragraphs = List<List<Int>>()
  for _ in 0..rng.between(2, 5) {
    var paragraph = List<Int>()
    for _ in 0..rng.between(1, 3) {
      left.grow_by(rng.below(4), -1)
      paragraph.grow_by(rng.below(4), -2)
      phrase = List.filled_by(rng.between(1, 3), offset => left.size + offset)
      left.extend(phrase)
      paragraph.extend(phrase)
    }

    paragraphs.push(paragraph)
  }

  rng.shuffle(edit paragraphs)
  expect agrees(left, paragraphs.join([]), 1)
}
