// Changes some tokens in a way that the hash doesn't see, and expects the answer that a perfect
// hash gives, without a long wait.
import random
import tiling { Tiling }
import ./support/drafts { prose, shuffled }
import ./support/timing { in_time }

data Case { shape: Shape, changes: Int, min_length: Int }
data WrongAnswer { case: Case }

type Shape = in_place | long_passages_moved | short_passages_moved | repeated_phrases

const size = 100_000
const vocabulary = 1 << 16

// Each case should take well under a second, which leaves room for a slow machine.
const limit = 5s

fn main() {
  var rng = random.new(1)
  for shape in Shape.all {
    for changes in [1, 3, 10, 100, 1000] {
      for min_length in [1, rng.between(2, 10), rng.between(11, 200)] {
        check(Case { shape, changes, min_length }, edit rng)
      }
    }
  }
}

fn check(case: Case, edit rng: random.Rng) {
  var (left, right) = case.shape.draw(case.min_length, edit rng)
  for _ in 0..case.changes {
    edit side = if rng.chance(0.5) { left } else { right }

    // Early tokens are favored, since the tie rule tries them first.
    side[rng.below(side.size >> rng.below(8))] += vocabulary
  }

  expected = tiling.tile(left, right, case.min_length, (a, b) => a == b, token => u64.wrap(token))
  found = in_time("{case}", limit, () => tile_with_collisions(left, right, case.min_length))
  if found != expected { fail WrongAnswer { case } }
}

fn tile_with_collisions(left: [Int], right: [Int], min_length: Int) -> Tiling {
  tiling.tile(
    left,
    right,
    min_length,
    (a, b) => a == b,
    token => u64.wrap(token.floor_mod(vocabulary)),
  )
}

fn Shape.draw(self, min_length: Int, edit rng: random.Rng) -> (List<Int>, List<Int>) {
  draft = prose(size, edit rng)
  match self {
    :in_place => (draft, draft)
    :long_passages_moved => (draft, shuffled(draft, 20_000, edit rng))
    :short_passages_moved => (draft, shuffled(draft, 1000, edit rng))
    :repeated_phrases => {
      phrases = List.filled_by(rng.between(1, 3), _ => prose(min_length + rng.below(3), edit rng))
      (repeated(phrases, -1, edit rng), repeated(phrases, -2, edit rng))
    }
  }
}

// The separator keeps each match down to one phrase, so that many matches tie.
fn repeated(phrases: [List<Int>], separator: Int, edit rng: random.Rng) -> List<Int> {
  var tokens = List<Int>()
  while tokens.size < 4 * size {
    tokens.extend(phrases[rng.below(phrases.size)])
    tokens.push(separator)
  }

  tokens
}
