// Follows the README's advice for inputs in which many tokens would collide, and expects the same
// pairs without a long wait.
import fnv
import random
import tiling { MinLength, Pair, Tiling }
import ./support/timing { check_pairs }

// A case should take under a second. Without the advice, each large one takes 10 s or more.
const limit = 5s
const missing = 0.0 / 0.0

fn main() {
  outage = List.filled_by(100_000, at => if 20_000 <= at < 70_000 { missing } else { F64(at) })
  check_pairs("an outage", limit, () => compare_readings(outage, outage, 5), [
    Pair { left: 70_000, right: 70_000, size: 30_000 },
    Pair { left: 0, right: 0, size: 20_000 },
  ])

  patchy = List.filled_by(1_000_000, at => if at % 20 == 0 { missing } else { F64(at) })
  check_pairs(
    "every 20th is missing",
    limit,
    () => compare_readings(patchy, patchy, 1),
    between(50_000, 20),
  )

  var rng = random.new(1)
  for number in 0..1000 {
    left = drawn_readings(edit rng)
    right = drawn_readings(edit rng)
    min_length = rng.between(1, 4)
    plain = tiling.tile(left, right, min_length, (a, b) => a == b, x => (x + 0.0).bits())
    check_pairs(
      "drawn readings {number}",
      limit,
      () => compare_readings(left, right, min_length),
      plain.pairs,
    )
  }

  before = draft("user")
  after = draft("User")
  check_pairs(
    "a word is renamed",
    limit,
    () => tiling.tile(before, after, 1, (a, b) => a == b, word => fnv.hash_64(word)),
    between(30_000, 30),
  )
}

// This is the README's function.
fn compare_readings(left: [F64], right: [F64], min_length: MinLength) -> Tiling {
  tiling.tile(
    left.map(x => (x, u64.max_value())),
    right.map(x => (x, u64.max_value() - 1)),
    min_length,
    equal: (a, b) => a.0 == b.0,
    hash: ((x, tag)) => if x.is_nan() { tag } else { (x + 0.0).bits() },
  )
}

// Returns the pairs of two sequences that only differ in the first token of each period.
fn between(count: Int, period: Int) -> List<Pair> {
  List.filled_by(count, at => Pair {
    left: at * period + 1,
    right: at * period + 1,
    size: period - 1,
  })
}

fn drawn_readings(edit rng: random.Rng) -> List<F64> {
  values = [missing, -missing, 0.0, -0.0, 1.0, F64.infinity()]
  List.filled_by(rng.below(40), _ => values[rng.below(values.size)])
}

fn draft(name: Str) -> List<Text> {
  List.filled_by(900_000, at => if at % 30 == 0 { "{name}" } else { "word{at}" })
}
