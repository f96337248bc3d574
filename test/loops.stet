// Compares traces of a loop in which a few events differ in a way that the hash doesn't see.
import tiling { Pair }
import ./support/timing { check_pairs }

const limit = 10s

fn main() {
  short = trace(4, 50_000)
  halves = [(0, 0, 100_000), (100_001, 100_001, 99_999)]
  check("one on the right", short, raised(short, [100_000], 256), halves)
  check("one on the left", raised(short, [100_000], 256), short, halves)

  long = trace(100, 10_000)
  check("a longer loop", long, raised(long, [500_000], 256), [
    (0, 0, 500_000),
    (500_001, 500_001, 499_999),
  ])

  check("three collisions", short, raised(short, [20_000, 120_000, 170_000], 256), [
    (1, 20_001, 99_999),
    (100_001, 120_001, 49_999),
    (150_001, 170_001, 29_999),
    (180_000, 0, 20_000),
  ])

  check("one on each side", raised(short, [50_000], 256), raised(short, [120_000], 512), [
    (50_004, 0, 120_000),
    (0, 120_004, 50_000),
    (170_004, 170_004, 29_996),
  ])

  // The first pair takes most of its round's right windows, and the collisions spoil the others.
  tight = trace(2, 500_000)
  check("many windows are paired", tight, raised(tight, [400_000, 700_000], 256), [
    (0, 0, 400_000),
    (400_001, 400_001, 299_999),
    (700_001, 700_001, 299_999),
  ])
}

// Each pair is given as (left, right, size).
fn check(case: Str, left: [Int], right: [Int], expected: [(Int, Int, Int)]) {
  check_pairs(
    case,
    limit,
    () => tiling.tile(left, right, 5, (a, b) => a == b, event => u64(event % 256)),
    expected.map(pair => Pair { left: pair.0, right: pair.1, size: pair.2 }),
  )
}

fn trace(events: Int, turns: Int) -> List<Int> {
  List.filled_by(events * turns, at => at % events + 1)
}

fn raised(take events: List<Int>, positions: [Int], amount: Int) -> List<Int> {
  for at in positions { events[at] += amount }
  events
}
