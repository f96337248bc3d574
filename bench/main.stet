// Times the package on several shapes of input. Its argument is the number of tokens on each side.
import random
import tiling
import ../test/support/drafts { prose, shuffled }

const min_length = 5
const gap = 5
const margins = [0, 5]

// The hash ignores this bit of a token, as one might ignore case.
const capital = 1 << 16

fn main() -> u8 {
  [argument] = Env.args() else return usage()
  size = argument.to_int() else return usage()
  if size < 1 { return usage() }

  var rng = random.new(1)
  draft = prose(size, edit rng)
  time("identical", draft, draft)
  time("unrelated", draft, prose(size, edit rng))
  time("paragraphs shuffled", draft, shuffled(draft, 300, edit rng))
  time("phrases shuffled", draft, shuffled(draft, 12, edit rng))
  time("two kinds of token", noise(size, edit rng), noise(size, edit rng))
  time("traces of loops", loops(size, edit rng), loops(size, edit rng))
  time("runs of every length", List.filled(size, 0), growing_runs(size))
  time("scattered collisions", draft, draft.map(word => if rng.chance(0.001) {
    word + capital
  } else {
    word
  }))

  // With a minimum of 1, nearly every one of these tokens is a pair and a move by itself.
  distinct = List.filled_by(size, at => at)
  time_with("tokens shuffled", distinct, shuffled(distinct, 1, edit rng), 1, token => u64(token))

  one_loop = List.filled_by(size, at => at % 4)
  time("one loop, with events replaced", one_loop, changed(one_loop, size * 3 / 1000, 4, edit rng))
  time("one loop, with three collisions", one_loop, changed(one_loop, 3, capital, edit rng))
  0
}

fn usage() -> u8 {
  Log.line("usage: bench TOKENS")
  2
}

fn time(name: Str, left: [Int], right: [Int]) {
  time_with(name, left, right, min_length, token => u64(token % capital))
}

fn time_with(name: Str, left: [Int], right: [Int], minimum: Int, hash: pure fn(Int) -> u64) {
  start = Clock.monotonic()
  found = tiling.tile(left, right, minimum, (a, b) => a == b, hash)
  tiled = Clock.monotonic()

  score = found.similarity().to_fixed(3)
  Console.print("{name}: {found.pairs.size} pairs, similarity {score}, {(tiled - start).ms()} ms")
  for margin in margins {
    asked = Clock.monotonic()
    account = found.account(gap, margin)
    took = Clock.monotonic() - asked
    Console.print("  account with margin {margin}: {account.moves.size} moves, {took.ms()} ms")
  }
}

fn noise(size: Int, edit rng: random.Rng) -> List<Int> { List.filled_by(size, _ => rng.below(2)) }

// Twenty different loops of four events, each of which runs up to a hundred times in a row.
fn loops(size: Int, edit rng: random.Rng) -> List<Int> {
  var events = List<Int>()
  while events.size < size {
    first = 4 * rng.below(20)
    for step in 0..4 * rng.between(1, 100) { events.push(first + step % 4) }
  }

  events.truncate(size)
  events
}

// Adds an amount to so many events, which are chosen at random.
fn changed(take events: List<Int>, count: Int, amount: Int, edit rng: random.Rng) -> List<Int> {
  for _ in 0..count { events[rng.below(events.size)] += amount }
  events
}

// Against all zeros, this needs the most rounds that there can be, and each of them looks at every
// zero that's left.
fn growing_runs(size: Int) -> List<Int> {
  var tokens = List<Int>(), run = 1
  while tokens.size < size {
    tokens.grow_by(run, 0)
    tokens.push(1)
    run += 1
  }

  tokens.truncate(size)
  tokens
}
