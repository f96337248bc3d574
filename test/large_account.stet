// Asks for accounts that are too large for brute force.
import random
import tiling { Margin, Span, Tiling }

data WrongAccount { input: Text }
data TooSlow { tiling: Duration, account: Duration }

fn main() {
  check_shuffled(500_000, margin: 0)
  check_shuffled(500_000, margin: 1)
  check_edited_draft(100_000)
}

fn tile(left: [Int], right: [Int]) -> Tiling {
  tiling.tile(left, right, 2, (a, b) => a == b, token => u64.wrap(token))
}

// Each number stands for a phrase of two tokens. The separator after it keeps it a pair by itself.
fn phrases(numbers: [Int], separator: Int) -> List<Int> {
  var tokens = List<Int>()
  for number in numbers { tokens.extend([2 * number, 2 * number + 1, separator]) }
  tokens
}

fn check_shuffled(count: Size, margin: Margin) {
  var rng = random.new(1), order = List.filled_by(count, at => at)
  left = phrases(order, -1)
  rng.shuffle(edit order)
  right = phrases(order, -2)
  expected_kept = longest_rise(order)

  // The best of three keeps a busy machine from deciding it.
  var to_tile = 1h, to_account = 1h
  for _ in 0..3 {
    start = Clock.monotonic()
    found = tile(left, right)
    tiled = Clock.monotonic()
    account = found.account(0, margin)
    to_account = min(to_account, Clock.monotonic() - tiled)
    to_tile = min(to_tile, tiled - start)

    kept = account.steps.count(step => step is :kept(_, _))
    taken = account.moves.sum(move => move.steps.size - 1)
    if kept != expected_kept
        or (taken > 0) != (margin > 0)
        or account.moves.size != count - kept
        or account.steps.size != 4 * count - kept - taken {
      fail WrongAccount { input: "shuffled phrases" }
    }
  }

  if to_account > to_tile * 3 / 2 { fail TooSlow { tiling: to_tile, account: to_account } }
}

// Returns the size of the longest increasing subsequence, by patience sorting.
fn longest_rise(numbers: [Int]) -> Int {
  var tops = List<Int>()
  for number in numbers {
    pile = tops.partition_point(top => top < number)
    if pile == tops.size { tops.push(number) } else { tops[pile] = number }
  }

  tops.size
}

// A draft of eight paragraphs has every third token replaced, and three paragraphs moved.
fn check_edited_draft(phrases_each: Size) {
  order = [6, 0, 2, 3, 1, 5, 7, 4]
  numbers = List.filled_by(order.size * phrases_each, at => at)
  moved = order.flat_map(paragraph => copy numbers[paragraph * phrases_each..][..phrases_each])
  found = tile(phrases(numbers, -1), phrases(moved, -2))
  account = found.account(1)

  expected = [(1, 4), (4, 7), (6, 0)].map(((from, to)) => {
    (paragraph_span(from, phrases_each), paragraph_span(to, phrases_each), 3 * phrases_each - 2)
  })

  if account.moves.map(move => (move.left, move.right, move.steps.size)) != expected {
    fail WrongAccount { input: "an edited draft" }
  }

  // Each move takes a separator at both ends, unless it opens the right and has none before it.
  widened = expected.map(((left, right, steps)) => {
    before = if right.start == 0 { 0 } else { 1 }
    (widen(left, before), widen(right, before), steps + 2 * before + 2)
  })

  moves = found.account(1, margin: 1).moves
  if moves.map(move => (move.left, move.right, move.steps.size)) != widened {
    fail WrongAccount { input: "an edited draft, with a margin" }
  }
}

fn widen(span: Span, before: Int) -> Span { Span { start: span.start - before, end: span.end + 1 } }

// A paragraph's last separator isn't between two of its pairs, so only a margin takes it.
fn paragraph_span(position: Int, phrases_each: Size) -> Span {
  Span { start: 3 * phrases_each * position, end: 3 * phrases_each * (position + 1) - 1 }
}
