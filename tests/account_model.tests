// An account by brute force, which follows README.md's rules for what moved, what stayed and what a
// margin takes. It calls nothing in the package, and has to stay that way.
import tiling { Account, Move, Pair, Span, Step }

pub fn account(
  unordered: [Pair],
  left_size: Int,
  right_size: Int,
  gap: Int,
  margin: Int,
) -> Account {
  pairs = unordered.sorted_by(pair => pair.left)
  kept = stayed(pairs)

  var groups = List<List<Pair>>()
  for pair in pairs.filter(each => not kept.has(each)) {
    if groups.find_where(group => join(group[group.size - 1], pair, pairs, gap)) is some(at) {
      groups[at].push(pair)
    } else {
      groups.push([pair])
    }
  }

  whole_left = Span { start: 0, end: left_size }
  whole_right = Span { start: 0, end: right_size }
  on_left = stretches(left_size, pairs.map(left_of)).filter(span => span.end - span.start <= margin)
  on_right =
    stretches(right_size, pairs.map(right_of)).filter(span => span.end - span.start <= margin)

  var moves = List<Move>()
  for group in groups {
    var left = Span { start: group[0].left, end: left_of(group[group.size - 1]).end }
    var right = Span { start: group[0].right, end: right_of(group[group.size - 1]).end }

    // No token may be read twice, so a move can't have what one with a lower number has.
    free_left = on_left.filter(span => not moves.any(move => has(move.left, span.start)))
    free_right = on_right.filter(span => not moves.any(move => has(move.right, span.start)))

    if free_left.first_where(span => span.end == left.start) is some(cut)
        and free_right.first_where(span => span.end == right.start) is some(added) {
      left.start = cut.start
      right.start = added.start
    }

    if free_left.first_where(span => span.start == left.end) is some(cut)
        and free_right.first_where(span => span.start == right.end) is some(added) {
      left.end = cut.end
      right.end = added.end
    }

    moves.push(Move { left, right, steps: steps(left, right, group, []) })
  }

  Account { moves, steps: steps(whole_left, whole_right, kept, moves) }
}

fn has(span: Span, at: Int) -> Bool { span.start <= at < span.end }

// Returns each whole stretch of tokens that aren't paired.
fn stretches(size: Int, paired: [Span]) -> List<Span> {
  var found = List<Span>()
  for at in 0..size {
    if paired.any(span => has(span, at)) { continue }
    if found.last()?.end == at {
      found[found.size - 1].end += 1
    } else {
      found.push(Span { start: at, end: at + 1 })
    }
  }

  found
}

fn left_of(pair: Pair) -> Span { Span { start: pair.left, end: pair.left + pair.size } }

fn right_of(pair: Pair) -> Span { Span { start: pair.right, end: pair.right + pair.size } }

// Tries every set of pairs that come in the same order on both sides.
fn stayed(pairs: [Pair]) -> List<Pair> {
  var sets: List<List<Pair>> = [[]]
  for pair in pairs {
    sets += sets.filter(set => set.all(other => other.right < pair.right)).map(set => set + [pair])
  }

  var best = List<Pair>()
  for set in sets {
    lead = set.sum(pair => pair.size) - best.sum(pair => pair.size)
    decider = pairs.first_where(pair => set.has(pair) != best.has(pair)) else continue
    if lead > 0 or (lead == 0 and set.has(decider)) { best = set }
  }

  best
}

fn join(first: Pair, second: Pair, pairs: [Pair], gap: Int) -> Bool {
  0 <= second.left - left_of(first).end <= gap
    and 0 <= second.right - right_of(first).end <= gap
    and not pairs.any(other => first.left < other.left < second.left)
    and not pairs.any(other => first.right < other.right < second.right)
}

fn steps(left: Span, right: Span, kept: [Pair], moves: [Move]) -> List<Step> {
  var listed = List<Step>()
  for turn in 0..=kept.size {
    before = kept.get(turn - 1)
    after = kept.get(turn)
    left_start = before.map(pair => left_of(pair).end) else left.start
    right_start = before.map(pair => right_of(pair).end) else right.start

    for at in left_start..(after?.left else left.end) {
      if moves.find_where(move => move.left.start <= at < move.left.end) is some(number) {
        listed.push_unique(:moved_out(moves[number].left, number))
      } else if listed.last() is some(:deleted(span)) {
        listed[listed.size - 1] = :deleted(Span { ..span, end: at + 1 })
      } else {
        listed.push(:deleted(Span { start: at, end: at + 1 }))
      }
    }

    for at in right_start..(after?.right else right.end) {
      if moves.find_where(move => move.right.start <= at < move.right.end) is some(number) {
        listed.push_unique(:moved_in(moves[number].right, number))
      } else if listed.last() is some(:inserted(span)) {
        listed[listed.size - 1] = :inserted(Span { ..span, end: at + 1 })
      } else {
        listed.push(:inserted(Span { start: at, end: at + 1 }))
      }
    }

    if after is some(pair) { listed.push(:kept(left_of(pair), right_of(pair))) }
  }

  listed
}
