// Accounts that were worked out by hand.
import fnv
import tiling { Account, Gap, Margin, MinLength, Pair, Span, Step, Tiling }

fn tile_words(left: Str, right: Str, min_length: MinLength = 2) -> Tiling {
  tiling.tile(
    left.words().list(),
    right.words().list(),
    min_length,
    (a, b) => a == b,
    word => fnv.hash_64(word),
  )
}

fn account_of(left: Str, right: Str, gap: Gap) -> Account { tile_words(left, right).account(gap) }

fn range(span: Span) -> Text { "{span.start}..{span.end}" }

fn describe(steps: [Step]) -> List<Text> {
  steps.map(step => match step {
    :kept(left, right) => "kept {range(left)}/{range(right)}"
    :deleted(left) => "deleted {range(left)}"
    :inserted(right) => "inserted {range(right)}"
    :moved_out(left, number) => "out {range(left)} #{number}"
    :moved_in(right, number) => "in {range(right)} #{number}"
  })
}

fn steps_of(account: Account) -> Text { describe(account.steps).join(", ") }

fn moves_of(account: Account) -> List<Text> {
  account.moves.map(
    move => "{range(move.left)}/{range(move.right)}: {describe(move.steps).join(", ")}"
  )
}

test "shifted isn't moved" {
  account = account_of("a b c d e f", "x a b c y d e f", 5)
  expect moves_of(account) == []
  expect steps_of(account) == "inserted 0..1, kept 0..3/1..4, inserted 4..5, kept 3..6/5..8"
}

test "in a tie, the first pair on the left stays" {
  account = account_of("one two three four five six", "four five six and one two three", 0)
  expect moves_of(account) == ["3..6/0..3: kept 3..6/0..3"]
  expect steps_of(account) == "in 0..3 #0, inserted 3..4, kept 0..3/4..7, out 3..6 #0"
}

test "the longest pair can be the one that moved" {
  account = account_of("a b c d e f g", "e f g x a b y c d", 0)
  expect moves_of(account) == ["4..7/0..3: kept 4..7/0..3"]
  expect steps_of(account)
    == "in 0..3 #0, inserted 3..4, kept 0..2/4..6, inserted 6..7, kept 2..4/7..9, out 4..7 #0"
}

test "a move with an edit inside" {
  account = account_of("a b x c d p q r s t", "p q r s t a b y z c d", each(2, Int.max_value()))
  expect moves_of(account)
    == ["0..5/5..11: kept 0..2/5..7, deleted 2..3, inserted 7..9, kept 3..5/9..11"]
  expect steps_of(account) == "out 0..5 #0, kept 5..10/0..5, in 5..11 #0"
}

test "an edit that's too wide on the right splits the move" {
  account = account_of("a b x c d p q r s t", "p q r s t a b y z c d", 1)
  expect moves_of(account) == ["0..2/5..7: kept 0..2/5..7", "3..5/9..11: kept 3..5/9..11"]
  expect steps_of(account)
    == "out 0..2 #0, deleted 2..3, out 3..5 #1, kept 5..10/0..5, "
      + "in 5..7 #0, inserted 7..9, in 9..11 #1"
}

test "an edit that's too wide on the left splits the move" {
  account = account_of("a b y z c d p q r s t", "p q r s t a b x c d", 1)
  expect moves_of(account) == ["0..2/5..7: kept 0..2/5..7", "4..6/8..10: kept 4..6/8..10"]
}

test "neighbors that swapped don't join" {
  account = account_of("a b c d e f g h i", "e f g h i c d a b", 9)
  expect moves_of(account) == ["0..2/7..9: kept 0..2/7..9", "2..4/5..7: kept 2..4/5..7"]
  expect steps_of(account) == "out 0..2 #0, out 2..4 #1, kept 4..9/0..5, in 5..7 #1, in 7..9 #0"
}

test "nothing joins across another pair" {
  account = account_of("a b c d p q r s t", "p q r a b s t c d", 9)
  expect moves_of(account) == ["0..2/3..5: kept 0..2/3..5", "2..4/7..9: kept 2..4/7..9"]
  expect steps_of(account)
    == "out 0..2 #0, out 2..4 #1, kept 4..7/0..3, in 3..5 #0, kept 7..9/5..7, in 7..9 #1"
}

test "with no pairs, everything is deleted or inserted" {
  account = account_of("a b", "c", 0)
  expect moves_of(account) == [] and steps_of(account) == "deleted 0..2, inserted 0..1"
  expect account_of("", "", 0) == Account { moves: [], steps: [] }
}

test "against an empty side, the other is one step" {
  deleted = tile_words("a b", "", min_length: 1).account(0)
  expect moves_of(deleted) == [] and steps_of(deleted) == "deleted 0..2"
  inserted = tile_words("", "a b", min_length: 1).account(0)
  expect moves_of(inserted) == [] and steps_of(inserted) == "inserted 0..2"
}

test "a word can move and keep its position" {
  found = tile_words("a b c", "c b a", min_length: 1)
  expect found.pairs == [
    Pair { left: 0, right: 2, size: 1 },
    Pair { left: 1, right: 1, size: 1 },
    Pair { left: 2, right: 0, size: 1 },
  ]
  expect found.similarity() == 1.0

  account = found.account(0)
  expect moves_of(account) == ["1..2/1..2: kept 1..2/1..2", "2..3/0..1: kept 2..3/0..1"]
  expect steps_of(account) == "in 0..1 #1, in 1..2 #0, kept 0..1/2..3, out 1..2 #0, out 2..3 #1"
}

test "a NaN inside a moved passage is an edit" {
  passage = [1.0, 2.0, 0.0 / 0.0, 3.0, 4.0]
  rest = [5.0, 6.0, 7.0, 8.0, 9.0]
  found = tiling.tile(passage[..] + rest, rest[..] + passage, 2, (a, b) => a == b, x => x.bits())
  expect found.pairs == [
    Pair { left: 5, right: 0, size: 5 },
    Pair { left: 0, right: 5, size: 2 },
    Pair { left: 3, right: 8, size: 2 },
  ]
  expect moves_of(found.account(1))
    == ["0..5/5..10: kept 0..2/5..7, deleted 2..3, inserted 7..8, kept 3..5/8..10"]
}

test "a result can be asked again with another gap" {
  found = tile_words("a b x c d p q r s t", "p q r s t a b y z c d")
  first = found.account(2)
  expect first.moves.size == 1 and found.account(1).moves.size == 2
  expect found.account(2) == first
  expect found == tile_words("a b x c d p q r s t", "p q r s t a b y z c d")
}

test "where a phrase repeats, the copy that was paired may be called moved" {
  account = account_of("p q r x a b", "a b p q r y a b", 0)
  expect moves_of(account) == ["4..6/0..2: kept 4..6/0..2"]
}

test "a negative gap is refused, as a minimum below 1 is" {
  expect Gap.of(-1) is none and Gap.of(0) == 0
}

test "a negative margin is refused, as a negative gap is" {
  expect Margin.of(-1) is none and Margin.of(0) == 0
}

test "a move takes its changed first word" {
  found = tile_words("x a b p q r s t", "p q r s t y a b")
  account = found.account(gap: 0, margin: each(1, Int.max_value()))
  expect moves_of(account) == ["0..3/5..8: deleted 0..1, inserted 5..6, kept 1..3/6..8"]
  expect steps_of(account) == "out 0..3 #0, kept 3..8/0..5, in 5..8 #0"
}

test "with no margin, a move takes nothing" {
  found = tile_words("x a b p q r s t", "p q r s t y a b")
  account = found.account(gap: 5)
  expect moves_of(account) == ["1..3/6..8: kept 1..3/6..8"]
  expect steps_of(account) == "deleted 0..1, out 1..3 #0, kept 3..8/0..5, inserted 5..6, in 6..8 #0"
  expect found.account(gap: 5, margin: 0) == account
}

test "a move takes a last word that became two" {
  account = tile_words("p q r s t a b x", "a b y z p q r s t").account(gap: 0, margin: 2)
  expect moves_of(account) == ["5..8/0..4: kept 5..7/0..2, deleted 7..8, inserted 2..4"]
  expect steps_of(account) == "in 0..4 #0, kept 0..5/4..9, out 5..8 #0"
}

test "an end that's too wide on one side is left on both" {
  account = tile_words("p q r s t u a b x", "v a b y z p q r s t").account(gap: 9, margin: 1)
  expect moves_of(account) == ["5..8/0..3: deleted 5..6, inserted 0..1, kept 6..8/1..3"]
  expect steps_of(account)
    == "in 0..3 #0, inserted 3..5, kept 0..5/5..10, out 5..8 #0, deleted 8..9"
}

test "a stretch that only one side has isn't taken" {
  account = tile_words("a b x p q r s t", "p q r s t a b").account(gap: 0, margin: 3)
  expect moves_of(account) == ["0..2/5..7: kept 0..2/5..7"]
  expect steps_of(account) == "out 0..2 #0, deleted 2..3, kept 3..8/0..5, in 5..7 #0"
}

test "a move with edits at both ends and in the middle" {
  found = tile_words("u a b x c d w p q r s t", "p q r s t v a b y z c d k")
  account = found.account(gap: 2, margin: 1)
  own_steps = "deleted 0..1, inserted 5..6, kept 1..3/6..8, deleted 3..4, inserted 8..10, "
    + "kept 4..6/10..12, deleted 6..7, inserted 12..13"
  expect moves_of(account) == ["0..7/5..13: {own_steps}"]
  expect steps_of(account) == "out 0..7 #0, kept 7..12/0..5, in 5..13 #0"
}

test "the largest gap and margin together" {
  found = tile_words("u v a b x c d p q r s t", "p q r s t w a b c d")
  account = found.account(gap: Int.max_value(), margin: Int.max_value())
  own_steps = "deleted 0..2, inserted 5..6, kept 2..4/6..8, deleted 4..5, kept 5..7/8..10"
  expect moves_of(account) == ["0..7/5..10: {own_steps}"]
  expect steps_of(account) == "out 0..7 #0, kept 7..12/0..5, in 5..10 #0"
}

test "what stayed takes nothing" {
  account = tile_words("x a b c w", "y a b c z").account(gap: 3, margin: 3)
  expect moves_of(account) == []
  expect steps_of(account)
    == "deleted 0..1, inserted 0..1, kept 1..4/1..4, deleted 4..5, inserted 4..5"
}

test "an edited opening and ending changed places" {
  account = tile_words("x a b p q r s t c d u", "c d v p q r s t y a b").account(gap: 0, margin: 1)
  expect moves_of(account) == [
    "0..3/8..11: deleted 0..1, inserted 8..9, kept 1..3/9..11",
    "8..11/0..3: kept 8..10/0..2, deleted 10..11, inserted 2..3",
  ]
  expect steps_of(account) == "out 0..3 #0, in 0..3 #1, kept 3..8/3..8, out 8..11 #1, in 8..11 #0"
}

test "stretches between two moves on both sides go to the lower number, and don't join them" {
  account = tile_words("a b x c d p q r s t", "p q r s t a b y c d").account(gap: 0, margin: 1)
  expect moves_of(account)
    == ["0..3/5..8: kept 0..2/5..7, deleted 2..3, inserted 7..8", "3..5/8..10: kept 3..5/8..10"]
  expect steps_of(account) == "out 0..3 #0, out 3..5 #1, kept 5..10/0..5, in 5..8 #0, in 8..10 #1"
}

test "a move that lost its stretch on the left leaves the one on the right" {
  account = tile_words("a b x c d p q r s t", "p q r s t z c d a b y").account(gap: 0, margin: 1)
  expect moves_of(account)
    == ["0..3/8..11: kept 0..2/8..10, deleted 2..3, inserted 10..11", "3..5/6..8: kept 3..5/6..8"]
  expect steps_of(account)
    == "out 0..3 #0, out 3..5 #1, kept 5..10/0..5, inserted 5..6, in 6..8 #1, in 8..11 #0"
}

test "the lower number wins on the right too, where it may come second" {
  account = tile_words("x a b c d z p q r s t", "p q r s t c d y a b").account(gap: 0, margin: 1)
  expect moves_of(account)
    == ["0..3/7..10: deleted 0..1, inserted 7..8, kept 1..3/8..10", "3..5/5..7: kept 3..5/5..7"]
  expect steps_of(account)
    == "out 0..3 #0, out 3..5 #1, deleted 5..6, kept 6..11/0..5, in 5..7 #1, in 7..10 #0"
}

test "a move that can't take a stretch leaves it for the next" {
  account = tile_words("a b x c d p q r s t", "p q r s t y c d a b").account(gap: 0, margin: 1)
  expect moves_of(account)
    == ["0..2/8..10: kept 0..2/8..10", "2..5/5..8: deleted 2..3, inserted 5..6, kept 3..5/6..8"]
  expect steps_of(account) == "out 0..2 #0, out 2..5 #1, kept 5..10/0..5, in 5..8 #1, in 8..10 #0"
}
