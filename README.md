# tiling
This Stet package finds the passages that two sequences share, even when they have moved. An
ordinary diff shows a moved paragraph as a deletion and an insertion, but this pairs the two copies,
and can say what stayed, what moved and what was edited. You could use it to compare two drafts in
an editor, or two execution traces in a profiler.

The sequences are made of tokens, which can be of any type, such as words, lines or events. You say
when two tokens are equal, how to hash one, and how long a passage has to be. Most of the rules for
the answers [are proved](#whats-proved). A few, and the speed,
[are only tested](#whats-only-tested).

## Try it
Make a project and add the package to it, where DIR is the full path of this folder:

```sh
stet new compare tool empty
cd compare
stet add DIR local/tiling
```

Put this in src/main.stet:

```stet
import fnv
import local/tiling

fn main() {
  before = "one two three four five six".words().list()
  after = "four five six and one two three".words().list()
  found = tiling.tile(
    before,
    after,
    min_length: 2,
    equal: (a, b) => a == b,
    hash: word => fnv.hash_64(word),
  )

  for pair in found.pairs { Console.print("{pair.size} words: {pair.left} -> {pair.right}") }
  for span in found.right_unmatched { Console.print("new: {after[span.start..span.end].join(" ")}") }
}
```

Run it with `stet run src/main.stet`. It prints where each shared passage starts in each draft,
counting words from 0, and then the word that was added:

```text
3 words: 0 -> 4
3 words: 3 -> 0
new: and
```

The package also has a demo, a benchmark and its own checks. Run these commands in this folder:

| Command | What it does |
|-|-|
| `stet run demo/main.stet` | It compares two drafts, ignoring case, and prints an account of the changes. |
| `stet build bench/main.stet -o tmp/bench && tmp/bench 1000000` | It times several kinds of input, with a million tokens on each side. That takes up to about a minute. |
| `stet test` | It runs the quick tests. |
| `stet prove --thorough` | It proves the claims, which takes a few minutes. |
| `stet test --thorough --scripts` | It runs all of the tests, including the large and the timed ones in test/. |
| `slow/caller_proof.sh` | It checks that another project can prove that its calls never panic. |

A change has to pass the last three. Before you make one, read the rules in NOTES.md. The comment at
the top of src/search.stet shows how the pairs are found, and src/account.stet builds an account.

## Finding the shared passages
`tile(left, right, min_length, equal, hash)` takes the longest run of unpaired tokens that both
sides have, again and again, until none reaches `min_length`. This is called greedy string tiling.
**A tie goes to the run that starts first in `left`, and then to the one that starts first in
`right`.**

| In the result | What it is |
|-|-|
| `pairs` | A `Pair { left, right, size }` for each shared passage, moved or not, in the order taken, so longest first. `left` and `right` are where it starts, counting tokens from 0. |
| `left_unmatched`, `right_unmatched` | A `Span { start, end }` for each stretch of unpaired tokens, in order. `end` is exclusive. |
| `similarity()` | The share of both sides' tokens that are paired, from 0 to 1. Two empty sequences score 1. |
| `account(gap, margin)` | What moved, what stayed and what was edited, as described below. `margin` is 0 if you leave it out. |

You can read and compare a result, but not build or alter one. To write one as JSON or bytes, put
its three fields in a record of your own. Pairs, spans, accounts, moves and steps are plain data,
so your own library can pass them to and from another language.

- **Equal tokens must have the same hash,** or their matches can be missed. If `equal` ignores case,
  `hash` has to as well. For floats, 0.0 equals -0.0 but has other bits, so hash `(x + 0.0).bits()`.
  Tokens that differ may share a hash, which [costs time](#collisions) but changes no answer.
- `min_length` is at least 1, and passing less panics. Check a number from outside with
  `tiling.MinLength.of(n)`, which returns none if it's too small.
- Greedy choice can miss the greatest coverage: one long match wins over two shorter ones that it
  cuts into. Swapping the inputs can change how ties fall, and so the score.

## What moved, what stayed and what was edited
One insertion shifts every pair after it, and one edit cuts a passage in two, so the pairs don't say
what moved. `account(gap)` does. Add this at the end of `main`, in the example above:

```stet
  account = found.account(gap: 0)
  for step in account.steps {
    Console.print(match step {
      :kept(left, right) => "kept {left.start}..{left.end} as {right.start}..{right.end}"
      :deleted(left) => "deleted {left.start}..{left.end}"
      :inserted(right) => "inserted {right.start}..{right.end}"
      :moved_out(left, number) => "move {number} out of {left.start}..{left.end}"
      :moved_in(right, number) => "move {number} into {right.start}..{right.end}"
    })
  }
```
The program then also prints these steps:
```text
move 0 into 0..3
inserted 3..4
kept 0..3 as 4..7
move 0 out of 3..6
```

- Of all sets of pairs that come in the same order on both sides, **the one with the most tokens
  stayed,** and every other pair moved. If sets tie, the first pair on the left that only one of
  them has decides for that set.
- **`moves`** has a `Move { left, right, steps }` for each passage that moved, in left order, and a
  move's number is its index. Two moved pairs are in one move when the second is the next pair after
  the first on both sides, with at most `gap` tokens between them on each. A move spans from its
  first pair's start to its last pair's end, plus any ends that a margin lets it take.
- **`steps`** is in reading order. Before, between and after the kept steps, the deleted and
  moved-out ones come first, in left order, and then the inserted and moved-in ones, in right order.
  No step is empty, and deleted and inserted spans are as long as they can be.
- **Edits inside a move** are only in that move's own `steps`, which are kept, deleted and inserted
  ones in the same order. All positions count from the start of the whole sequence.
- `gap` is at least 0, and passing less panics. `tiling.Gap.of(n)` checks a number from outside.
  Asking doesn't change the pairs, so you can ask again with another gap.
- **Where a phrase repeats, `tile`'s tie rule picks the copy, so it may be called moved although
  another copy stood in place.** From `p q r x a b` to `a b p q r y a b`, `a b` moves to the front.

### Let a move take its edited ends
If you move a passage and change its first word, the move starts at the second word, and the old and
new words show far apart. A `margin` is the most unmatched tokens that an edit at a move's end may
span on each side. This is what it changes when `x a b p q r s t` becomes `p q r s t y a b`:

| | `account(gap: 0)` | `account(gap: 0, margin: 1)` |
|-|-|-|
| Steps | deleted `x`, moved out `a b`, kept `p q r s t`, inserted `y`, moved in `a b` | moved out `x a b`, kept `p q r s t`, moved in `y a b` |
| The move's own steps | kept `a b` | deleted `x`, inserted `y`, kept `a b` |

- **It's a guess, since a short edit beside a move may really belong to the text that stayed.**
- A move looks at the whole stretch of unmatched tokens just before its first pair, on the left and
  on the right. If both sides have one, and neither is longer than `margin`, it takes both.
  Otherwise it takes nothing at that end. The same goes, separately, after its last pair.
- Its spans, and its moved-out and moved-in steps, grow to include what it takes. Those tokens are
  deleted and inserted in its own `steps`, and not in the main list.
- **If two moves could take the same stretch, the one with the lower number does.** The other then
  takes nothing at that end, on either side.
- The margin never changes which pairs stayed, which pairs make up each move, or the moves' numbers.
- `margin` is at least 0, and passing less panics. `tiling.Margin.of(n)` checks a number from
  outside.

## What's proved
Stet's prover checks the rules below for every input, and not just for examples. They're written as
claims in tiling.stet and proved.stet.

These hold for any `equal` and `hash`:
- The two blocks of a pair are equal token for token, and at least `min_length` long. Each proposed
  pair is compared with `equal` before it's accepted, so this doesn't depend on any hash.
- No token belongs to two pairs.
- A token is in an unmatched span exactly when it's in no pair. The spans are in order, and none is
  empty or touches another.
- The result's `similarity()` is the share of both sides' tokens that are paired, from 0 to 1. It's
  1 exactly when nothing is unmatched, and 0 exactly when there are tokens but no pairs.
- `hash` is called once for each token, and `equal` always gets the left token first.
- `tile` doesn't loop forever. With fewer than 2^32 tokens in `right`, neither it nor its result's
  `similarity()` panics.

These also hold, if equal tokens have the same hash:
- Nothing is missed: the unpaired tokens hold no common run that reaches `min_length`.
- Each pair was the longest match still available when it was taken. A tie went to the one that
  starts first on the left, and then on the right. Only one list of pairs meets these rules,
  so it's the one that brute force finds.
- Collisions change no answer: any two such hashes give the same pairs and the same unmatched spans.

These hold for the account of any result, with any gap and margin:
- The steps' left spans, read in order, give every left token once and in order, and likewise on the
  right. A move's own steps do the same for its two spans. No step is empty.
- The pairs that are kept in the main list are in the same order on both sides, and no such set has
  more tokens. If sets tie, the first pair on the left that only one of them has decides for that
  set.
- Every pair is kept exactly once, in the main list or in one move, and nothing else is kept.
- The moves are numbered in left order. Each has one moved-out step and one moved-in step, with its
  whole span on that side.
- At each end, a move takes the unmatched stretch beside it on both sides, or on neither. It takes
  them exactly when each has from 1 to `margin` tokens and no move with a lower number took either.
  So with a margin of 0, a move starts and ends with a pair.
- With any two margins, the same pairs stay, and the move with each number has the same pairs.
- `account` doesn't panic or loop forever.

### Where the proofs stop
- They're for tokens of type Int, which stands in for the others, since `tile` only passes tokens
  to `equal` and `hash`.
- They assume that `equal` and `hash` return, that `min_length` is at least 1, that `gap` and
  `margin` are at least 0, that memory doesn't run out, and that Stet's standard library meets its
  own claims, of which some are assumed and not proved.
- Nothing checks that your `hash` agrees with your `equal`.
- They set no limit on time or memory.

The build still checks some indexes and sums at run time.

## What's only tested
Three rules of an account aren't proved:
- Two moved pairs join in one move just when they're neighbors within the `gap` on both sides.
- Before, between and after the kept steps, deleted and moved-out steps come before inserted and
  moved-in ones.
- Deleted and inserted spans are as long as they can be.

The tests check those by comparing whole accounts with brute force, for every order of up to six
pairs and for generated inputs, with several gaps and margins.

Speed isn't proved either. The tests put time limits on drafts and repeated phrases with up to 1,000
collisions, on loops with up to three, and on the advice below for NaNs and for a renamed word. They
also compare the time for an account of half a million pairs with the time to find them. Memory has
only been measured by hand.

The tests also cover what the proofs take for granted, or don't reach:
- The pairs agree with brute force on up to 3,000 tokens a side, with good and poor hashes, and on
  shorter inputs with a constant hash or an `equal` that isn't symmetric or isn't transitive. Inputs
  of up to a million tokens get their known answers.
- Tokens can be bytes, words, floats or values that can't be copied.
- A negative gap or margin panics.
- Another project can read and compare a result, but can't build or alter one.
- Another project's library that passes pairs, spans, accounts, moves and steps builds for Python
  and Rust, and gives the right answers in Python.

## Speed
Rolling hashes and a binary search on the length make typical inputs take close to linear time.

**Times depend on the machine,** so use the ones here to compare inputs, and run the benchmark for
your own. Another machine took about twice as long as this table says. Its times are for a million
tokens on each side and a minimum of 5, which take up to about 60 MB, or 160 MB with the collisions.

| Input | Time |
|-|-:|
| Unrelated texts | 0.05 s |
| Shuffled paragraphs | 0.12 s |
| Traces of 20 short loops, which each run up to 100 turns at a time | 0.2 s |
| Random tokens of two kinds | 0.3 s |
| One long loop of four events, against a copy with three changes that the hash doesn't see | 1 s |
| One text twice, with one token in 1,000 changed in a way that the hash doesn't see | 1.5 s |
| One long loop of four events, against a copy with 3,000 random events replaced | 10 to 20 s |
| One repeated token, against runs of it of every length | 10 to 15 s |

**The last two are slow even with a perfect hash.** In both, one side is a single long repetition,
and the other is that repetition cut into pieces of about a thousand different lengths. Each length
takes its own round, and since a piece matches anywhere in the long repetition, each round reads all
that's left of it. The fast traces have no long repetition, so a round only reads the few stretches
that are long enough for it. Other input that repeats this much may be as slow, or slower.

An account's time depends only on the number of pairs, as n log n. For half a million shuffled
pairs, it takes about half as long as finding them, or about as long if a margin has most moves
take an end.

### Collisions
A token collides when it differs from tokens on the other side in a way that the hash doesn't see.
A few such tokens keep the time close to linear. That includes up to three in the trace of a loop,
on either side and anywhere in it.

**What counts is how many tokens collide, and not how many different words.** With many, the time
can be quadratic or worse:

| Input | Minimum | Time |
|-|-:|-:|
| 900,000 different words, but every 30th is `user` on one side and `User` on the other, with one hash | 1 | 15 to 20 s |
| A million different readings, with every 20th a NaN, against themselves | 1 | 25 to 40 s |
| 100,000 readings, with one outage of 50,000 NaNs, against themselves | 5 | 10 to 30 s |
| A loop of four events, 100,000 tokens long, with about 20 changes that the hash doesn't see | 5 | 1 s |
| The same, with about 200 | 5 | 25 s |
| 20,000 tokens with a constant hash | 5 | 2 s |

**Have `hash` see every difference that `equal` does.** If `equal` minds case, hash the word as it
is, with `fnv.hash_64(word)`, and don't fold its case or cut the hash down to a few bits. The
renamed word then takes under a second.

**A NaN equals nothing, so it collides with every NaN on the other side that has its hash.** If
there may be many, tag each reading with its side, and hash a NaN by its tag. That gives the same
pairs, and both inputs above then take under a second. It works for any token that equals nothing.

```stet
fn compare_readings(left: [F64], right: [F64], min_length: tiling.MinLength) -> tiling.Tiling {
  // The tags are bits that no number has.
  tiling.tile(
    left.map(x => (x, u64.max_value())),
    right.map(x => (x, u64.max_value() - 1)),
    min_length,
    equal: (a, b) => a.0 == b.0,
    hash: ((x, tag)) => if x.is_nan() { tag } else { (x + 0.0).bits() },
  )
}
```

The rolling hash isn't keyed, so input that's built to collide can be slow too.
