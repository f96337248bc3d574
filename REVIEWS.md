# Reviews

## 2027-01-06, at 774af67
One bug, in speed. I saw no wrong answer and no panic on allowed input.

### What I tried
All of it ran in another project that had added the package, built with `stet build`.
- 20,000 generated inputs of up to about 80 tokens agreed with a separate brute force, on the pairs,
  the unmatched spans, the score and the whole account. They had many ties, empty sides, tokens that
  equal nothing, perfect, poor and constant hashes, and minimums, gaps and margins of up to the
  largest Int.
- I timed up to a million tokens a side: prose, loops, runs, Fibonacci and Thue-Morse words and a
  reversed sequence, and several of those with collisions or NaNs. An account always took less time
  than finding its pairs.
- The README's advice on floats and on JSON works. A minimum of 0, a negative gap and a negative
  margin each panic, as it says.

### Bug: one collision in the trace of a loop makes the time quadratic
**Input.** A loop of four events runs 50,000 times. In the second trace one event differs, in a way
that the hash doesn't see.

```stet
var one = List<Int>()
for _ in 0..50_000 { one.extend([1, 2, 3, 4]) }
var other = copy one
other[100_000] += 256
found = tiling.tile(one, other, 5, (a, b) => a == b, x => u64(x % 256))
```

**The right answer.** Two pairs, 0..100000 and 100001..200000 on both sides, in about the 0.07 s
that the hash `u64(x)` takes. NOTES.md says that a few collisions in ordinary input don't make the
time quadratic, and SPEC.md names execution traces as a use. The owner accepted a slow collision only
"inside a long run of one token", and the README warns only of that and of collisions everywhere.
Here there's one collision, and no token is next to a copy of itself. SPEC.md does allow highly
repetitive input to be slow, but this input is fast until that one token collides.

**What it did.** It gave the right pairs after 97 s. Twice the tokens take about four times as long:
with other jobs running, 50,000 took 6 s, 100,000 took 35 s and 200,000 took 165 s. Longer loops
suffer too. A loop of 100 different events, a million tokens long, took 117 s with one collision in
the middle, and 0.2 s without.

### For the owner to decide
- **Many NaNs take quadratic time, even when they're scattered.** NOTES.md only promises speed for a
  few, but readings with missing values can have many, and the README's Speed section never says
  that NaNs count as collisions. A million different tokens with every 20th a NaN, against
  themselves with a minimum of 1, took 33 s (9 s for half a million), and 0.15 s with ordinary
  unmatched tokens in the NaNs' places. One gap of 50,000 NaNs in 100,000 tokens took 47 s with a
  minimum of 5. Should this be fast, or should the README warn of it?
- **An everyday trace is as slow as the README's worst case, with a perfect hash.** A loop of four
  events, a million tokens long, against a copy with 3,000 random events replaced, took 16 s. The
  README's worst case took 14 s here, and its row for "Traces of loops" says 0.2 s. SPEC.md allows
  this, but a profiler's author wouldn't expect it from that table.

## 2027-01-06, a second review, at 2f89cfb
No new bug. I saw no wrong answer and no panic. The code hasn't changed, so the bug above is still
open.

### What I tried
Apart from the benchmark, it all ran in other projects that had added the package.
- Other kinds of token: tuples, optionals, lists, large arrays, variants, Chars, empty records,
  records that borrow, and indexes that the closures look up. Also overlapping slices of one list,
  16 tasks that share a result, and an account written as JSON and read back.
- JavaScript and Wasm builds. On 5,000 generated texts, with collisions and words outside ASCII,
  their pairs agreed with a brute force, and their whole answers with each other. In 300 drafts built
  from known moves, edited at both ends and inside, both found exactly those moves. A million words
  took 3.8 s in JavaScript and 0.4 s in Wasm.
- Times on 4.7 MB of real source code, as characters, words and lines, with its blocks shuffled and
  one half against the other, and as characters with its indents changed. Each took under 3 s.
- Times on a million tokens, changing the minimum or swapping the sides: an excerpt against the whole,
  many copies of a document against one, sparse data, and a few collisions outside any loop. Apart
  from the first case below, only input that's highly repetitive on both sides was slow, as above.
- The README's two examples print what it says, in a caller's `stet release`. The benchmark's times
  are close to its table.
- A caller's own `never panics` claim over `tile`, `account` and `similarity()`, with words as
  tokens, is proved by `stet prove --thorough`, though a plain `stet prove` gave up on it.

### For the owner to decide
- **Replacing one word throughout a text takes quadratic time, if the old and new words share a
  hash.** Take words that are all different, except that every 30th is `user`, and a copy with `User`
  in those places. Use `==`, the hash `fnv.hash_64(word.lower_ascii())` and a minimum of 1. The pairs
  were right, but half a million words took 6 s, a million 22 s and two million 178 s. Two million
  take 0.4 s with `fnv.hash_64(word)`, and 3.4 s with a minimum of 2. In a million tokens of real
  source code, such a renaming of `self` took 8 s (7 s with a minimum of 2), against 0.2 s. I don't
  count it as a bug, since the README warns of collisions "everywhere". But only two words of the
  vocabulary collide, in 2 or 3% of the tokens. Is that one of the "few collisions" that NOTES.md says
  stay fast?
- **A caller's library for Python or Rust can't return the package's types.** An `export fn` that
  returns `found.pairs` fails under `stet build --lib python`, with "Its result has Pair, which isn't
  pub, or is in a private module". So does one that returns spans or an account, and `--lib rust`
  refuses pairs too. The same types build for JavaScript, Wasm and C, and copying the pairs into the
  caller's own record builds for Python. Nothing promises this. Should it work?
