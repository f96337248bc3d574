# Notes

## Rules that must always hold
1. The two blocks of a pair are equal token for token, and at least as long as my minimum.
2. No token belongs to two pairs.
3. Every token is reported once: in a pair, or as unmatched.
4. Nothing is missed: the unpaired tokens hold no common run that reaches my minimum.
5. I get the pairs that brute force would, by taking the longest match again and again. A tie goes
   to the match that starts first on the left, and then to the one that starts first on the right.
6. A hash that collides costs me time, and never changes the answer.
7. Only `tile` makes a result. I can read it, but can't build or alter one.
8. An account's left spans, read in order, give every left token once and in order, and likewise on
   the right. A move's own steps do the same for its two spans.
9. As few paired tokens as possible are called moved: the kept pairs are in the same order on both
   sides, and no such set has more tokens.
10. Every pair is kept exactly once, in the main list or in one move, and nothing else is kept.
11. With a margin of 0, or none given, a move takes nothing: it spans from its first pair's start to
    its last pair's end.
12. The margin never changes which pairs stayed, which pairs make up each move, or the moves'
    numbers.
13. Any equality is allowed, so nothing may assume that it's reflexive, symmetric or transitive.

## Other rules
- `hash` is called once for each token, and `equal` always gets the left token first.
- A token that equals nothing, such as a NaN, is never paired.
- A few collisions don't make the time quadratic or worse, in ordinary input or in a loop's trace.
  With up to three, on either side and anywhere in a loop of two or more events, the time grows
  roughly in step with the length.
- "A few" counts the tokens that collide, and not the different words. Every NaN counts, and so does
  every copy of a word that's renamed to one with the same hash. Many may take quadratic time, which
  the owner has accepted.
- A `hash` that disagrees with `equal` isn't noticed, and a collision inside a long run of one token
  may be slow. The owner has accepted both.
- Giving a format to a record that holds a whole `Tiling` is an error at compile time. The owner has
  accepted that.
- An account of half a million shuffled pairs takes about as long as finding them, or less.
