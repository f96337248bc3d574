# Notes

## Rules that must always hold
1. The two blocks of a pair are equal token for token, and at least as long as the minimum. So a
   token that equals nothing, such as a NaN, is never paired.
2. Every token is reported exactly once: in one pair, or as unmatched.
3. Nothing is missed: the unpaired tokens hold no common run that reaches the minimum.
4. The pairs are the ones that brute force finds, by taking the longest match again and again. A tie
   goes to the match that starts first on the left, and then to the one that starts first on the
   right.
5. A hash that collides costs time, and never changes the answer.
6. Any equality is allowed, so nothing may assume that it's reflexive, symmetric or transitive.
7. Only `tile` makes a result. A caller can read it, but can't build or alter one.
8. An account's left spans, read in order, give every left token once and in order, and likewise on
   the right. A move's own steps do the same for its two spans.
9. As few paired tokens as possible are called moved: the kept pairs are in the same order on both
   sides, and no such set has more tokens.
10. Every pair is kept exactly once, in the main list or in one move, and nothing else is kept.
11. A margin only widens moves. It never changes which pairs stayed, which pairs make up each move,
    or the moves' numbers. With a margin of 0, or none given, a move spans from its first pair's
    start to its last pair's end.

## Other rules
- README.md's promise that a few colliding tokens keep the time close to linear is for ordinary
  input, and for a loop of two or more events. Inside a long run of one token, even one may be slow.
- Giving a format, such as JSON, to a record that holds a whole `Tiling` is an error at compile
  time.
