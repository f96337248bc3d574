# Notes

## Open questions
- Should `tile` try to notice a `hash` that disagrees with `equal`? Today it misses those matches
  without a word, as with 0.0 and -0.0 hashed by their bits. A full check would compare every two
  tokens, and a sample would only catch some.
- Is a collision inside a long run of one token worth more work? 100,000 copies with one collision
  take 100 s. I took the spec's "highly repetitive ones can take cubic time" to allow that. It could
  be fast if `equal` had to be a true equivalence, which would rule out wildcards and tolerances.
- Should callers be able to build a `Tiling`? Today they can, and one with a span that ends before
  it starts can score outside 0 to 1. Read-only fields would stop that, and break any caller that
  builds one.

## Rules that must always hold
1. The two blocks of a pair are equal token for token, and at least as long as my minimum.
2. No token belongs to two pairs.
3. Every token is reported once: in a pair, or as unmatched.
4. Nothing is missed: the unpaired tokens hold no common run that reaches my minimum.
5. I get the pairs that brute force would, by taking the longest match again and again. A tie goes
   to the match that starts first on the left, and then to the one that starts first on the right.
6. A hash that collides costs me time, and never changes the answer.

## Other rules
- `hash` is called once for each token, and `equal` always gets the left token first.
- `equal` needn't be reflexive or transitive. A token that equals nothing, such as a NaN, is never
  paired.
- A few collisions or NaNs in ordinary input don't make the time quadratic or worse.
