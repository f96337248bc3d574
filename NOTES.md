# Notes

## Open questions
None.

## Rules that must always hold
1. The two blocks of a pair are equal token for token, and at least as long as my minimum.
2. No token belongs to two pairs.
3. Every token is reported once: in a pair, or as unmatched.
4. Nothing is missed: the unpaired tokens hold no common run that reaches my minimum.
5. I get the pairs that brute force would, by taking the longest match again and again. A tie goes
   to the match that starts first on the left, and then to the one that starts first on the right.
6. A hash that collides costs me time, and never changes the answer.

## Other rules
- `hash` is called once for each token, and `equal` always gets the left token first.
- `equal` needn't be reflexive or transitive. A token that equals nothing, such as a NaN, is never
  paired.
