// Compares blocks whose fingerprints are the same. One token that differs spoils every window that
// has it, so this remembers where it was, and looks there first.
import ./board { Pair }

// Pairs whose blocks are the same distance apart lie on one diagonal, and line up the same tokens.
// For each diagonal, `hints` has the left position of the latest mismatch. It's empty until there's
// been one. A hint only says where to look, so a stale one changes no answer.
pub type Mismatches { hints: List<Size> }

pub fn Mismatches.new() -> Mismatches { Mismatches { hints: [] } }

pub fn Mismatches.any_found(self) -> Bool { not @hints.is_empty() }

// Says whether the pair's blocks differ in any token.
pub fn Mismatches.find_in<T>(
  edit self,
  pair: Pair,
  left: [T],
  right: [T],
  equal: pure fn(T, T) -> Bool,
) -> Bool {
  require pair.size > 0, pair.left + pair.size <= left.size, pair.right + pair.size <= right.size
  claim result == not pair.is_match(left, right, equal)

  // Two diagonals share each hint, but no left window is on both.
  diagonal = (pair.right - pair.left).floor_mod(right.size)
  if @hints.get(diagonal) is some(at) and pair.left <= at < pair.left + pair.size {
    offset = at - pair.left
    if not equal(left[pair.left + offset], right[pair.right + offset]) { return true }
  }

  // Windows are tried in order of position, so the last mismatch is the one that spoils the most.
  for offset in reverse 0..pair.size {
    if not equal(left[pair.left + offset], right[pair.right + offset]) {
      @hints.grow_to(right.size, 0)
      @hints[diagonal] = pair.left + offset
      return true
    }
  }

  false
}
