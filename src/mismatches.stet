// Compares blocks whose fingerprints are the same. One token that differs spoils every window that
// has it, so this remembers where it was, and looks there first. A memory only says where to look,
// so a stale one changes no answer.
import ../tiling { Pair }
import ./suspects { Suspects }

// Pairs whose blocks are the same distance apart lie on one diagonal, and line up the same tokens.
// For each diagonal, `hints` has the left position of the latest mismatch. It's empty until
// there's one to keep, so input with no collisions doesn't pay for it.
//
// In a loop, one odd token spoils thousands of diagonals. There's no telling which token of a
// mismatch is the odd one, so both become suspects.
pub type Mismatches {
  pub readonly any_found: Bool,
  hints: List<Size>,
  on_left: Suspects,
  on_right: Suspects,
}

// Reading a block of up to this many tokens is about as quick as recalling a mismatch in it, so
// where it differs isn't kept.
pub const short = 8

pub fn Mismatches.new() -> Mismatches {
  Mismatches { any_found: false, hints: [], on_left: Suspects.new(), on_right: Suspects.new() }
}

// Says whether the pair's blocks differ in any token. It's inline because a sweep may try thousands
// of columns for each row.
pub inline fn Mismatches.blocks_differ<T>(
  edit self,
  pair: Pair,
  left: [T],
  right: [T],
  equal: pure fn(T, T) -> Bool,
) -> Bool {
  require pair.size > 0, pair.left + pair.size <= left.size, pair.right + pair.size <= right.size
  claim result == not pair.is_match(left, right, equal)

  is_long = pair.size > short
  if is_long and @recall(pair, left, right, equal) is not none { return true }

  // Windows are tried in order of position, so the last mismatch is the one that spoils the most.
  for offset in reverse 0..pair.size {
    if differ(pair, offset, left, right, equal) {
      @any_found = true
      if is_long {
        @hints.grow_to(right.size, 0)
        @hints[diagonal(pair, right.size)] = pair.left + offset
        @on_left.add(pair.left + offset)
        @on_right.add(pair.right + offset)
      }

      return true
    }
  }

  false
}

// Returns an offset at which the pair's blocks differ, if an earlier mismatch points to one.
pub fn Mismatches.recall<T>(
  self,
  pair: Pair,
  left: [T],
  right: [T],
  equal: pure fn(T, T) -> Bool,
) -> Size? {
  require pair.size > 0, pair.left + pair.size <= left.size, pair.right + pair.size <= right.size
  claim if result is some(offset) {
    offset < pair.size and not equal(left[pair.left + offset], right[pair.right + offset])
  }

  hint = try @hints.get(diagonal(pair, right.size))
  if pair.left <= hint < pair.left + pair.size
      and differ(pair, hint - pair.left, left, right, equal) {
    return hint - pair.left
  }

  @on_left.last_differing(pair.left, pair.size, at => differ(pair, at, left, right, equal))
    else @on_right.last_differing(pair.right, pair.size, at => differ(pair, at, left, right, equal))
}

inline fn differ<T>(
  pair: Pair,
  offset: Size,
  left: [T],
  right: [T],
  equal: pure fn(T, T) -> Bool,
) -> Bool {
  not equal(left[pair.left + offset], right[pair.right + offset])
}

// Two diagonals share each number, but no left window is on both.
inline fn diagonal(pair: Pair, right_size: Size) -> Size {
  (pair.right - pair.left).floor_mod(right_size)
}
