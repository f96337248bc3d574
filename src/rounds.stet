// A round takes every match of one size, once there are no longer ones left.
import ./board { Board, Pair }

// Consecutive tokens that may have a match on the other side.
pub data Window { start: Size, fingerprint: u64 }

// Each side's windows are in order of position, and include all that have a match of this size.
pub data Round { size: Size, left: List<Window>, right: List<Window> } where size > 0

// Gives each left window in turn the first right window that equals it and is still unpaired, which
// is the rule for ties.
pub fn Round.play<T>(
  self,
  edit paired: Board,
  left: [T],
  right: [T],
  equal: pure fn(T, T) -> Bool,
) {
  require left.size == paired.left_paired.size, right.size == paired.right_paired.size
  claim left.size == paired.left_paired.size and right.size == paired.right_paired.size
  claim every pair in paired.pairs {
    (old paired.pairs).has(pair) or (pair.size == @size and pair.is_match(left, right, equal))
  }

  // The starts are stored last to first, so that the ones that get used can be popped.
  var right_starts = Map<u64, List<Size>>()
  for window in reverse @right {
    right_starts.get_or_insert(window.fingerprint, []).push(window.start)
  }

  for window in @left {
    if not is_free(paired.left_paired, window.start, @size) { continue }
    edit starts = right_starts.get(window.fingerprint) else continue
    while starts.last() is some(start) and not is_free(paired.right_paired, start, @size) {
      _ = starts.pop()
    }

    // The first of these is accepted, unless fingerprints have collided.
    for start in reverse starts {
      pair = Pair { left: window.start, right: start, size: @size }
      if paired.try_add(pair, left, right, equal) { break }
    }
  }
}

// Says whether a window has no paired token. Only its ends need a look, because pairs are taken
// longest first, so none is short enough to lie between them.
pub fn is_free(is_paired: [Bool], start: Size, size: Size) -> Bool {
  not is_paired[start] and not is_paired[start + size - 1]
}

pub spec fn Round.proposes(self, pair: Pair) -> Bool {
  pair.size == @size and any window in @left {
    window.start == pair.left and has_window(@right, pair.right, window.fingerprint)
  }
}

pub spec fn Round.is_in_order(self) -> Bool { are_in_order(@left) and are_in_order(@right) }

pub spec fn are_in_order(windows: [Window]) -> Bool {
  every later in 0..windows.size {
    every earlier in 0..later { windows[earlier].start < windows[later].start }
  }
}

pub spec fn has_window(windows: [Window], start: Int, fingerprint: u64) -> Bool {
  any window in windows { window.start == start and window.fingerprint == fingerprint }
}
