// A round takes every match of one size, once there are no longer ones left.
import ./board { Board, Pair }
import ./greedy { are_best_first, is_available, none_left }
import ./mismatches { Mismatches }

// Consecutive tokens that may have a match on the other side.
pub data Window { start: Size, fingerprint: u64 }

// Each side's windows are in order of position, and include all that have a match of this size.
pub data Round { size: Size, left: List<Window>, right: List<Window> } where size > 0

// Gives each left window in turn the first right window that equals it and is still unpaired, which
// is the rule for ties.
pub fn Round.play<T>(
  self,
  edit paired: Board,
  edit mismatches: Mismatches,
  left: [T],
  right: [T],
  equal: pure fn(T, T) -> Bool,
) {
  spec is_due = @is_in_order()
    and are_best_first(old paired.pairs, left, right, equal)
    and every pair: Pair {
      if pair.size >= @size and is_available(pair, old paired.pairs, left, right, equal) {
        @proposes(pair)
      }
    }

  require left.size == paired.left_paired.size, right.size == paired.right_paired.size
  claim left.size == paired.left_paired.size and right.size == paired.right_paired.size
  claim every pair in paired.pairs {
    (old paired.pairs).has(pair) or (pair.size == @size and pair.is_match(left, right, equal))
  }

  claim paired.extends(old paired)

  // If no match is longer, and the round proposes all of its size, it plays as brute force would.
  claim if is_due {
    are_best_first(paired.pairs, left, right, equal)
      and none_left(@size, paired.pairs, left, right, equal)
  }

  var right_starts = starts_by_fingerprint(@right)
  for at, window in @left {
    invariant paired.extends(old paired) and has_only(right_starts, @right)
    invariant if is_due {
      are_best_first(paired.pairs, left, right, equal)
        and every _, starts in right_starts { are_falling(starts) }
    }

    invariant if is_due {
      every pair: Pair {
        if pair.size >= @size and is_available(pair, paired.pairs, left, right, equal) {
          pair.size == @size and any later in at..@left.size {
            @left[later].start == pair.left
              and has_start(right_starts, @left[later].fingerprint, pair.right)
          }
        }
      }
    }

    if not is_free(paired.left_paired, window.start, @size) { continue }
    edit starts = right_starts.get(window.fingerprint) else continue
    add_first_match(
      edit paired,
      edit mismatches,
      window.start,
      edit starts,
      @size,
      left,
      right,
      equal,
    )
  }
}

// Returns the left windows that equal a right one, or that overlap an earlier one that does.
// Finding a match takes `size` comparisons, which is too many to spend on every window.
pub fn Round.plausible_left<T>(
  self,
  edit mismatches: Mismatches,
  left: [T],
  right: [T],
  equal: pure fn(T, T) -> Bool,
) -> List<Window> {
  claim result.size <= @left.size and every window in result { @left.has(window) }
  claim if @is_in_order() { are_in_order(result) }
  claim every pair: Pair {
    if @proposes(pair) and pair.is_match(left, right, equal) {
      any window in result { window.start == pair.left }
    }
  }

  right_starts = starts_by_fingerprint(@right)
  var kept = List<Window>(), trusted_until = 0
  for at, window in @left {
    invariant kept.size <= at and every earlier in kept { @left[..at].has(earlier) }
    invariant every done in 0..at {
      kept.has(@left[done]) or every pair: Pair {
        if pair.left == @left[done].start
            and pair.size == @size
            and has_start(right_starts, @left[done].fingerprint, pair.right) {
          not pair.is_match(left, right, equal)
        }
      }
    }

    if window.start >= trusted_until {
      starts = right_starts.get(window.fingerprint) else continue
      if not has_match(window.start, starts, @size, edit mismatches, left, right, equal) {
        continue
      }

      trusted_until = window.start + @size
    }

    kept.push(window)
  }

  kept
}

// Says whether a left window equals any of the right ones.
inline fn has_match<T>(
  left_start: Size,
  right_starts: [Size],
  size: Size,
  edit mismatches: Mismatches,
  left: [T],
  right: [T],
  equal: pure fn(T, T) -> Bool,
) -> Bool {
  claim result or every pair: Pair {
    if pair.left == left_start and pair.size == size and right_starts.has(pair.right) {
      not pair.is_match(left, right, equal)
    }
  }

  for start in right_starts {
    proposed = Pair { left: left_start, right: start, size }
    if not mismatches.find_in(proposed, left, right, equal) { return true }
  }

  false
}

// The starts are stored last to first, so that the ones that get used are cheap to remove.
fn starts_by_fingerprint(windows: [Window]) -> Map<u64, List<Size>> {
  claim every window in windows { has_start(result, window.fingerprint, window.start) }
  claim has_only(result, windows)
  claim if are_in_order(windows) {
    every _, starts in result { are_falling(starts) }
  }

  var table = Map<u64, List<Size>>()
  for at, window in reverse windows {
    invariant has_only(table, windows) and table.size <= windows.size - at
    invariant every _, starts in table { starts.size <= windows.size - at }
    invariant every done in at..windows.size {
      has_start(table, windows[done].fingerprint, windows[done].start)
    }

    invariant if are_in_order(windows) {
      every _, starts in table {
        are_falling(starts) and every start in starts { at == 0 or start > windows[at - 1].start }
      }
    }

    table.get_or_insert(window.fingerprint, []).push(window.start)
  }

  table
}

// Pairs a left window with the first of the right ones that the board accepts. That's the first to
// be tried, unless fingerprints have collided. It removes the paired ones that it comes to, so that
// the next left window needn't pass them again.
inline fn add_first_match<T>(
  edit paired: Board,
  edit mismatches: Mismatches,
  left_start: Size,
  edit right_starts: List<Size>,
  size: Size,
  left: [T],
  right: [T],
  equal: pure fn(T, T) -> Bool,
) {
  spec starts = old right_starts
  spec is_due = are_falling(starts)
    and are_best_first(old paired.pairs, left, right, equal)
    and every pair: Pair {
      if pair.size >= size and is_available(pair, old paired.pairs, left, right, equal) {
        pair.size == size
          and (pair.left > left_start or (pair.left == left_start and starts.has(pair.right)))
      }
    }

  proved require size > 0
  claim only_lost_paired(right_starts, starts, size, old paired.pairs)
  claim paired.extends(old paired)
  claim every pair in paired.pairs {
    (old paired.pairs).has(pair) or (pair.size == size and pair.is_match(left, right, equal))
  }

  claim if is_due { are_best_first(paired.pairs, left, right, equal) }
  claim if is_due {
    every pair: Pair {
      if pair.size >= size and is_available(pair, paired.pairs, left, right, equal) {
        pair.left > left_start and is_available(pair, old paired.pairs, left, right, equal)
      }
    }
  }

  for at in reverse 0..right_starts.size {
    invariant paired.pairs == old paired.pairs and paired.extends(old paired)
    invariant at <= right_starts.size and right_starts[..at] == starts[..at]
    invariant only_lost_paired(right_starts, starts, size, old paired.pairs)
    invariant every tried: Pair {
      if tried.left == left_start and tried.size == size and starts[at..].has(tried.right) {
        not is_available(tried, old paired.pairs, left, right, equal)
      }
    }

    start = right_starts[at]
    if not is_free(paired.right_paired, start, size) {
      right_starts.remove(at)
      continue
    }

    proposed = Pair { left: left_start, right: start, size }
    if mismatches.find_in(proposed, left, right, equal) { continue }
    if paired.try_add(proposed, left, right, equal) { return }
  }
}

// Says whether a window has no paired token. Only its ends need a look, because pairs are taken
// longest first, so none is short enough to lie between them.
pub fn is_free(is_paired: [Bool], start: Size, size: Size) -> Bool {
  not is_paired[start] and not is_paired[start + size - 1]
}

pub spec fn Round.proposes(self, pair: Pair) -> Bool {
  pair.size == @size and any window in @left {
    window.start == pair.left and has_window(@right, pair.right, window.fingerprint)
  }
}

pub spec fn Round.fits(self, left_size: Int, right_size: Int) -> Bool {
  all_fit(@left, @size, left_size) and all_fit(@right, @size, right_size)
}

pub spec fn all_fit(windows: [Window], size: Int, token_count: Int) -> Bool {
  windows.size <= token_count and every window in windows { window.start + size <= token_count }
}

pub spec fn Round.is_in_order(self) -> Bool { are_in_order(@left) and are_in_order(@right) }

pub spec fn are_in_order(windows: [Window]) -> Bool {
  every later in 0..windows.size {
    every earlier in 0..later { windows[earlier].start < windows[later].start }
  }
}

pub spec fn has_window(windows: [Window], start: Int, fingerprint: u64) -> Bool {
  any window in windows { window.start == start and window.fingerprint == fingerprint }
}

spec fn has_start(table: Map<u64, List<Size>>, fingerprint: u64, start: Size) -> Bool {
  table.get(fingerprint) is some(starts) and starts.has(start)
}

spec fn has_only(table: Map<u64, List<Size>>, windows: [Window]) -> Bool {
  every _, starts in table {
    every start in starts {
      any window in windows { window.start == start }
    }
  }
}

// The starts are those from before, in order, except for some whose windows have a paired token.
spec fn only_lost_paired(starts: [Size], before: [Size], size: Int, taken: [Pair]) -> Bool {
  (every start in starts { before.has(start) })
    and (not are_falling(before) or are_falling(starts))
    and every pair: Pair {
      if pair.size == size
          and before.has(pair.right)
          and every other in taken { pair.is_apart_from(other) } {
        starts.has(pair.right)
      }
    }
}

spec fn are_falling(starts: [Size]) -> Bool {
  every later in 0..starts.size {
    every earlier in 0..later { starts[earlier] > starts[later] }
  }
}
