// A round takes every match of one size, once there are no longer ones left.
import ../tiling { Pair }
import ./board { Board }
import ./greedy { are_best_first, is_available, none_left }
import ./grid { Grid }
import ./mismatches { Mismatches }
import ./sweep { Sweep }
import ./windows { Window, all_fit, are_in_order, has_window, is_free }

// Each side's windows are in order of position, and include all that have a match of this size.
pub data Round { size: Size, left: List<Window>, right: List<Window> } where size > 0

// Gives each left window in turn the first right window that equals it and is still unpaired, which
// is the rule for ties.
pub fn Round.play<T>(
  self,
  edit board: Board,
  edit mismatches: Mismatches,
  left: [T],
  right: [T],
  equal: pure fn(T, T) -> Bool,
) {
  spec is_due = @is_in_order()
    and are_best_first(old board.pairs, left, right, equal)
    and every pair: Pair {
      if pair.size >= @size and is_available(pair, old board.pairs, left, right, equal) {
        @proposes(pair)
      }
    }

  require left.size == board.left_paired.size, right.size == board.right_paired.size
  proved require @fits(left.size, right.size)
  claim left.size == board.left_paired.size and right.size == board.right_paired.size
  claim every pair in board.pairs {
    (old board.pairs).has(pair) or (pair.size == @size and pair.is_match(left, right, equal))
  }

  claim board.extends(old board)

  // If no match is longer, and the round proposes all of its size, it plays as brute force would.
  claim if is_due {
    are_best_first(board.pairs, left, right, equal)
      and none_left(@size, board.pairs, left, right, equal)
  }

  var sweep = Sweep.new(@grid(board.right_paired)), next_row = 0
  for at, window in @left {
    invariant board.extends(old board) and @grid(board.right_paired).is_indexed_by(sweep.copies)
    invariant @grid(board.right_paired).is_barren(at, next_row, left, right, equal)
    invariant if is_due { are_best_first(board.pairs, left, right, equal) }
    invariant if is_due {
      every pair: Pair {
        if pair.size >= @size and is_available(pair, board.pairs, left, right, equal) {
          pair.size == @size and any row in at..@left.size {
            any column in 0..@right.size {
              @left[row].start == pair.left
                and @right[column].start == pair.right
                and @left[row].fingerprint == @right[column].fingerprint
            }
          }
        }
      }
    }

    if at < next_row or not is_free(board.left_paired, window.start, @size) { continue }
    cells = @grid(board.right_paired)
    match sweep.first_match(at, cells, edit mismatches, left, right, equal) {
      :match_in(column) => _ = board.try_add(cells.pair(at, column), left, right, equal)
      :none_before(row) => next_row = row
    }
  }
}

// Returns the left windows that equal a right one, or that overlap an earlier one that does.
// Finding a match takes `size` comparisons, which is too many to spend on every window.
pub fn Round.plausible_left<T>(
  self,
  right_paired: [Bool],
  edit mismatches: Mismatches,
  left: [T],
  right: [T],
  equal: pure fn(T, T) -> Bool,
) -> List<Window> {
  proved require @fits(left.size, right.size), right_paired.size >= right.size
  claim result.size <= @left.size and every window in result { @left.has(window) }
  claim if @is_in_order() { are_in_order(result) }
  claim every pair: Pair {
    if @proposes(pair)
        and pair.is_match(left, right, equal)
        and is_free(right_paired, pair.right, @size) {
      any window in result { window.start == pair.left }
    }
  }

  cells = @grid(right_paired)
  var sweep = Sweep.new(cells), kept = List<Window>(), trusted_until = 0, next_row = 0
  for at, window in @left {
    invariant cells.is_indexed_by(sweep.copies)
      and cells.is_barren(at, next_row, left, right, equal)
    invariant every done in 0..at {
      kept.has(@left[done]) or cells.is_barren(done, done + 1, left, right, equal)
    }

    if at < next_row { continue }
    if window.start >= trusted_until {
      if sweep.first_match(at, cells, edit mismatches, left, right, equal) is :none_before(row) {
        next_row = row
        continue
      }

      trusted_until = window.start + @size
    }

    kept.push(window)
  }

  kept
}

fn Round.grid(self, right_paired: [Bool]) -> Grid {
  Grid { size: @size, rows: @left, columns: @right, right_paired }
}

pub spec fn Round.proposes(self, pair: Pair) -> Bool {
  pair.size == @size and any window in @left {
    window.start == pair.left and has_window(@right, pair.right, window.fingerprint)
  }
}

pub spec fn Round.fits(self, left_size: Int, right_size: Int) -> Bool {
  all_fit(@left, @size, left_size) and all_fit(@right, @size, right_size)
}

pub spec fn Round.is_in_order(self) -> Bool { are_in_order(@left) and are_in_order(@right) }
