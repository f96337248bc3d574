// Rules out many rows of a round at once.
//
// In a loop's trace, one odd token can leave thousands of rows with no match, though each has
// thousands of columns with its fingerprint. But those cells lie on only a few thousand diagonals.
// A step down a diagonal moves both windows along by a token, so they line up the same tokens as
// before, and two that differ spoil every cell until they've left the windows.
import ./mismatches { Mismatches }
import ./rounds { Round }
import ./windows { are_in_step }

// The columns where a diagonal starts, in a row that's one token after one with the fingerprint
// `after`. The row's other columns carry on a diagonal from there.
data Newcomers { after: u64?, columns: List<Size> }

// Returns the first row from `start` on that the mismatches so far don't rule out. `copies` has the
// columns with each fingerprint, or at least the free ones.
pub fn first_possible_row<T>(
  start: Size,
  round: Round,
  right_paired: [Bool],
  copies: Map<u64, List<Size>>,
  mismatches: Mismatches,
  left: [T],
  right: [T],
  equal: pure fn(T, T) -> Bool,
) -> Size {
  proved require round.fits(left.size, right.size),
    right_paired.size >= right.size,
    round.is_indexed_by(copies, right_paired)
  proved require start <= round.rows.size
  claim start <= result and round.is_barren(start, result, right_paired, left, right, equal)

  // A loop's rows repeat, so their newcomers are kept by fingerprint. Only looking so far ahead
  // keeps that table within the size of the right side.
  var known = Map<u64, Newcomers>(), end = min(round.rows.size, start + round.columns.size)
  for row in start..round.rows.size {
    invariant start <= end <= round.rows.size and known.size <= row - start
    invariant end <= start + round.columns.size
    invariant every fingerprint, newcomers in known {
      newcomers.are_complete(fingerprint, round, right_paired)
    }

    invariant round.is_barren(start, min(row, end), right_paired, left, right, equal)
    invariant if row > start {
      every column in 0..round.columns.size {
        is_clear(row - 1, column, end, round, right_paired, left, right, equal)
      }
    }

    if row >= end { break }
    fingerprint = round.rows[row].fingerprint
    columns = copies.get(fingerprint) else continue
    after: u64? = if row > start and are_in_step(round.rows, row - 1, row) {
      round.rows[row - 1].fingerprint
    } else {
      none
    }

    if not (known.get(fingerprint) is some(newcomers) and newcomers.after == after) {
      known[fingerprint] = Newcomers {
        after,
        columns: columns.filter(column => is_newcomer(round, right_paired, column, after)),
      }
    }

    spec limit = end
    newcomers = known[fingerprint]
    prove newcomers.after == after and newcomers.are_complete(fingerprint, round, right_paired)
    for at, column in newcomers.columns {
      invariant row <= end <= limit
      invariant every done in newcomers.columns[..at] {
        is_clear(row, done, end, round, right_paired, left, right, equal)
      }

      end = follow(row, column, end, round, right_paired, mismatches, left, right, equal)
    }

    // Every other cell that may match carries on a diagonal that was followed from an earlier row.
    prove every column in 0..round.columns.size {
      is_clear(row, column, end, round, right_paired, left, right, equal)
    } by {
      if not newcomers.columns.has(column) and round.may_match(row, column, right_paired) {
        prove carries_on(round, right_paired, column, after)
        stays_clear(row, column, limit, round, right_paired, left, right, equal)
      }
    }
  }

  end
}

// Paired columns are left out, or each row would have to pass them all.
inline fn is_newcomer(round: Round, right_paired: [Bool], column: Size, after: u64?) -> Bool {
  round.is_free(column, right_paired)
    and not (after is some(fingerprint)
      and are_in_step(round.columns, column - 1, column)
      and round.suits(column - 1, fingerprint, right_paired))
}

// Returns the first row in which a cell's diagonal may have a match, or `end` if that's sooner.
fn follow<T>(
  row: Size,
  column: Size,
  end: Size,
  round: Round,
  right_paired: [Bool],
  mismatches: Mismatches,
  left: [T],
  right: [T],
  equal: pure fn(T, T) -> Bool,
) -> Size {
  proved require round.fits(left.size, right.size),
    right_paired.size >= right.size,
    row <= end <= round.rows.size
  claim row <= result <= end
    and is_clear(row, column, result, round, right_paired, left, right, equal)

  var steps = 0
  while row + steps < end
      and are_in_step(round.rows, row, row + steps)
      and are_in_step(round.columns, column, column + steps)
      and round.suits(column + steps, round.rows[row + steps].fingerprint, right_paired) {
    decreases end - row - steps

    // Each cell that it has jumped over lines up the two tokens that differed.
    invariant is_clear(row, column, row + steps, round, right_paired, left, right, equal)

    pair = round.pair(row + steps, column + steps)
    offset = mismatches.recall(pair, left, right, equal) else return row + steps
    steps += offset + 1
  }

  end
}

// The claims are written in terms of these definitions.

// Each cell of a diagonal, from this one to the row `last`, may match and is a token after the
// one before.
spec fn is_unbroken(row: Int, column: Int, last: Int, round: Round, right_paired: [Bool]) -> Bool {
  every later in row..=last {
    round.may_match(later, column + later - row, right_paired)
      and 0 <= row
      and 0 <= column
      and round.rows[later].start == round.rows[row].start + later - row
      and round.columns[column + later - row].start == round.columns[column].start + later - row
  }
}

// A cell's diagonal has no match until it breaks off or reaches the row `end`.
spec fn is_clear<T: Exact>(
  row: Int,
  column: Int,
  end: Int,
  round: Round,
  right_paired: [Bool],
  left: [T],
  right: [T],
  equal: fn(T, T) -> Bool,
) -> Bool {
  every last in row..end {
    if is_unbroken(row, column, last, round, right_paired) {
      not round.matches(last, column + last - row, right_paired, left, right, equal)
    }
  }
}

spec fn carries_on(round: Round, right_paired: [Bool], column: Int, after: u64?) -> Bool {
  0 <= column < round.columns.size
    and round.is_vacant(column - 1, right_paired)
    and round.columns[column - 1].fingerprint == after
    and round.columns[column].start == round.columns[column - 1].start + 1
}

spec fn Newcomers.are_complete(self, fingerprint: u64, round: Round, right_paired: [Bool]) -> Bool {
  (every column in @columns { column < round.columns.size })
    and every column, window in round.columns {
      if window.fingerprint == fingerprint and round.is_vacant(column, right_paired) {
        @columns.has(column) or carries_on(round, right_paired, column, @after)
      }
    }
}

proof fn stays_clear<T: Exact>(
  row: Int,
  column: Int,
  end: Int,
  round: Round,
  right_paired: [Bool],
  left: [T],
  right: [T],
  equal: fn(T, T) -> Bool,
) {
  require 1 <= row < round.rows.size, round.rows[row].start == round.rows[row - 1].start + 1
  require carries_on(round, right_paired, column, round.rows[row - 1].fingerprint)
  require is_clear(row - 1, column - 1, end, round, right_paired, left, right, equal)
  claim is_clear(row, column, end, round, right_paired, left, right, equal)
}
