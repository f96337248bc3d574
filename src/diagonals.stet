// Rules out many rows of a grid at once.
//
// In a loop's trace, one odd token can leave thousands of rows with no match, though each has
// thousands of columns with its fingerprint. But those cells lie on only a few thousand diagonals.
// A step down a diagonal moves both windows along by a token, so they line up the same tokens as
// before, and two that differ spoil every cell until they've left the windows.
import ./grid { Grid }
import ./mismatches { Mismatches }
import ./windows { are_in_step }

// The columns where a diagonal starts, in a row that's one token after one with the fingerprint
// `after`. The row's other columns carry on a diagonal from there.
data Newcomers { after: u64?, columns: List<Size> }

// Returns the first row from `start` on that the mismatches so far don't rule out. `copies` has the
// columns with each fingerprint, or at least the free ones.
pub fn first_possible_row<T>(
  start: Size,
  cells: Grid,
  copies: Map<u64, List<Size>>,
  mismatches: Mismatches,
  left: [T],
  right: [T],
  equal: pure fn(T, T) -> Bool,
) -> Size {
  proved require cells.fits(left.size, right.size), cells.is_indexed_by(copies)
  proved require start <= cells.rows.size
  claim start <= result and cells.is_barren(start, result, left, right, equal)

  // A loop's rows repeat, so their newcomers are kept by fingerprint. Only looking so far ahead
  // keeps that table within the size of the right side.
  var known = Map<u64, Newcomers>(), end = min(cells.rows.size, start + cells.columns.size)
  for row in start..cells.rows.size {
    invariant start <= end <= cells.rows.size and known.size <= row - start
    invariant end <= start + cells.columns.size
    invariant every fingerprint, newcomers in known { newcomers.are_complete(fingerprint, cells) }
    invariant cells.is_barren(start, min(row, end), left, right, equal)
    invariant if row > start {
      every column in 0..cells.columns.size {
        is_clear(row - 1, column, end, cells, left, right, equal)
      }
    }

    if row >= end { break }
    fingerprint = cells.rows[row].fingerprint
    columns = copies.get(fingerprint) else continue
    after: u64? = if row > start and are_in_step(cells.rows, row - 1, row) {
      cells.rows[row - 1].fingerprint
    } else {
      none
    }

    if not (known.get(fingerprint) is some(newcomers) and newcomers.after == after) {
      known[fingerprint] = Newcomers {
        after,
        columns: columns.filter(column => is_newcomer(cells, column, after)),
      }
    }

    spec limit = end
    newcomers = known[fingerprint]
    prove newcomers.after == after and newcomers.are_complete(fingerprint, cells)
    for at, column in newcomers.columns {
      invariant row <= end <= limit
      invariant every done in newcomers.columns[..at] {
        is_clear(row, done, end, cells, left, right, equal)
      }

      end = follow(row, column, end, cells, mismatches, left, right, equal)
    }

    // Every other cell that may match carries on a diagonal that was followed from an earlier row.
    prove every column in 0..cells.columns.size {
      is_clear(row, column, end, cells, left, right, equal)
    } by {
      if not newcomers.columns.has(column) and cells.may_match(row, column) {
        prove carries_on(cells, column, after)
        stays_clear(row, column, limit, cells, left, right, equal)
      }
    }
  }

  end
}

// Paired columns are left out, or each row would have to pass them all.
inline fn is_newcomer(cells: Grid, column: Size, after: u64?) -> Bool {
  cells.is_free(column)
    and not (after is some(fingerprint)
      and are_in_step(cells.columns, column - 1, column)
      and cells.suits(column - 1, fingerprint))
}

// Returns the first row in which a cell's diagonal may have a match, or `end` if that's sooner.
fn follow<T>(
  row: Size,
  column: Size,
  end: Size,
  cells: Grid,
  mismatches: Mismatches,
  left: [T],
  right: [T],
  equal: pure fn(T, T) -> Bool,
) -> Size {
  proved require cells.fits(left.size, right.size), row <= end <= cells.rows.size
  claim row <= result <= end and is_clear(row, column, result, cells, left, right, equal)

  var steps = 0
  while row + steps < end
      and are_in_step(cells.rows, row, row + steps)
      and are_in_step(cells.columns, column, column + steps)
      and cells.suits(column + steps, cells.rows[row + steps].fingerprint) {
    decreases end - row - steps

    // Each cell that it has jumped over lines up the two tokens that differed.
    invariant is_clear(row, column, row + steps, cells, left, right, equal)

    pair = cells.pair(row + steps, column + steps)
    offset = mismatches.recall(pair, left, right, equal) else return row + steps
    steps += offset + 1
  }

  end
}

// The claims are written in terms of these definitions.

// Each cell of a diagonal, from this one to the row `last`, may match and is a token after the
// one before.
spec fn is_unbroken(row: Int, column: Int, last: Int, cells: Grid) -> Bool {
  every later in row..=last {
    cells.may_match(later, column + later - row)
      and 0 <= row
      and 0 <= column
      and cells.rows[later].start == cells.rows[row].start + later - row
      and cells.columns[column + later - row].start == cells.columns[column].start + later - row
  }
}

// A cell's diagonal has no match until it breaks off or reaches the row `end`.
spec fn is_clear<T: Exact>(
  row: Int,
  column: Int,
  end: Int,
  cells: Grid,
  left: [T],
  right: [T],
  equal: fn(T, T) -> Bool,
) -> Bool {
  every last in row..end {
    if is_unbroken(row, column, last, cells) {
      not cells.matches(last, column + last - row, left, right, equal)
    }
  }
}

spec fn carries_on(cells: Grid, column: Int, after: u64?) -> Bool {
  0 <= column < cells.columns.size
    and cells.is_vacant(column - 1)
    and cells.columns[column - 1].fingerprint == after
    and cells.columns[column].start == cells.columns[column - 1].start + 1
}

spec fn Newcomers.are_complete(self, fingerprint: u64, cells: Grid) -> Bool {
  (every column in @columns { column < cells.columns.size })
    and every column, window in cells.columns {
      if window.fingerprint == fingerprint and cells.is_vacant(column) {
        @columns.has(column) or carries_on(cells, column, @after)
      }
    }
}

proof fn stays_clear<T: Exact>(
  row: Int,
  column: Int,
  end: Int,
  cells: Grid,
  left: [T],
  right: [T],
  equal: fn(T, T) -> Bool,
) {
  require 1 <= row < cells.rows.size, cells.rows[row].start == cells.rows[row - 1].start + 1
  require carries_on(cells, column, cells.rows[row - 1].fingerprint)
  require is_clear(row - 1, column - 1, end, cells, left, right, equal)
  claim is_clear(row, column, end, cells, left, right, equal)
}
