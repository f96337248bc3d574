// Rules out many rows of a grid at once.
//
// In a loop's trace, one odd token can leave thousands of rows with no match, though each has
// thousands of columns with its fingerprint. But those cells lie on only a few thousand diagonals.
// A step down a diagonal moves both windows along by a token, so they line up the same tokens as
// before, and two that differ spoil every cell until they've left the windows.
import ./grid { Grid, are_in_step }
import ./mismatches { Mismatches }

// The columns where a diagonal starts, in a row that's one token after one with the fingerprint
// `after`. The row's other columns carry on a diagonal from there.
data Newcomers { after: u64?, columns: List<Size> }

// Returns the first row from `start` on that the mismatches so far don't rule out. `copies` has the
// columns with each fingerprint, or at least the free ones.
pub fn first_possible_row<T>(
  start: Size,
  cells: Grid,
  copies: Map<u64, List<Size>>,
  mismatches: Mismatches,
  left: [T],
  right: [T],
  equal: pure fn(T, T) -> Bool,
) -> Size {
  // A loop's rows repeat, so their newcomers are kept by fingerprint. Only looking so far ahead
  // keeps that table within the size of the right side.
  var known = Map<u64, Newcomers>(), end = min(cells.rows.size, start + cells.columns.size)
  for row in start..cells.rows.size {
    if row >= end { break }
    fingerprint = cells.rows[row].fingerprint
    columns = copies.get(fingerprint) else continue
    after: u64? = if row > start and are_in_step(cells.rows, row - 1, row) {
      cells.rows[row - 1].fingerprint
    } else {
      none
    }

    if not (known.get(fingerprint) is some(newcomers) and newcomers.after == after) {
      known[fingerprint] = Newcomers {
        after,
        columns: columns.filter(column => is_newcomer(cells, column, after)),
      }
    }

    for column in known[fingerprint].columns {
      end = follow(row, column, end, cells, mismatches, left, right, equal)
    }
  }

  end
}

// Paired columns are left out, or each row would have to pass them all.
inline fn is_newcomer(cells: Grid, column: Size, after: u64?) -> Bool {
  cells.is_free(column)
    and not (after is some(fingerprint)
      and are_in_step(cells.columns, column - 1, column)
      and cells.suits(column - 1, fingerprint))
}

// Returns the first row in which a cell's diagonal may have a match, or `end` if that's sooner.
fn follow<T>(
  row: Size,
  column: Size,
  end: Size,
  cells: Grid,
  mismatches: Mismatches,
  left: [T],
  right: [T],
  equal: pure fn(T, T) -> Bool,
) -> Size {
  var steps = 0
  while row + steps < end
      and are_in_step(cells.rows, row, row + steps)
      and are_in_step(cells.columns, column, column + steps)
      and cells.suits(column + steps, cells.rows[row + steps].fingerprint) {
    pair = cells.pair(row + steps, column + steps)
    offset = mismatches.recall(pair, left, right, equal) else return row + steps
    steps += offset + 1
  }

  end
}
