// Finds the first match of each left window in turn, among the right ones with its fingerprint.
import ./diagonals
import ./grid { Grid }
import ./mismatches { Mismatches, short }

// `copies` has the columns with each fingerprint. They're stored last to first, so that the ones
// that get paired are cheap to remove.
pub type Sweep { pub readonly copies: Map<u64, List<Size>> }
  claim every _, columns in @copies { are_falling(columns) }

// A row either has a match in some column, or there's none in the rows from it up to some other.
pub type Outcome = match_in(Size) | none_before(Size)

// Trying this many columns is about as quick as ruling the row out ahead of time.
const few = 4

pub fn Sweep.new(cells: Grid) -> Sweep {
  claim cells.is_indexed_by(result.copies)

  var copies = Map<u64, List<Size>>()
  for column, window in reverse cells.columns {
    invariant copies.size <= cells.columns.size - column
    invariant every _, columns in copies {
      columns.size <= cells.columns.size - column
        and every done in columns { column <= done < cells.columns.size }
    }

    invariant every done in column..cells.columns.size {
      copies.get(cells.columns[done].fingerprint) is some(columns) and columns.has(done)
    }

    copies.get_or_insert(window.fingerprint, []).push(column)
  }

  Sweep { copies }
}

// Finds the first free column whose window equals the row's. That's the first to be tried, unless
// fingerprints have collided. It's inline because most rows of a repetitive input return at once.
pub inline fn Sweep.first_match<T>(
  edit self,
  row: Size,
  cells: Grid,
  edit mismatches: Mismatches,
  left: [T],
  right: [T],
  equal: pure fn(T, T) -> Bool,
) -> Outcome {
  proved require cells.fits(left.size, right.size),
    cells.is_indexed_by(@copies),
    row < cells.rows.size
  claim cells.is_indexed_by(@copies)
  claim match result {
    :match_in(column) => cells.is_vacant(column)
      and cells.pair(row, column).is_match(left, right, equal)
      and every earlier in 0..column { not cells.matches(row, earlier, left, right, equal) }
    :none_before(end) => row < end and cells.is_barren(row, end, left, right, equal)
  }

  edit columns = @copies.get(cells.rows[row].fingerprint) else return :none_before(row + 1)
  var found: Size? = none, paired_from = columns.size
  for at, column in reverse columns {
    invariant every tried in columns[at..] { not cells.matches(row, tried, left, right, equal) }

    if not cells.is_free(column) {
      paired_from = at
    } else if not mismatches.blocks_differ(cells.pair(row, column), left, right, equal) {
      found = column
      break
    }
  }

  if paired_from < columns.size { drop_paired(edit columns, paired_from, cells) }
  if found is some(column) { return :match_in(column) }
  if columns.size <= few or cells.size <= short { return :none_before(row + 1) }
  :none_before(
    diagonals.first_possible_row(row + 1, cells, @copies, mismatches, left, right, equal)
  )
}

// Removes the paired columns from a position on, so that the next row needn't pass them again.
fn drop_paired(edit columns: List<Size>, from: Size, cells: Grid) {
  proved require from <= columns.size, are_falling(columns)
  claim are_falling(columns) and every column in columns { (old columns).has(column) }
  claim every column in old columns {
    if cells.is_vacant(column) { columns.has(column) }
  }

  free = columns[from..].filter(column => cells.is_free(column))
  columns.truncate(from)
  columns.extend(free)
}

spec fn are_falling(columns: [Size]) -> Bool {
  every later in 0..columns.size {
    every earlier in 0..later { columns[earlier] > columns[later] }
  }
}
