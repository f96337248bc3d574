// Finds the first match of each left window in turn, among the right ones with its fingerprint.
import ./diagonals
import ./grid { Grid }
import ./mismatches { Mismatches, short }

// `copies` has the columns with each fingerprint. They're stored last to first, so that the ones
// that get paired are cheap to remove.
pub type Sweep { copies: Map<u64, List<Size>> }

// A row either has a match in some column, or there's none in the rows from it up to some other.
pub type Outcome = match_in(Size) | none_before(Size)

// Trying this many columns is about as quick as ruling the row out ahead of time.
const few = 4

pub fn Sweep.new(cells: Grid) -> Sweep {
  var copies = Map<u64, List<Size>>()
  for column, window in reverse cells.columns {
    copies.get_or_insert(window.fingerprint, []).push(column)
  }

  Sweep { copies }
}

// Finds the first free column whose window equals the row's. That's the first to be tried, unless
// fingerprints have collided.
pub fn Sweep.first_match<T>(
  edit self,
  row: Size,
  cells: Grid,
  edit mismatches: Mismatches,
  left: [T],
  right: [T],
  equal: pure fn(T, T) -> Bool,
) -> Outcome {
  edit columns = @copies.get(cells.rows[row].fingerprint) else return :none_before(row + 1)
  var found: Size? = none, paired_from = columns.size
  for at, column in reverse columns {
    if not cells.is_free(column) {
      paired_from = at
    } else if not mismatches.find_in(cells.pair(row, column), left, right, equal) {
      found = column
      break
    }
  }

  if paired_from < columns.size { drop_paired(edit columns, paired_from, cells) }
  if found is some(column) { return :match_in(column) }
  if columns.size <= few or cells.size <= short { return :none_before(row + 1) }
  :none_before(
    diagonals.first_possible_row(row + 1, cells, @copies, mismatches, left, right, equal)
  )
}

// Removes the paired columns from a position on, so that the next row needn't pass them again.
fn drop_paired(edit columns: List<Size>, from: Size, cells: Grid) {
  free = columns[from..].filter(column => cells.is_free(column))
  columns.truncate(from)
  columns.extend(free)
}
