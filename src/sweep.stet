// Finds the first match of each row in turn, among the columns with its fingerprint.
import ./diagonals
import ./mismatches { Mismatches, short }
import ./rounds { Round }
import ./windows { all_fit }

// `copies` has the columns with each fingerprint. They're stored last to first, so that the ones
// that get paired are cheap to remove.
pub type Sweep { pub readonly copies: Map<u64, List<Size>> }
  claim every _, columns in @copies { are_falling(columns) }

// A row either has a match in some column, or there's none in the rows from it up to some other.
pub type Outcome = match_in(Size) | none_before(Size)

// Trying this many columns is about as quick as ruling the row out ahead of time.
const few = 4

pub fn Sweep.new(round: Round) -> Sweep {
  claim every right_paired: List<Bool> { round.is_indexed_by(result.copies, right_paired) }

  var copies = Map<u64, List<Size>>()
  for column, window in reverse round.columns {
    invariant copies.size <= round.columns.size - column
    invariant every _, columns in copies {
      columns.size <= round.columns.size - column
        and every done in columns { column <= done < round.columns.size }
    }

    invariant every done in column..round.columns.size {
      copies.get(round.columns[done].fingerprint) is some(columns) and columns.has(done)
    }

    copies.get_or_insert(window.fingerprint, []).push(column)
  }

  Sweep { copies }
}

// Finds the first free column whose window equals the row's. That's the first to be tried, unless
// fingerprints have collided. It's inline because most rows of a repetitive input return at once.
pub inline fn Sweep.first_match<T>(
  edit self,
  row: Size,
  round: Round,
  right_paired: [Bool],
  edit mismatches: Mismatches,
  left: [T],
  right: [T],
  equal: pure fn(T, T) -> Bool,
) -> Outcome {
  proved require round.fits(left.size, right.size),
    right_paired.size >= right.size,
    round.is_indexed_by(@copies, right_paired),
    row < round.rows.size
  claim round.is_indexed_by(@copies, right_paired)
  claim match result {
    :match_in(column) => round.is_vacant(column, right_paired)
      and round.pair(row, column).is_match(left, right, equal)
      and every earlier in 0..column {
        not round.matches(row, earlier, right_paired, left, right, equal)
      }
    :none_before(end) => row < end and round.is_barren(row, end, right_paired, left, right, equal)
  }

  edit columns = @copies.get(round.rows[row].fingerprint) else return :none_before(row + 1)
  var found: Size? = none, paired_from = columns.size
  for at, column in reverse columns {
    invariant every tried in columns[at..] {
      not round.matches(row, tried, right_paired, left, right, equal)
    }

    if not round.is_free(column, right_paired) {
      paired_from = at
    } else if not mismatches.blocks_differ(round.pair(row, column), left, right, equal) {
      found = column
      break
    }
  }

  if paired_from < columns.size { drop_paired(edit columns, paired_from, round, right_paired) }
  if found is some(column) { return :match_in(column) }
  if columns.size <= few or round.size <= short { return :none_before(row + 1) }
  :none_before(
    diagonals.first_possible_row(
      row + 1,
      round,
      right_paired,
      @copies,
      mismatches,
      left,
      right,
      equal,
    )
  )
}

// Removes the paired columns from a position on, so that the next row needn't pass them again.
fn drop_paired(edit columns: List<Size>, from: Size, round: Round, right_paired: [Bool]) {
  proved require from <= columns.size, are_falling(columns)
  proved require all_fit(round.columns, round.size, right_paired.size),
    every column in columns { column < round.columns.size }
  claim are_falling(columns) and every column in columns { (old columns).has(column) }
  claim every column in old columns {
    if round.is_vacant(column, right_paired) { columns.has(column) }
  }

  free = columns[from..].filter(column => round.is_free(column, right_paired))
  columns.truncate(from)
  columns.extend(free)
}

spec fn are_falling(columns: [Size]) -> Bool {
  every later in 0..columns.size {
    every earlier in 0..later { columns[earlier] > columns[later] }
  }
}
