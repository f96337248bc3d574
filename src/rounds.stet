// A round has the windows of one size that may match, as a grid. Each left window is a row, each
// right one is a column, and each cell is a pair that could be taken.
//
// Columns get paired while a round is played, so the functions that care are given the board's
// current marks, as `right_paired`.
import ../tiling { Pair }
import ./regions { Regions }
import ./sequences { Sequence, is_candidate }
import ./windows { Window, all_fit, are_in_order, has_window, is_free }

// The rows and the columns are in order of position, and include all that have a match.
pub data Round { size: Size, rows: List<Window>, columns: List<Window> } where size > 0

// Returns the round that tries the regions' unpaired windows.
pub fn Round.of(regions: Regions, left: Sequence, right: Sequence) -> Round {
  require regions.fit(left.size(), right.size())
  claim result.size == regions.size and result.is_in_order()
  claim result.fits(left.size(), right.size())
  claim every pair: Pair {
    if pair.size == regions.size and is_candidate(pair, left, right) and regions.hold(pair) {
      result.proposes(pair)
    }
  }

  Round {
    size: regions.size,
    rows: left.windows_in(regions.left, regions.size),
    columns: right.windows_in(regions.right, regions.size),
  }
}

pub inline fn Round.pair(self, row: Size, column: Size) -> Pair {
  Pair { left: @rows[row].start, right: @columns[column].start, size: @size }
}

pub inline fn Round.is_free(self, column: Size, right_paired: [Bool]) -> Bool {
  is_free(right_paired, @columns[column].start, @size)
}

// Says whether a column could match a row that has this fingerprint.
pub inline fn Round.suits(self, column: Size, fingerprint: u64, right_paired: [Bool]) -> Bool {
  @columns[column].fingerprint == fingerprint and @is_free(column, right_paired)
}

// The claims are written in terms of these definitions.

pub spec fn Round.fits(self, left_size: Int, right_size: Int) -> Bool {
  all_fit(@rows, @size, left_size) and all_fit(@columns, @size, right_size)
}

pub spec fn Round.is_in_order(self) -> Bool { are_in_order(@rows) and are_in_order(@columns) }

// The pair is a cell whose row and column have the same fingerprint.
pub spec fn Round.proposes(self, pair: Pair) -> Bool {
  pair.size == @size and any window in @rows {
    window.start == pair.left and has_window(@columns, pair.right, window.fingerprint)
  }
}

// The column exists, and is free.
pub spec fn Round.is_vacant(self, column: Int, right_paired: [Bool]) -> Bool {
  0 <= column < @columns.size
    and right_paired.get(@columns[column].start) == false
    and right_paired.get(@columns[column].start + @size - 1) == false
}

// The cell's column is free, and has its row's fingerprint.
pub spec fn Round.may_match(self, row: Int, column: Int, right_paired: [Bool]) -> Bool {
  0 <= row < @rows.size
    and @is_vacant(column, right_paired)
    and @rows[row].fingerprint == @columns[column].fingerprint
}

pub spec fn Round.matches<T: Exact>(
  self,
  row: Int,
  column: Int,
  right_paired: [Bool],
  left: [T],
  right: [T],
  equal: fn(T, T) -> Bool,
) -> Bool {
  @may_match(row, column, right_paired)
    and Pair { left: @rows[row].start, right: @columns[column].start, size: @size }.is_match(
      left, right, equal,
    )
}

// None of these rows has a match.
pub spec fn Round.is_barren<T: Exact>(
  self,
  start: Int,
  end: Int,
  right_paired: [Bool],
  left: [T],
  right: [T],
  equal: fn(T, T) -> Bool,
) -> Bool {
  every row in start..end {
    every column in 0..@columns.size { not @matches(row, column, right_paired, left, right, equal) }
  }
}

// The table has every free column under its fingerprint, and has nothing but columns.
pub spec fn Round.is_indexed_by(self, copies: Map<u64, List<Size>>, right_paired: [Bool]) -> Bool {
  (every _, columns in copies {
    every column in columns { column < @columns.size }
  })
    and every column, window in @columns {
      if @is_vacant(column, right_paired) {
        copies.get(window.fingerprint) is some(columns) and columns.has(column)
      }
    }
}
