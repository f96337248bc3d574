// A round's windows, as a grid. Each left window is a row, and each right one is a column.
import ../tiling { Pair }
import ./windows { Window, all_fit, is_free }

pub data Grid { size: Size, rows: [Window], columns: [Window], right_paired: [Bool] }

pub inline fn Grid.pair(self, row: Size, column: Size) -> Pair {
  Pair { left: @rows[row].start, right: @columns[column].start, size: @size }
}

pub inline fn Grid.is_free(self, column: Size) -> Bool {
  is_free(@right_paired, @columns[column].start, @size)
}

// Says whether a column could match a row that has this fingerprint.
pub inline fn Grid.suits(self, column: Size, fingerprint: u64) -> Bool {
  @columns[column].fingerprint == fingerprint and @is_free(column)
}

// The claims are written in terms of these definitions.

pub spec fn Grid.fits(self, left_size: Int, right_size: Int) -> Bool {
  @size > 0
    and @right_paired.size >= right_size
    and all_fit(@rows, @size, left_size)
    and all_fit(@columns, @size, right_size)
}

// The column exists, and is free.
pub spec fn Grid.is_vacant(self, column: Int) -> Bool {
  0 <= column < @columns.size
    and @right_paired.get(@columns[column].start) == false
    and @right_paired.get(@columns[column].start + @size - 1) == false
}

// The cell's column is free, and has its row's fingerprint.
pub spec fn Grid.may_match(self, row: Int, column: Int) -> Bool {
  0 <= row < @rows.size
    and @is_vacant(column)
    and @rows[row].fingerprint == @columns[column].fingerprint
}

pub spec fn Grid.matches<T: Exact>(
  self,
  row: Int,
  column: Int,
  left: [T],
  right: [T],
  equal: fn(T, T) -> Bool,
) -> Bool {
  @may_match(row, column)
    and Pair { left: @rows[row].start, right: @columns[column].start, size: @size }.is_match(
      left, right, equal,
    )
}

// None of these rows has a match.
pub spec fn Grid.is_barren<T: Exact>(
  self,
  start: Int,
  end: Int,
  left: [T],
  right: [T],
  equal: fn(T, T) -> Bool,
) -> Bool {
  every row in start..end {
    every column in 0..@columns.size { not @matches(row, column, left, right, equal) }
  }
}

// The table has every free column under its fingerprint, and has nothing but columns.
pub spec fn Grid.is_indexed_by(self, copies: Map<u64, List<Size>>) -> Bool {
  (every _, columns in copies {
    every column in columns { column < @columns.size }
  })
    and every column, window in @columns {
      if @is_vacant(column) {
        copies.get(window.fingerprint) is some(columns) and columns.has(column)
      }
    }
}
