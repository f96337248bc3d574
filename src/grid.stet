// A round's windows, as a grid. Each left window is a row, and each right one is a column.
import ./board { Pair }
import ./rounds { Window, is_free }

pub data Grid { size: Size, rows: [Window], columns: [Window], right_paired: [Bool] }

pub inline fn Grid.pair(self, row: Size, column: Size) -> Pair {
  Pair { left: @rows[row].start, right: @columns[column].start, size: @size }
}

pub inline fn Grid.is_free(self, column: Size) -> Bool {
  is_free(@right_paired, @columns[column].start, @size)
}
