// A round's windows, as a grid. Each left window is a row, and each right one is a column.
import ./board { Pair }
import ./rounds { Window, is_free }

pub data Grid { size: Size, rows: [Window], columns: [Window], right_paired: [Bool] }

pub inline fn Grid.pair(self, row: Size, column: Size) -> Pair {
  Pair { left: @rows[row].start, right: @columns[column].start, size: @size }
}

pub inline fn Grid.is_free(self, column: Size) -> Bool {
  is_free(@right_paired, @columns[column].start, @size)
}

// Says whether a column could match a row that has this fingerprint.
pub inline fn Grid.suits(self, column: Size, fingerprint: u64) -> Bool {
  @columns[column].fingerprint == fingerprint and @is_free(column)
}

// Says whether both windows exist, and are as many tokens apart as they are places in the list.
pub fn are_in_step(windows: [Window], earlier: Int, later: Int) -> Bool {
  0 <= earlier <= later < windows.size
    and windows[later].start - windows[earlier].start == later - earlier
}
