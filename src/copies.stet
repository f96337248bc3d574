// Chains together the windows that have the same fingerprint, in order of position.
import ./rounds { Window, is_free }

// One side's windows of one size, as they stand. A window is known by its index, and the number of
// windows stands for none.
pub data Windows { list: [Window], size: Size, is_paired: [Bool] }

pub inline fn Windows.is_free(self, index: Size) -> Bool {
  is_free(@is_paired, @list[index].start, @size)
}

// A paired window is unlinked when it's first passed, so that nothing passes it again.
pub type Copies { firsts: Map<u64, Size>, nexts: List<Size> }

pub fn Copies.of(windows: Windows) -> Copies {
  count = windows.list.size
  var firsts = Map<u64, Size>(), nexts = List<Size>.filled(count, count)
  for index, window in reverse windows.list {
    edit first = firsts.get_or_insert(window.fingerprint, count)
    nexts[index] = first
    first = index
  }

  Copies { firsts, nexts }
}

// Returns the first free window that has the fingerprint.
pub fn Copies.first(edit self, fingerprint: u64, windows: Windows) -> Size {
  edit first = @firsts.get(fingerprint) else return windows.list.size
  first = free_from(first, @nexts, windows)
  first
}

// Returns the next free window that has the same fingerprint as this one.
pub fn Copies.next(edit self, index: Size, windows: Windows) -> Size {
  @nexts[index] = free_from(@nexts[index], @nexts, windows)
  @nexts[index]
}

fn free_from(from: Size, nexts: [Size], windows: Windows) -> Size {
  var index = from
  while index < nexts.size and not windows.is_free(index) { index = nexts[index] }
  index
}
