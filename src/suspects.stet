// The positions in one sequence of tokens that have turned out to differ from another token.

// `positions` is in order.
pub type Suspects { positions: List<Size> }

// Adding to a sorted list takes time in proportion to its size, so a full one starts again.
const capacity = 1024

pub fn Suspects.new() -> Suspects { Suspects { positions: [] } }

pub fn Suspects.add(edit self, position: Size) {
  if @positions.size >= capacity { @positions.clear() }
  at = @positions.partition_point(other => other < position)
  if @positions.get(at) != position { @positions.insert(at, position) }
}

// Returns the last suspect in a block that differs. It and `differs` count from the block's start.
pub fn Suspects.last_differing(
  self,
  start: Size,
  size: Size,
  differs: pure fn(Size) -> Bool,
) -> Size? {
  claim if result is some(offset) { offset < size and differs(offset) }

  end = @positions.partition_point(position => position < start + size)
  for position in reverse @positions[..end] {
    if not (start <= position < start + size) { break }
    if differs(position - start) { return position - start }
  }

  none
}
