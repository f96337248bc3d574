type Position = Int where 0 <= it < 32

test "it finds the last suspect in a block that differs" (
  added: List<Position>,
  differing: Set<Position>,
  start: Position,
  size: Position,
) {
  var suspects = Suspects.new()
  for position in added.first_items(capacity) { suspects.add(position) }

  var expected: Size? = none
  for offset in 0..min(size, 32 - start) {
    if added.first_items(capacity).has(start + offset) and differing.has(start + offset) {
      expected = offset
    }
  }

  expect suspects.last_differing(start, size, offset => differing.has(start + offset)) == expected
}

test "a full list starts again" {
  var suspects = Suspects.new()
  for position in 0..=capacity { suspects.add(position) }
  expect suspects.positions == [capacity]
}
