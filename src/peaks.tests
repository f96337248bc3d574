type RowSize = Int where 1 <= it <= 70

test "it agrees with a plain list" (size: RowSize, raises: List<(u8, u8)>) {
  var peaks = Peaks.new(size), heights = List.filled(size, 0)
  for (number, height) in raises {
    position = Int(number) % size
    peaks.raise(position, height)
    heights[position] = max(heights[position], Int(height))
    for start in 0..=size {
      expect peaks.highest_from(start) == (heights[start..].max() else 0)
    }
  }
}
