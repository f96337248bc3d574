type Bit = u8 where it < 2
type Position = Int where 0 <= it < 8

test "earlier comparisons never change an answer" (
  left: [Bit; 16],
  right: [Bit; 16],
  blocks: List<(Position, Position, Position)>,
) {
  var mismatches = Mismatches.new(), any_differed = false
  for (i, j, extra) in blocks {
    pair = Pair { left: i, right: j, size: extra + 1 }
    differs = left[i..i + pair.size] != right[j..j + pair.size]
    any_differed = any_differed or differs
    expect mismatches.find_in(pair, left, right, (a, b) => a == b) == differs
    expect mismatches.any_found() == any_differed
  }
}
