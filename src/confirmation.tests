import ../tiling { Span }
import ./rolling { Prefixes }

test "confirming drops a collision, unless it overlaps a match" {
  left = "abcXdefgXhi".bytes
  right = "abcYdefgYhi".bytes
  prefixes = Prefixes.of(left, letter => u64(letter))  // It stands for both, as if X and Y collide.
  marks = List.filled(left.size, false)
  sequence = Sequence { prefixes, is_paired: marks }
  var mismatches = Mismatches.new()
  whole = Regions.whole(4, left.size, right.size)
  regions = confirm(whole, sequence, sequence, edit mismatches, left, right, (a, b) => a == b)
  expect regions.left == [Span { start: 4, end: 11 }]
  expect mismatches.any_found
}
