type Bit = u8 where it < 2
type Position = Int where 0 <= it < 8

test "earlier comparisons never change an answer" (
  left: [Bit; 16],
  right: [Bit; 16],
  blocks: List<(Position, Position, Position)>,
) {
  var mismatches = Mismatches.new(), any_differed = false
  for (i, j, extra) in blocks {
    pair = Pair { left: i, right: j, size: extra + 1 }
    differs = left[i..i + pair.size] != right[j..j + pair.size]
    any_differed = any_differed or differs
    expect mismatches.blocks_differ(pair, left, right, (a, b) => a == b) == differs
    expect mismatches.any_found == any_differed
  }
}

test "earlier comparisons never change an answer for long blocks that seldom differ" (
  left_ones: List<u8>,
  right_ones: List<u8>,
  blocks: List<(u8, u8, u8)>,
) {
  left = sparse(left_ones)
  right = sparse(right_ones)
  var mismatches = Mismatches.new()
  for (i, j, extra) in blocks {
    pair = Pair { left: i, right: j, size: Int(extra) + 1 }
    differs = left[pair.left..][..pair.size] != right[pair.right..][..pair.size]
    expect mismatches.blocks_differ(pair, left, right, (a, b) => a == b) == differs
  }
}

test "an odd token on either side is recalled on other diagonals" {
  (left, right) = each((sparse([100]), sparse([])), (sparse([]), sparse([100])))
  var mismatches = Mismatches.new()
  other = Pair { left: 70, right: 70, size: 50 }
  expect mismatches.recall(other, left, right, (a, b) => a == b) is none
  expect mismatches.blocks_differ(
    Pair { left: 90, right: 80, size: 50 },
    left,
    right,
    (a, b) => a == b,
  )
  expect mismatches.recall(other, left, right, (a, b) => a == b) == 30
}

fn sparse(ones: [u8]) -> List<Bool> {
  var bits = List.filled(512, false)
  for at in ones { bits[at] = true }
  bits
}
