import ./rolling { Prefixes }

fn sifted(left: Str, right: Str, size: Size, left_paired: [Size] = []) -> Regions {
  left_prefixes = Prefixes.of(left.bytes, letter => u64(letter))
  right_prefixes = Prefixes.of(right.bytes, letter => u64(letter))
  left_marks = List.filled_by(left.size, at => left_paired.has(at))
  right_marks = List.filled(right.size, false)
  sift(
    Regions.whole(1, left.size, right.size),
    size,
    Sequence { prefixes: left_prefixes, is_paired: left_marks },
    Sequence { prefixes: right_prefixes, is_paired: right_marks },
  )
}

test "only the regions that both sides have are kept" {
  regions = sifted("-abcd-ef-", "ef+abcd", 3)
  expect regions.left == [Span { start: 1, end: 5 }]
  expect regions.right == [Span { start: 3, end: 7 }]
  expect regions.longest_possible() == 4
}

test "windows that overlap but aren't consecutive get a region each" {
  regions = sifted("abcde", "abc+cde", 3)
  expect regions.left == [Span { start: 0, end: 3 }, Span { start: 2, end: 5 }]
  expect regions.longest_possible() == 3
}

test "a paired token is dropped, and so is what only it could have matched" {
  regions = sifted("abcd", "abcd", 2, [0])
  expect regions.left == [Span { start: 1, end: 4 }] and regions.right == regions.left
}

test "if nothing is shared, a shorter match is still possible" {
  expect sifted("abcd", "dcba", 3).longest_possible() == 2
}
