import ../tiling { Pair }

// Each pair is given as (right, size), in left order.
fn stayed(blocks: [(Size, Size)]) -> List<Bool> {
  pairs = List.filled_by(blocks.size, at => Pair {
    left: 100 * at,
    right: blocks[at].0,
    size: blocks[at].1,
  })

  heaviest(Layout.new(pairs.reversed(), left_size: 100 * pairs.size, right_size: 100))
}

test "pairs that are in the same order all stay" {
  expect stayed([]) == []
  expect stayed([(5, 1), (6, 2), (20, 1)]) == [true, true, true]
}

test "tokens count, and not pairs" {
  expect stayed([(10, 1), (20, 1), (0, 3)]) == [false, false, true]
  expect stayed([(10, 2), (20, 2), (0, 3)]) == [true, true, false]
}

test "a tie goes to the chain that has the first pair where they differ" {
  expect stayed([(10, 2), (0, 2)]) == [true, false]
  expect stayed([(10, 2), (0, 1), (1, 1)]) == [true, false, false]
  expect stayed([(10, 1), (11, 1), (0, 2)]) == [true, true, false]
  expect stayed([(0, 1), (20, 1), (10, 1), (30, 1)]) == [true, true, false, true]
}

test "a pair that crosses the chain isn't taken" {
  expect stayed([(10, 2), (0, 1), (30, 1)]) == [true, false, true]
  expect stayed([(10, 3), (0, 1), (20, 1), (5, 1)]) == [true, false, true, false]
  expect stayed([(10, 5), (30, 1), (0, 1), (40, 1)]) == [true, true, false, true]
}
