fn Board.try_letters(edit self, pair: Pair) -> Bool {
  @try_add(pair, "abab".bytes, "abab".bytes, (a, b) => a == b)
}

test "blocks that differ in any token are refused" {
  var board = Board.new(3, 3)
  pair = Pair { left: 0, right: 0, size: 3 }
  expect not board.try_add(pair, "abc".bytes, each("xbc", "axc", "abx").bytes, (a, b) => a == b)
  expect board == Board.new(3, 3)
}

test "a token that's paired on either side can't be paired again" {
  var board = Board.new(4, 4)
  expect board.try_letters(Pair { left: 1, right: 1, size: 1 })
  expect not board.try_letters(Pair { left: 0, right: 2, size: 2 })
  expect not board.try_letters(Pair { left: 2, right: 0, size: 2 })
  expect board.try_letters(Pair { left: 2, right: 2, size: 2 })
  expect board.left_paired == [false, true, true, true]
  expect board.right_paired == [false, true, true, true]
}
