import system { FakeStdout }

const expected = """
  word 0 -> 9: The ferry left at dawn. Gulls followed it past the old lighthouse.
  word 14 -> 0: By noon the island was in sight.
  cut at 12: Nobody spoke.
  added at 7: Hours earlier,
  similarity: 0.90
  """

test "the demo shows the moved passages, the cut and the addition" {
  var stdout = FakeStdout.new()
  with Console = edit stdout { main() }
  expect stdout.out.utf8_lossy() == "{expected}\n"
}
