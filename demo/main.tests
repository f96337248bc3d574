import system { FakeStdout }

const expected = """
  word 0 -> 14: The ferry left at dawn. Gulls followed it past the old lighthouse.
  word 14 -> 0: By noon the island was
  word 19 -> 7: in sight, low and gray.
  cut at 12: Nobody spoke.
  added at 5: at last
  added at 12: Hours earlier,
  similarity: 0.88

  steps:
    move 0 in: By noon the island was at last in sight, low and gray.
    inserted: Hours earlier,
    kept: The ferry left at dawn. Gulls followed it past the old lighthouse.
    deleted: Nobody spoke.
    move 0 out: By noon the island was in sight, low and gray.
  inside move 0:
    kept: By noon the island was
    inserted: at last
    kept: in sight, low and gray.
  """

test "the demo shows the moved passages, the edits and their account" {
  var stdout = FakeStdout.new()
  with Console = edit stdout { main() }
  expect stdout.out.utf8_lossy() == "{expected}\n"
}
