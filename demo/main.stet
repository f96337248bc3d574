// Shows where the passages of one draft went in the next, and what was cut or added.
import fnv
import tiling { Span, Step }

const first_draft = """
  The ferry left at dawn. Gulls followed it past the old lighthouse. Nobody spoke.
  By noon the island was in sight, low and gray.
  """

const second_draft = """
  By noon the island was at last in sight, low and gray. Hours earlier, the ferry left at dawn.
  Gulls followed it past the old lighthouse.
  """

fn main() {
  before = first_draft.words().list()
  after = second_draft.words().list()

  // The hash ignores case because the equality does: equal words must have the same hash.
  found = tiling.tile(
    before,
    after,
    min_length: 3,
    equal: (a, b) => a.equals_no_case_ascii(b),
    hash: word => fnv.hash_64(word.lower_ascii()),
  )

  for pair in found.pairs.sorted_by(each => each.left) {
    passage = before[pair.left..pair.left + pair.size].join(" ")
    Console.print("word {pair.left} -> {pair.right}: {passage}")
  }

  for span in found.left_unmatched { Console.print("cut at {span.start}: {quote(before, span)}") }

  for span in found.right_unmatched { Console.print("added at {span.start}: {quote(after, span)}") }

  Console.print("similarity: {found.similarity().to_fixed(2)}")

  // With this gap, a move can have edits of up to three words inside it.
  account = found.account(gap: 3)
  Console.print("\nsteps:")
  for step in account.steps { Console.print("  {describe(step, before, after)}") }

  for number, move in account.moves {
    Console.print("inside move {number}:")
    for step in move.steps { Console.print("  {describe(step, before, after)}") }
  }
}

fn describe(step: Step, before: [Str], after: [Str]) -> Text {
  match step {
    :kept(left, _) => "kept: {quote(before, left)}"
    :deleted(left) => "deleted: {quote(before, left)}"
    :inserted(right) => "inserted: {quote(after, right)}"
    :moved_out(left, number) => "move {number} out: {quote(before, left)}"
    :moved_in(right, number) => "move {number} in: {quote(after, right)}"
  }
}

fn quote(words: [Str], span: Span) -> Text { words[span.start..span.end].join(" ") }
